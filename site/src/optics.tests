import ./scales

const normal = Camera { sensor: :full_frame, focal_mm: 50, focus_dm: 30 }

// The width and the height that makers give, in millimeters.
table published_size(sensor: Sensor) -> (F64, F64) {
  :medium_format => (44.0, 33.0)
  :full_frame    => (36.0, 24.0)
  :aps_c         => (23.6, 15.7)
  :four_thirds   => (17.3, 13.0)
}

// Prints of one size enlarge each sensor by its diagonal, so all are held to the same standard.
test "each sensor has its published width, and a circle of about 1/1450 of its diagonal" {
  for sensor in Sensor.all {
    (width, height) = published_size(sensor)
    expect sensor.width_mm == width
    expect 1400.0 <= width.hypot(height) / sensor.sharp_mm <= 1500.0
  }
}

// H = 50² / (8 × 0.03) + 50 = 10,467 mm. Near is s(H − f) / (H + s − 2f), and far s(H − f) / (H −
// s).
test "a 50 mm lens at f/8 and 3 m gives the textbook's zone" {
  zone = normal.sharp_zone(8.0)
  expect normal.hyperfocal(8.0).is_near(10.467, 0.001)
  expect zone.near.is_near(2.338, 0.001)
  expect zone.far is some(far) and far.is_near(4.185, 0.001)
  expect [2.3, 2.4, 4.1, 4.2].map(distance => zone.has(distance)) == [false, true, true, false]
}

test "the zone reaches infinity from the hyperfocal distance on" {
  expect Camera { ..normal, focus_dm: 104 }.sharp_zone(8.0).far is not none
  zone = Camera { ..normal, focus_dm: 105 }.sharp_zone(8.0)
  expect zone.far is none and zone.has(1e9)
}

test "the zone has the subject in it, and ends where blur starts to show" (
  camera: Camera,
  mark: u8,
) {
  f_number = scales.f_number(mark % 31)
  zone = camera.sharp_zone(f_number)
  expect zone.near > 0.0 and zone.has(camera.focus())
  for edge in [zone.near, zone.far else zone.near] {
    expect camera.defocus_mm(f_number, edge).is_near(camera.sensor.sharp_mm, 1e-9)
  }
}

// 18 km/h is 5 m/s, and the lens magnifies by 50 / 2950.
test "a streak is the subject's travel, magnified" {
  expect travel(18, 0.01).is_near(0.05, 1e-12)
  expect normal.streak_mm(0.05).is_near(0.8475, 0.0001)
}

test "motion is frozen until its streak is wider than the circle of confusion" {
  expect [0.0, 0.00176, 0.00178, 0.007, 0.0071, 0.07, 0.071].map(meters => normal.motion(meters))
    == [:frozen, :frozen, :soft, :soft, :blurred, :blurred, :streaked]
}

// How far behind the lens a point comes to a focus, by 1/f = 1/u + 1/v.
fn image_mm(camera: Camera, object_mm: F64) -> F64 {
  1.0 / (1.0 / F64(camera.focal_mm) - 1.0 / object_mm)
}

test "defocus and streaks agree with rays that are traced through the lens" (
  camera: Camera,
  mark: u8,
  point_dm: Decimeters,
) {
  f_number = scales.f_number(mark % 31)
  subject_mm = F64(camera.focus_dm) * 100.0
  (sensor_at, point_at) = (image_mm(camera, subject_mm), image_mm(camera, F64(point_dm) * 100.0))

  // The sensor cuts a cone of light, which runs from the opening to the point's image.
  disc = F64(camera.focal_mm) / f_number * (point_at - sensor_at).abs() / point_at
  expect camera.defocus_mm(f_number, F64(point_dm) / 10.0).is_near(disc, 1e-9)

  // A ray through the middle of the lens goes straight on.
  expect camera.streak_mm(0.25).is_near(250.0 * sensor_at / subject_mm, 1e-9)
}
