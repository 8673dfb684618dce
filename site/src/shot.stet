// Where things fall in the picture, and how blurred they are there, in the picture's own pixels.
import ./optics { Camera, Motion, Speed, Zone }
import ./scales { Exposure, Mark, Setting }

pub const width = 900.0
pub const height = 600.0

// A point on the subject, in meters from the ground beneath its middle.
pub data Spot { across: F64, up: F64 }

// The meters of room that are left around the subject's face, if the frame is large enough.
const room_for_face = 0.22

pub data Shot { camera: Camera, settings: Exposure, km_per_hour: Speed, face: Spot }

pub fn Shot.f_number(self) -> F64 { scales.f_number(@settings.aperture) }

pub fn Shot.sharp_zone(self) -> Zone { @camera.sharp_zone(@f_number()) }

pub fn Shot.travel(self) -> F64 {
  optics.travel(@km_per_hour, scales.seconds(@settings.shutter))
}

pub fn Shot.motion(self) -> Motion { @camera.motion(@travel()) }

// The slowest shutter that freezes the subject, if any on the scale does.
pub fn Shot.freezing_shutter(self) -> Mark? {
  for mark in reverse 0..=Setting.shutter.last_mark {
    if @camera.motion(optics.travel(@km_per_hour, scales.seconds(mark))) is :frozen { return mark }
  }

  none
}

fn Shot.pixels(self, mm: F64) -> F64 { mm * width / @camera.sensor.width_mm }

pub fn Shot.streak_pixels(self) -> F64 { @pixels(@camera.streak_mm(@travel())) }

pub fn Shot.defocus_pixels(self, distance: F64) -> F64 {
  @pixels(@camera.defocus_mm(@f_number(), distance))
}

pub fn Shot.pixels_per_meter(self, distance: F64) -> F64 { @pixels(@camera.mm_per_meter(distance)) }

// The most meters that the face may be from the middle of a frame that spans this many pixels.
fn Shot.leeway(self, pixels: F64) -> F64 {
  max(0.0, pixels / 2.0 / @pixels_per_meter(@camera.focus()) - room_for_face)
}

// How far down the picture the ground is, at this distance. The camera is level, and a meter up,
// unless the frame is so tight that it has to rise to keep the subject's face in.
pub fn Shot.ground_line(self, distance: F64) -> F64 {
  camera_height = max(1.0, @face.up - @leeway(height))
  height / 2.0 + camera_height * @pixels_per_meter(distance)
}

// How far across the picture the scene's middle is. The camera steps aside for the face too.
pub fn Shot.middle_line(self, distance: F64) -> F64 {
  step_aside = max(0.0, @face.across - @leeway(width))
  width / 2.0 - step_aside * @pixels_per_meter(distance)
}
