// Where things fall in the picture, and how blurred they are there, in the picture's own pixels.
import ./optics { Camera, Motion, Speed, Zone }
import ./scales { Exposure, Mark, Setting }

pub const width = 900.0
pub const height = 600.0

pub data Shot { camera: Camera, settings: Exposure, km_per_hour: Speed }

pub fn Shot.f_number(self) -> F64 { scales.f_number(@settings.aperture) }

pub fn Shot.sharp_zone(self) -> Zone { @camera.sharp_zone(@f_number()) }

pub fn Shot.travel(self) -> F64 {
  optics.travel(@km_per_hour, scales.seconds(@settings.shutter))
}

pub fn Shot.motion(self) -> Motion { @camera.motion(@travel()) }

// The slowest shutter that freezes the subject, if any on the scale does.
pub fn Shot.freezing_shutter(self) -> Mark? {
  for mark in reverse 0..=Setting.shutter.last_mark {
    if @camera.motion(optics.travel(@km_per_hour, scales.seconds(mark))) is :frozen { return mark }
  }

  none
}

fn Shot.pixels(self, mm: F64) -> F64 { mm * width / @camera.sensor.width_mm }

pub fn Shot.streak_pixels(self) -> F64 { @pixels(@camera.streak_mm(@travel())) }

pub fn Shot.defocus_pixels(self, distance: F64) -> F64 {
  @pixels(@camera.defocus_mm(@f_number(), distance))
}

pub fn Shot.pixels_per_meter(self, distance: F64) -> F64 { @pixels(@camera.mm_per_meter(distance)) }

// How far down the picture the ground is, at this distance. The camera is level, and a meter up,
// unless the frame is so tight that it has to rise to keep the subject's head in.
pub fn Shot.ground_line(self, distance: F64) -> F64 {
  headroom = 1.9
  camera_height = max(1.0, headroom - height / 2.0 / @pixels_per_meter(@camera.focus()))
  height / 2.0 + camera_height * @pixels_per_meter(distance)
}
