// What a thin lens does to sharpness. Distances in the scene are in meters, and lengths on the
// sensor are in millimeters.
import json { Json }

// `sharp_mm` is the circle of confusion: the widest blur that still passes for a point in a print.
pub table Sensor | title: Str          | width_mm: F64 | sharp_mm: F64 {
  medium_format  | "Medium format"     | 44.0          | 0.037
  full_frame     | "Full frame"        | 36.0          | 0.030
  aps_c          | "APS-C"             | 23.6          | 0.020
  four_thirds    | "Micro Four Thirds" | 17.3          | 0.015
}

pub Sensor is Json

pub const min_focal_mm = 12
pub const max_focal_mm = 200
pub type FocalLength = Int where min_focal_mm <= it <= max_focal_mm

pub const min_focus_dm = 15
pub const max_focus_dm = 300
pub type Decimeters = Int where min_focus_dm <= it <= max_focus_dm

pub const min_km_per_hour = 0
pub const max_km_per_hour = 100
pub type Speed = Int where min_km_per_hour <= it <= max_km_per_hour

// A lens on a camera, focused on the subject.
pub data Camera { sensor: Sensor, focal_mm: FocalLength, focus_dm: Decimeters }

pub Camera is Json

// The distances between which things look sharp. `far` is none if that reaches to infinity.
pub data Zone { near: F64, far: F64? }

pub fn Zone.has(self, distance: F64) -> Bool { @near <= distance <= (@far else F64.infinity()) }

pub fn Camera.focus(self) -> F64 { F64(@focus_dm) / 10.0 }

fn Camera.focal_length(self) -> F64 { F64(@focal_mm) / 1000.0 }

// The millimeters of sensor that one meter covers, at this distance.
pub fn Camera.mm_per_meter(self, distance: F64) -> F64 {
  lens_to_sensor_mm = F64(@focal_mm) * @focus() / (@focus() - @focal_length())
  lens_to_sensor_mm / distance
}

// The nearest distance to focus at that keeps infinity sharp.
pub fn Camera.hyperfocal(self, f_number: F64) -> F64 {
  @focal_length() * (F64(@focal_mm) / (f_number * @sensor.sharp_mm) + 1.0)
}

pub fn Camera.sharp_zone(self, f_number: F64) -> Zone {
  spread = (@focus() - @focal_length()) / (@hyperfocal(f_number) - @focal_length())
  Zone {
    near: @focus() / (1.0 + spread),
    far: if spread < 1.0 { @focus() / (1.0 - spread) } else { none },
  }
}

// The width of the disc that a point at this distance spreads into.
pub fn Camera.defocus_mm(self, f_number: F64, distance: F64) -> F64 {
  opening = @focal_length() / f_number
  opening * @mm_per_meter(@focus()) * (distance - @focus()).abs() / distance
}

// The meters that a subject covers while the shutter is open.
pub fn travel(km_per_hour: Speed, seconds: F64) -> F64 { F64(km_per_hour) / 3.6 * seconds }

// The length of the streak that's left by a subject that moves this far across the frame.
pub fn Camera.streak_mm(self, travel: F64) -> F64 { travel * @mm_per_meter(@focus()) }

pub table Motion | title: Str {
  frozen         | "Frozen"
  soft           | "Slightly soft"
  blurred        | "Blurred"
  streaked       | "Streaked"
}

// Motion is frozen by the same standard that makes focus sharp.
pub fn Camera.motion(self, travel: F64) -> Motion {
  circles = @streak_mm(travel) / @sensor.sharp_mm
  if circles <= 1.0 { return :frozen }
  if circles <= 4.0 { return :soft }
  if circles <= 40.0 { :blurred } else { :streaked }
}
