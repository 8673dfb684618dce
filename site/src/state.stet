// All that the page knows, and the only ways to change it.
import ./kits { Kit }
import ./optics { Camera }
import ./plan { Change, Plan }
import ./scales
import ./shot { Shot }

pub var plan = Plan(scales.exposure("1/60", "f/8", "100"), Kit.zoom.limits())
pub var camera = Camera { sensor: :full_frame, focal_mm: 135, focus_dm: 140 }
pub var km_per_hour = 18

pub live settings = @plan.settings()
pub live shot = Shot { camera: @camera, settings: @settings, km_per_hour: @km_per_hour }

pub fn apply(change: Change) { @plan.apply(change) }

pub fn set_camera(camera: Camera) { @camera = camera }

pub fn set_speed(km_per_hour: optics.Speed) { @km_per_hour = km_per_hour }
