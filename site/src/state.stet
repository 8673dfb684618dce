// All that the page knows, and the only ways to change it.
import ./kits { Kit }
import ./plan { Change, Plan }
import ./scales

pub var plan = Plan(scales.exposure("1/60", "f/8", "100"), Kit.zoom.limits())
pub live settings = @plan.settings()

pub fn apply(change: Change) { @plan.apply(change) }
