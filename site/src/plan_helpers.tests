// Builds plans for the tests that need no page. Those that open one use helpers.tests.
import ./filters { RealFilter }
import ./kits { Kit }
import ./plan { Change, Plan }
import ./scales { Setting }

// A plan that starts at 1/60, f/8 and ISO 100 with the zoom, after these changes.
pub fn daylight(changes: [Change]) -> Plan {
  var worked = Plan(scales.exposure("1/60", "f/8", "100"), Kit.zoom.limits())
  for change in changes { worked.apply(change) }
  worked
}

pub fn turn(setting: Setting, label: Str) -> Change { :turn(setting, setting.mark(label)) }

pub fn tick(filter: RealFilter) -> Change { :handle(:tick(filter)) }

pub fn untick(filter: RealFilter) -> Change { :handle(:untick(filter)) }

pub fn fit(filter: RealFilter) -> Change { :handle(:fit(filter)) }

pub fn take_off(filter: RealFilter) -> Change { :handle(:take_off(filter)) }
