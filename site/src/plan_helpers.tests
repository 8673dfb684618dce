// Builds plans for the tests that need no page. Those that open one use helpers.tests.
import ./filters { RealFilter }
import ./kits { Kit }
import ./plan { Change, Filter, Plan }
import ./scales { Setting }

// A plan that starts at 1/60, f/8 and ISO 100 with the zoom, after these changes.
pub fn daylight(changes: [Change]) -> Plan {
  var worked = Plan(scales.exposure("1/60", "f/8", "100"), Kit.zoom.limits())
  for change in changes { worked.apply(change) }
  worked
}

pub fn turn(setting: Setting, label: Str) -> Change { :turn(setting, setting.mark(label)) }

pub fn slide_filter(thirds: Filter) -> Change { :filter_by_hand(:slider(thirds)) }

pub fn tick(filter: RealFilter) -> Change { :filter_by_hand(:bag(:tick(filter))) }

pub fn untick(filter: RealFilter) -> Change { :filter_by_hand(:bag(:untick(filter))) }

pub fn fit(filter: RealFilter) -> Change { :filter_by_hand(:bag(:fit(filter))) }

pub fn take_off(filter: RealFilter) -> Change { :filter_by_hand(:bag(:take_off(filter))) }
