// What "Use in all scenes" does to the plan of another scene.
part of plan

// The plan as it would be with another's limits, and then its bag. If those limits can't reach a
// lock it takes neither, since half of her equipment would be no equipment that she has.
pub fn Plan.equipped_like(self, source: Plan) -> Plan {
  spec is_refused = any setting: Setting { shuts_out(source.limits, self, setting) }
  claim (result == self) == (is_refused or have_same_equipment(self, source))
  claim is_refused or have_same_equipment(result, source)
  claim is_refused
    or result == @after(:equip(source.limits)).after(:filter_copied(source.bag.owned))

  // She loses no work of her own, and no filter goes on.
  claim result.start == @start and result.light == @light and result.locks == @locks
  claim every setting: Setting {
    if @locks.at(setting) { result.settings().at(setting) == @settings().at(setting) }
  }

  claim every filter: RealFilter {
    result.bag.fitted.has(filter) == (@bag.fitted.has(filter) and result.bag.has(filter))
  }

  // The slider's filter outlasts only an empty bag, and a stack's total never becomes the slider's.
  claim result.filter
    == if @bag.is_empty() and result.bag.is_empty() { @filter } else { darkness(result.bag.fitted) }

  // A held dial stays held, and only the new limits can move it.
  claim result.held == @held
  claim if @held is some(setting) {
    result.settings().at(setting) == @after(:equip(result.limits)).settings().at(setting)
  }

  // If no earlier limit has pushed it, and the new ones reach it, then it doesn't move at all.
  claim if @held is some(setting)
      and @settings().at(setting) == @chosen.at(setting)
      and source.limits.at(setting).has(@chosen.at(setting)) {
    result.settings().at(setting) == @settings().at(setting)
  }

  if @lock_outside(source.limits) is not none { return self }
  @after(:equip(source.limits)).after(:filter_copied(source.bag.owned))
}
