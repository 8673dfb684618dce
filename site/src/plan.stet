// An exposure that's being worked out: where it started, what the photographer has done since, and
// where that leaves each setting.
import json { Json }
import ./compensation { Span, Spans, brightness, compensate, fits }
import ./filters { Bag, Darkness, Handling, RealFilter, Stack, darkness }
import ./scales { Exposure, Mark, PerSetting, Setting }

part plan/changes, plan/copying, plan/spec, plan/proofs

pub const max_filter = 48
pub const max_light_change = 24

// The thirds that the filter's slider takes away.
pub type Filter = Int where 0 <= it <= max_filter

// The thirds by which the scene has brightened since it was metered.
pub type LightChange = Int where -max_light_change <= it <= max_light_change

// Something that she can move many times in a row, which makes a run.
pub type Control = dial(Setting) | filter | light | equipment

pub Control is Json

pub type Plan {
  // The one exposure that's known to be correct. It may be beyond this equipment's limits.
  pub readonly start: Exposure,
  pub readonly limits: Spans,
  pub readonly locks: PerSetting<Bool> = PerSetting { shutter: false, aperture: false, iso: false },
  pub readonly bag: Bag = Bag(),
  pub readonly filter: Darkness = 0,
  pub readonly light: LightChange = 0,

  // The setting that she has just turned, which mustn't spring back to make up for itself.
  pub readonly held: Setting? = none,

  // The origin: the settings before any compensation. That's worked out afresh from these each
  // time, so a control that's moved and moved back leaves everything as it was.
  chosen: Exposure,

  // The control whose run is under way.
  run: Control? = none,
}
  claim is_on_scales(@start) and are_on_scales(@limits)
  claim every setting in Setting.all {
    if @locks.at(setting) { @limits.at(setting).has(@chosen.at(setting)) }
  }
  // The filter is the slider's while the bag is empty, and otherwise it's her stack's total.
  claim if @bag.is_empty() { @filter <= max_filter } else { @filter == darkness(@bag.fitted) }

pub Plan is Json

fn is_on_scales(marks: Exposure) -> Bool {
  Setting.all.all(setting => marks.at(setting) <= setting.last_mark)
}

fn are_on_scales(limits: Spans) -> Bool {
  Setting.all.all(setting => limits.at(setting).brightest <= setting.last_mark)
}

pub fn Plan.new(start: Exposure, limits: Spans) -> Plan {
  require is_on_scales(start) and are_on_scales(limits)
  claim result.start == start and result.limits == limits
  claim result.bag.is_empty() and result.filter == 0 and result.light == 0
  claim every setting: Setting { result.is_free(setting) }
  claim if fits(start, limits) { result.settings() == start and result.miss() == 0 }

  Plan { start, limits, chosen: start }
}

pub fn Plan.is_free(self, setting: Setting) -> Bool {
  claim result != (@locks.at(setting) or @held == setting)

  not @locks.at(setting) and @held != setting
}

// Where the three settings stand now.
pub fn Plan.settings(self) -> Exposure {
  claim never panics
  claim fits(result, @limits)
  claim every setting: Setting { @is_free(setting) or result.at(setting) == @resting(setting) }

  // No other marks for the free settings would come any closer to a correct exposure.
  claim every other: Exposure {
    if fits(other, @limits) and every setting: Setting {
      @is_free(setting) or other.at(setting) == result.at(setting)
    } {
      @miss_with(result).abs() <= @miss_with(other).abs()
    }
  }

  // Two settings never work against each other.
  claim every setting: Setting { result.at(setting) >= @resting(setting) }
    or every setting: Setting { result.at(setting) <= @resting(setting) }

  // The shutter never quickens, and the aperture never narrows, while the ISO could come down.
  claim if @could_lower_iso(result) {
    result.shutter >= @resting(:shutter) and result.aperture >= @resting(:aperture)
  }

  // A setting moves only once the free ones before it have reached their limits, unless it's
  // the ISO on its way down to the start's.
  claim every earlier: Setting {
    every later: Setting {
      if gives_way_before(earlier, later) and @is_free(earlier) {
        if result.at(later) > @resting(later) {
          result.at(earlier) == @limits.at(earlier).brightest
        } else if result.at(later) < @resting(later)
            and (later != :iso or result.iso < @start.iso) {
          result.at(earlier) == @limits.at(earlier).darkest
        }
      }
    }
  }

  from = scales.per_setting(setting => @limits.at(setting).nearest(@chosen.at(setting)))
  room = scales.per_setting(setting => {
    if @is_free(setting) { @limits.at(setting) } else { Span.only(from.at(setting)) }
  })

  compensate(from, room, i16(brightness(@start) + @filter - @light), @start.iso)
}

// The thirds of light that this setting has added since the start.
pub fn Plan.gain(self, setting: Setting) -> Int { @settings().at(setting) - @start.at(setting) }

// How many thirds over the picture will be. It's negative if the picture will be under.
pub fn Plan.miss(self) -> Int {
  claim result == @gain(:shutter) + @gain(:aperture) + @gain(:iso) + @light - @filter
  claim result == @miss_with(@settings())

  // The picture is only ever off once every free setting has reached its limit.
  claim every setting: Setting {
    if @is_free(setting) and result > 0 { @settings().at(setting) == @limits.at(setting).darkest }
  }

  claim every setting: Setting {
    if @is_free(setting) and result < 0 { @settings().at(setting) == @limits.at(setting).brightest }
  }

  brightness(@settings()) - brightness(@start) + @light - @filter
}

// A setting that's locked at a mark which these limits can't reach.
pub fn Plan.lock_outside(self, limits: Spans) -> Setting? {
  claim match result {
    some(setting) => shuts_out(limits, self, setting)
    none => every setting: Setting { not shuts_out(limits, self, setting) }
  }

  now = @settings()
  Setting.all.first_where(
    setting => @locks.at(setting) and not limits.at(setting).has(now.at(setting))
  )
}
