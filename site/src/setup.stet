// What a plan is built on: the correct exposure that it starts from, and the equipment's limits.
import widgets/toasts
import ./all_scenes { UseInAllScenes }
import ./bag_controls { BagChecklist }
import ./compensation { Span }
import ./kits { Kit }
import ./scales { Mark, Setting }
import ./state

pub view Start() {
  <section class="panel start">
    <h2>"Start from a correct exposure"</h2>
    <div class="choices">
      for setting in Setting.all {
        <MarkSelect
          name="Starting {setting.noun}"
          setting={setting}
          among={Span { darkest: 0, brightest: setting.last_mark }}
          mark={state.plan.start.at(setting)}
          on.choose={state.apply(:set_start(setting, value))}
        />
      }
    </div>
  </section>
}

pub view Equipment() {
  <section class="panel">
    <header>
      <h2>"Your equipment"</h2>
      <p>"What it can't reach is hatched on the dials."</p>
    </header>
    <div class="row kits">
      for kit in Kit.all {
        <button
          class="small"
          aria-pressed={state.plan.limits == kit.limits()}
          on.click={choose_kit(kit)}
        >
          {kit.title}
        </button>
      }
    </div>
    for setting in Setting.all { <Limits setting={setting}/> }
    <BagChecklist/>
    <UseInAllScenes/>
  </section>
}

fn choose_kit(kit: Kit) {
  locked = state.plan.lock_outside(kit.limits()) else return state.apply(:equip(kit.limits()))
  label = locked.full_label(state.settings.at(locked))
  toasts.show("{kit.title} can't reach {label}. Unlock the {locked.noun} first.", kind: :warning)
}

// Neither limit can pass the other, or the mark that the setting is locked at.
view Limits(setting: Setting) {
  live span = state.plan.limits.at(setting)
  live lock = if state.plan.locks.at(setting) { some(state.settings.at(setting)) } else { none }

  fn set_limits(span: Span) {
    var limits = state.plan.limits
    limits.at(setting) = span
    state.apply(:equip(limits))
  }

  <div class="limits">
    <span>{setting.title}</span>
    <MarkSelect
      name="{setting.title}, {setting.darkest}"
      setting={setting}
      among={Span { darkest: 0, brightest: @lock else @span.brightest }}
      mark={@span.darkest}
      on.choose={set_limits(Span { ..@span, darkest: value })}
    />
    <span class="muted">"to"</span>
    <MarkSelect
      name="{setting.title}, {setting.brightest}"
      setting={setting}
      among={Span { darkest: @lock else @span.darkest, brightest: setting.last_mark }}
      mark={@span.brightest}
      on.choose={set_limits(Span { ..@span, brightest: value })}
    />
  </div>
}

view MarkSelect(name: Str, setting: Setting, among: Span, mark: Mark, on.choose: Mark) {
  <select aria-label={name} value={mark} on.change={on.choose(value)}>
    for choice in among.darkest..=among.brightest {
      <option value={choice}>{setting.full_label(choice)}</option>
    }
  </select>
}
