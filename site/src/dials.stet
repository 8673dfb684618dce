// The three settings, and the two things outside the camera that they have to make up for.
import icons { Icon }
import ./bag_controls { FilterButtons }
import ./plan
import ./ruler { Ruler, Scale }
import ./scales { Mark, Setting }
import ./state
import ./stops

pub view Dials() {
  <section class="panel">
    <header>
      <h2>"Trade"</h2>
      <p>"Free settings compensate from the top down, but a raised ISO falls first."</p>
      <button
        class="link"
        data-tip="Clears the filter and the light, and keeps the locks"
        on.click={state.apply(:back_to_start)}
      >
        "Back to the start"
      </button>
    </header>
    for setting in Setting.all { <SettingDial setting={setting}/> }
    <div class="outside">
      <FilterDial/>
      <LightDial/>
    </div>
  </section>
}

// The focus goes to the dial's slider, or to the first of the buttons that have replaced it.
pub fn focus_dial(dial_id: Str) {
  Window.focus_match("#{dial_id} :is(input, .filter-buttons button)", 0)
}

view SettingDial(setting: Setting) {
  live mark = state.settings.at(setting)
  live gain = state.plan.gain(setting)
  live is_locked = state.plan.locks.at(setting)
  live limits = state.plan.limits.at(setting)

  <div class="dial" id={setting.name} class.more={@gain > 0} class.less={@gain < 0}>
    <div class="heading">
      <h3>{setting.title}</h3>
      <strong class="reading">{setting.label(@mark)}</strong>
      if @gain != 0 { <span class="gain">{stops.signed(@gain)}</span> }
      <small class="unrounded">"counts as {setting.unrounded(@mark)}"</small>
      <small class="role">{role(setting)}</small>
      <button
        class="small"
        aria-label="Lock {setting.noun}"
        aria-pressed={@is_locked}
        on.click={state.apply(if @is_locked { :free(setting) } else { :lock(setting) })}
      >
        <Icon name={if @is_locked { icons.lock } else { icons.lock_open }}/>
        <span class="wide-only">"Lock"</span>
      </button>
    </div>
    <Ruler
      scale={scale_of(setting)}
      least={@limits.darkest}
      most={@limits.brightest}
      start={state.plan.start.at(setting)}
      mark={@mark}
      is_locked={@is_locked}
      on.move={state.slide(:exposure(:turn(setting, value)))}
    />
    if setting is :shutter { <Timer shutter={@mark}/> }
  </div>
}

view Timer(shutter: Mark) {
  <p class="timer">
    if scales.timer(shutter) is some(time) { "Set the timer to {time}." }
  </p>
}

fn role(setting: Setting) -> Str {
  if state.plan.is_free(setting) { return "Free" }
  if state.plan.locks.at(setting) { "Locked" } else { "Held" }
}

fn scale_of(setting: Setting) -> Scale {
  (printed_every, down, up) = match setting {
    :shutter => (9, "Faster shutter", "Slower shutter")
    :aperture => (3, "Narrower aperture", "Wider aperture")
    :iso => (3, "Lower ISO", "Higher ISO")
  }

  labels = List.filled_by(setting.last_mark + 1, mark => setting.label(mark))
  Scale { name: setting.title, labels, printed_every, down, up }
}

const filter_scale = Scale {
  name: "Dark filter, in stops",
  labels: List.filled_by(plan.max_filter + 1, thirds => stops.number(thirds)),
  printed_every: 12,
  down: "Lighter filter",
  up: "Darker filter",
}

view FilterDial() {
  live thirds = state.plan.filter

  <div class="dial less" id="filter">
    <div class="heading">
      <h3>"Dark filter"</h3>
      <strong class="reading">
        if @thirds == 0 { "None" } else { {stops.amount(@thirds)} }
      </strong>
    </div>
    if state.plan.bag.is_empty() {
      <Ruler
        scale={filter_scale}
        least={0}
        most={plan.max_filter}
        start={0}
        mark={@thirds}
        on.move={state.slide(:exposure(:filter_by_hand(:slider(value))))}
      />
    } else {
      <FilterButtons/>
    }
  </div>
}

// The light as it was metered is in the middle of its scale.
const metered_mark = plan.max_light_change

const light_scale = Scale {
  name: "Change of light, in stops",
  labels: List.filled_by(2 * metered_mark + 1, mark => stops.signed(mark - metered_mark)),
  printed_every: 12,
  down: "Dimmer light",
  up: "Brighter light",
}

view LightDial() {
  live thirds = state.plan.light

  <div class="dial" id="light" class.more={@thirds > 0} class.less={@thirds < 0}>
    <div class="heading">
      <h3>"Scene light"</h3>
      <strong class="reading">
        if @thirds == 0 {
          "As metered"
        } else if @thirds > 0 {
          "{stops.amount(@thirds)} brighter"
        } else {
          "{stops.amount(@thirds)} dimmer"
        }
      </strong>
    </div>
    <Ruler
      scale={light_scale}
      least={0}
      most={2 * metered_mark}
      start={metered_mark}
      mark={metered_mark + @thirds}
      on.move={state.slide(:exposure(:light(value - metered_mark)))}
    />
  </div>
}
