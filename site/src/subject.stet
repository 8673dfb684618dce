// The subject's blur in words, and the things besides exposure that it depends on.
import ./lengths { length }
import ./optics { Sensor }
import ./range_input { RangeInput }
import ./scales { Mark, Setting }
import ./shot { Shot }
import ./state

pub view MotionReport() {
  live motion = state.shot.motion()

  <p class="motion">
    <strong class.frozen={@motion is :frozen}>"{@motion.title}. "</strong>
    {explain_motion(state.shot, state.plan.limits.shutter.darkest)}
  </p>
}

fn explain_motion(shot: Shot, fastest: Mark) -> Text {
  if shot.km_per_hour == 0 { return "The subject is still, so any shutter will do." }
  moves = "The subject moves {length(shot.travel())} during the exposure"
  mark = shot.freezing_shutter() else return "{moves}, and no shutter can freeze it."
  freezes = "{moves}, and freezes at {Setting.shutter.label(mark)}"
  if mark >= fastest { return "{freezes}." }
  "{freezes}, but this equipment stops at {Setting.shutter.label(fastest)}."
}

pub view LensAndSubject() {
  live camera = state.shot.camera
  live speed = state.shot.km_per_hour

  <section class="panel">
    <header>
      <h2>"Lens and subject"</h2><p>"These change the blur, but not the exposure."</p>
    </header>
    <div class="fields">
      <Slider
        name="Distance"
        text={length(@camera.focus())}
        least={optics.min_focus_dm}
        most={optics.max_focus_dm}
        number={@camera.focus_dm}
        on.slide={state.slide(:distance(value))}
      />
      <Slider
        name="Speed"
        text="{@speed} km/h"
        least={optics.min_km_per_hour}
        most={optics.max_km_per_hour}
        number={@speed}
        on.slide={state.slide(:speed(value))}
      />
      <Slider
        name="Focal length"
        text="{@camera.focal_mm} mm"
        least={optics.min_focal_mm}
        most={optics.max_focal_mm}
        number={@camera.focal_mm}
        on.slide={state.slide(:focal_length(value))}
      />
      <select aria-label="Sensor" value={@camera.sensor} on.change={state.make(:sensor(value))}>
        for sensor in Sensor.all {
          <option value={sensor.name}>"{sensor.title} sensor"</option>
        }
      </select>
    </div>
  </section>
}

view Slider(name: Str, text: Str, least: Int, most: Int, number: Int, on.slide: Int) {
  <div class="slider">
    <span>{name}</span>
    <b>{text}</b>
    <RangeInput
      aria-label={name}
      aria-valuetext={text}
      least={least}
      most={most}
      number={number}
      on.slide={on.slide(value)}
    />
  </div>
}
