// The scene from the side, with the zone of sharp focus.
import icons { Icon }
import ./art/drawings { Subject, background_icon, foreground_icon }
import ./lengths { length }
import ./optics { Zone }
import ./scales { Setting }
import ./state

// How far along the view a distance is, where none is infinity. The subject is always in the
// middle, and the scale is widest around it, so that a thin zone shows and infinity still fits.
fn percent(distance: F64?, focus: F64) -> F64 {
  ratio = (distance else return 100.0) / focus
  100.0 - 100.0 / (1.0 + ratio * ratio)
}

// The round distances that have room for a label.
fn milestones(focus: F64) -> List<Int> {
  least_gap = 11.0
  var kept = List<Int>(), last_place = 0.0
  for meters in [1, 2, 3, 5, 7, 10, 15, 20, 30, 50, 70] {
    place = percent(F64(meters), focus)
    if last_place + least_gap <= place <= 100.0 - least_gap {
      kept.push(meters)
      last_place = place
    }
  }

  kept
}

fn describe(zone: Zone) -> Text {
  far = zone.far else return "Sharp from {length(zone.near)} to infinity"
  "Sharp from {length(zone.near)} to {length(far)}, a depth of {length(far - zone.near)}"
}

pub view SideView() {
  live scene = state.scene
  live focus = state.camera.focus()
  live zone = state.shot.sharp_zone()
  live start_aperture = state.plan.start.aperture

  <section class="panel">
    <header>
      <h2>"Focus, from the side"</h2>
      <strong class="depth">{describe(@zone)}</strong>
    </header>
    <div class="field">
      <Band zone={@zone} class="now"/>
      <Band zone={state.camera.sharp_zone(scales.f_number(@start_aperture))} class="before"/>
      <Tripod/>
      <Thing name={@scene.foreground} distance={@scene.foreground_distance(state.camera)}>
        <Icon name={foreground_icon(@scene)}/>
      </Thing>
      <Thing name={@scene.title} distance={@focus}>
        <svg class="subject" viewBox="-100 -190 200 190" aria-hidden="true">
          <Subject scene={@scene}/>
        </svg>
      </Thing>
      <Thing name={@scene.background} distance={@scene.background_distance(state.camera)}>
        <Icon name={background_icon(@scene)}/>
      </Thing>
      for meters in milestones(@focus) {
        <span class="milestone" style.left="{percent(F64(meters), @focus)}%">"{meters} m"</span>
      }
      <span class="milestone" style.left="100%">"∞"</span>
    </div>
    <p class="key">
      <span>"Dashes mark the zone at your start, {Setting.aperture.label(@start_aperture)}."</span>
      <span>
        "Focus beyond {length(state.camera.hyperfocal(state.shot.f_number()))} to keep infinity sharp."
      </span>
    </p>
  </section>
}

view Band(zone: Zone, ...div) {
  live focus = state.camera.focus()

  <div
    style.left="{percent(zone.near, @focus).round_to(1)}%"
    style.right="{(100.0 - percent(zone.far, @focus)).round_to(1)}%"
    ...
  ></div>
}

view Thing(name: Str, distance: F64, children: view()) {
  live is_sharp = state.shot.sharp_zone().has(distance)

  <div
    class="thing"
    class.soft={not @is_sharp}
    style.left="{percent(distance, state.camera.focus()).round_to(1)}%"
  >
    <span>
      {name}
      <span class="sr-only">
        if @is_sharp { " in focus" } else { " out of focus" }
      </span>
    </span>
    <div class="figure">children()</div>
  </div>
}

view Tripod() {
  <svg class="tripod" viewBox="0 0 40 56" aria-hidden="true">
    <path d="M14 20 3 56M14 20v36M14 20l11 36" stroke="#80858f" stroke-width="2"/>
    <path d="M5 6h4l2-4h6l2 4h3v3h11V7h6v14h-6v-2H22v3H5z" fill="#d5d8de"/>
  </svg>
}
