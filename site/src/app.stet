import icons { Icon }
import site
import widgets/shortcuts { Command }
import widgets/tabs
import widgets/toasts
import widgets/tooltips
import ./advice_panel { AdvicePanel }
import ./dials { Dials }
import ./goals
import ./ledger_table { LedgerTable }
import ./meter { Meter }
import ./picture { Picture }
import ./scenes { Scene }
import ./setup { Equipment, Start }
import ./side_view { SideView }
import ./state
import ./subject { LensAndSubject, MotionReport }

const config = site.Config { base: "./" }

type Shortcut = undo | redo

const commands = [
  Command { id: Shortcut.undo, label: "Undo", keys: "mod+z" },
  Command { id: Shortcut.redo, label: "Redo", keys: "mod+shift+z" },
]

view Page() {
  var listener = shortcuts.Listener()

  fn hear(key: KeyEvent) {
    shortcut = @listener.press(key, commands) else return
    match shortcut {
      :undo => state.act(:undo)
      :redo => state.act(:redo)
    }
  }

  <div class="page dark" on.keydown={hear(event)}>
    <header class="masthead">
      <h1>"Stops, Blur and Focus"</h1>
      <tabs.Tabs
        id="scenes"
        aria-label="Scenes"
        items={Scene.all}
        selected={state.scene}
        on.select={state.act(:show(value))}
      >
        view label(scene) { {scene.title} }
      </tabs.Tabs>
      <Toolbar/>
    </header>
    <main><tabs.Panel id="scenes" class="bench"><Bench/></tabs.Panel></main>
    <toasts.ToastList/>
    <tooltips.Tooltips/>
  </div>
}

view Toolbar() {
  <div class="toolbar">
    <button
      class="ghost icon"
      aria-label="Undo"
      data-tip="Undo"
      disabled={not state.can_undo}
      on.click={state.act(:undo)}
    >
      <Icon name={icons.undo_2}/>
    </button>
    <button
      class="ghost icon"
      aria-label="Redo"
      data-tip="Redo"
      disabled={not state.can_redo}
      on.click={state.act(:redo)}
    >
      <Icon name={icons.redo_2}/>
    </button>
    <button
      class="ghost"
      aria-label="Reset scene"
      data-tip="Unlocks everything, and puts this scene back as it began"
      on.click={state.make(:reset_scene)}
    >
      <Icon name={icons.rotate_ccw}/>
      <span class="wide-only">"Reset scene"</span>
    </button>
  </div>
}

view Bench() {
  <Brief/>
  <div class="results">
    <section class="viewfinder" aria-label="The picture">
      <Picture/>
      <Meter/>
      <MotionReport/>
    </section>
    <SideView/>
  </div>
  <div class="controls">
    <Start/>
    <Dials/>
    <AdvicePanel/>
    <div class="details">
      <LedgerTable/>
      <Equipment/>
      <LensAndSubject/>
    </div>
  </div>
}

view Brief() {
  <div class="brief">
    <p>{goals.brief(state.scene)}</p>
    <ul aria-label="Goals">
      for goal in goals.goals_for(state.scene) {
        is_met = goal.is_met(state.scene, state.shoot)
        <li class.met={is_met}>
          <Icon name={if is_met { icons.circle_check } else { icons.circle_dashed }}/>
          <b>{goal.title}</b>
          <span class="sr-only">
            if is_met { "done" } else { "not yet" }
          </span>
        </li>
      }
    </ul>
  </div>
}
