import site
import widgets/tabs
import widgets/toasts
import widgets/tooltips
import ./dials { Dials }
import ./ledger_table { LedgerTable }
import ./meter { Advice, Meter }
import ./picture { Picture }
import ./scenes { Scene }
import ./setup { Equipment, Start }
import ./side_view { SideView }
import ./state
import ./subject { LensAndSubject, MotionReport }

const config = site.Config { base: "./" }

view Page() {
  <div class="page dark">
    <header class="masthead">
      <h1>"Stops, Blur and Focus"</h1>
      <tabs.Tabs
        id="scenes"
        aria-label="Scenes"
        items={Scene.all}
        selected={state.scene}
        on.select={state.show(value)}
      >
        view label(scene) { {scene.title} }
      </tabs.Tabs>
    </header>
    <main><tabs.Panel id="scenes" class="bench"><Bench/></tabs.Panel></main>
    <toasts.ToastList/>
    <tooltips.Tooltips/>
  </div>
}

view Bench() {
  <div class="results">
    <section class="viewfinder" aria-label="The picture">
      <Picture/>
      <Meter/>
      <MotionReport/>
    </section>
    <SideView/>
    <LensAndSubject/>
  </div>
  <div class="controls">
    <Start/>
    <Dials/>
    <Advice/>
    <LedgerTable/>
    <Equipment/>
  </div>
}
