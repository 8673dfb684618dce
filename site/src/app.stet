import site
import widgets/toasts
import widgets/tooltips
import ./dials { Dials }
import ./ledger_table { LedgerTable }
import ./meter { Advice, Meter }
import ./picture { Picture }
import ./setup { Equipment, Start }
import ./side_view { SideView }
import ./subject { LensAndSubject, MotionReport }

const config = site.Config { base: "./" }

view Page() {
  <div class="page dark">
    <header class="masthead">
      <h1>"Stops, Blur and Focus"</h1>
    </header>
    <main>
      <div class="results">
        <section class="viewfinder" aria-label="The picture">
          <Picture/>
          <Meter/>
          <MotionReport/>
        </section>
        <SideView/>
        <LensAndSubject/>
      </div>
      <div class="controls">
        <Start/>
        <Dials/>
        <Advice/>
        <LedgerTable/>
        <Equipment/>
      </div>
    </main>
    <toasts.ToastList/>
    <tooltips.Tooltips/>
  </div>
}
