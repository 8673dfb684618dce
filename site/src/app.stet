import site
import widgets/tooltips
import ./dials { Dials }

const config = site.Config { base: "./" }

view Page() {
  <div class="page dark">
    <header class="masthead">
      <h1>"Stops, Blur and Focus"</h1>
    </header>
    <main>
      <div class="controls">
        <Dials/>
      </div>
    </main>
    <tooltips.Tooltips/>
  </div>
}
