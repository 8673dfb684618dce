import extra/data_table { column }
import ./advice
import ./ledger { Entry }
import ./state
import ./stops

// The bars have room for six stops either way, and shrink if one needs more.
const least_room = 18

pub view LedgerTable() {
  live miss = state.plan.miss()
  live balance = Entry { source: "Balance", detail: advice.verdict(@miss), thirds: @miss }
  live entries = ledger.entries(state.plan) + [@balance]
  live room = max(least_room, @entries.map(entry => entry.thirds.abs()).max() else 0)
  live columns = [
    column("source", "Ledger", sortable: false),
    column("detail", "Change", sortable: false),
    column("bar", "Darker · Brighter", has_data: false),
    column("effect", "Effect", numeric: true, has_data: false),
    column("thirds", "Stops", sortable: false),
  ]
  live table = data_table.table(@entries, entry => entry.source, @columns)

  <section class="panel ledger" class.off={@miss != 0}>
    <data_table.Table table={@table} label="Ledger of stops" cards={false}>
      view cell(entry, field) {
        match field {
          "bar" => <Bar thirds={entry.thirds} room={@room}/>
          "effect" => <span class="effect">{ledger.effect(entry.thirds)}</span>
          "thirds" => <b class="count" class.more={entry.thirds > 0} class.less={entry.thirds < 0}>
            {stops.signed(entry.thirds)}
          </b>
          else => "{@table.cell_text(entry, field)}"
        }
      }
    </data_table.Table>
    <p>"Each block is one stop: a doubling or a halving of the light."</p>
  </section>
}

view Bar(thirds: Int, room: Int) {
  <div class="bar" class.more={thirds > 0} class.less={thirds < 0}>
    for counted in 0..thirds.abs() by stops.thirds_per_stop {
      size = min(stops.thirds_per_stop, thirds.abs() - counted)
      <i style.width="{100.0 * F64(size) / F64(room)}%"></i>
    }
  </div>
}
