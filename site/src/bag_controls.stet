// The filters that she owns: a box to tick for each that's sold, and a button to fit each of hers.
import widgets/toasts
import ./filters { Handling, RealFilter }
import ./state
import ./stops

pub view BagChecklist() {
  <fieldset class="bag">
    <legend>"Filters in your bag, with their stops"</legend>
    for filter in RealFilter.all {
      <label>
        <input
          type="checkbox"
          checked={state.plan.bag.has(filter)}
          on.change={handle(if checked { :tick(filter) } else { :untick(filter) })}
        />
        "{filter.title} ({stops.number(filter.thirds)})"
      </label>
    }
  </fieldset>
}

pub view FilterButtons() {
  <div class="row filter-buttons" role="group" aria-label="Filters on the lens">
    for filter in RealFilter.all {
      if not state.plan.bag.has(filter) { continue }
      is_fitted = state.plan.bag.fitted.has(filter)
      <button
        class="small"
        aria-pressed={is_fitted}
        on.click={if is_fitted { handle(:take_off(filter)) } else { fit(filter) }}
      >
        {filter.title}
      </button>
    }
  </div>
}

fn handle(handling: Handling) { state.apply(:filter_by_hand(:bag(handling))) }

fn fit(filter: RealFilter) {
  handle(:fit(filter))

  // This is asked afterward, since the press may have brought in another tab's changes.
  if state.plan.bag.has(filter) and not state.plan.bag.fitted.has(filter) {
    toasts.show("Three filters at most. Take one off first.", kind: :warning)
  }
}
