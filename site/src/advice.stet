// What to tell a photographer whose picture will be over or under, and which remedies to offer.
import ./filters { Stack, darkness }
import ./plan { Change, Filter, Plan, max_filter }
import ./scales { Exposure, Setting }
import ./stops

part advice/ranking, advice/wording, advice/spec, advice/proofs

// A change that would bring the picture closer, and the words on its button.
pub data Remedy { key label: Text, change: Change }

pub fn remedies(plan: Plan) -> List<Remedy> {
  claim never panics

  // Advice never leaves the picture as far off as it was.
  claim every remedy in result { plan.after(remedy.change).miss().abs() < plan.miss().abs() }

  // A remedy that doesn't say that it frees a setting frees none. Only a stack moves a dial, and
  // never a held or locked one.
  claim every remedy in result {
    match remedy.change {
      :free(_) => true
      :filter_offered(:stack(_)) => moves_only_free_dials(plan, remedy.change)
      else => leaves_dials_alone(plan, remedy.change)
    }
  }

  // Every setting that it would help to free is offered.
  claim every setting: Setting { offers_if_helpful(result, plan, setting) }

  // With an empty bag, a filter is offered whenever there's a darker one for a picture that's over,
  // or a lighter one for a picture that's under, and no other filter would do better.
  claim can_filter_help(plan)
    == any remedy in result { remedy.change is :filter_offered(:slider(_)) }
  claim every remedy in result {
    if remedy.change is :filter_offered(:slider(thirds)) { is_best_filter(plan, thirds) }
  }

  // Otherwise a stack is offered whenever one of hers would come closer, and it's the best of them.
  claim every stack: Stack {
    if is_hers(plan, stack)
        and off_after(plan, :filter_offered(:stack(stack))) < plan.miss().abs() {
      any remedy in result { remedy.change is :filter_offered(:stack(_)) }
    }
  }

  claim every remedy in result {
    if remedy.change is :filter_offered(:stack(stack)) { is_best_stack(plan, stack) }
  }

  claim every remedy in result { says_what_it_does(plan, remedy) }

  var found = List<Remedy>()
  if plan.bag.is_empty() {
    filter = nearest_filter(plan)
    if filter != plan.filter { found.push(filtering(filter)) }
  } else {
    stack = best_stack(plan)
    if plan.after(:filter_offered(:stack(stack))).miss().abs() < plan.miss().abs() {
      found.push(stacking(plan, stack))
    }
  }

  for at, setting in Setting.all {
    invariant every seen in Setting.all[..at] { offers_if_helpful(found, plan, seen) }
    invariant every remedy in found { off_after(plan, remedy.change) < plan.miss().abs() }

    // Without this step, the proof that no helpful unlock is missed needs a long search.
    prove if plan.is_free(setting) { off_after(plan, :free(setting)) >= plan.miss().abs() }

    if not plan.is_free(setting) and plan.after(:free(setting)).miss().abs() < plan.miss().abs() {
      found.push(freeing(plan, setting))
    }
  }

  found
}

// The filter that would cancel the miss, or the nearest that there is.
fn nearest_filter(plan: Plan) -> Filter {
  require plan.bag.is_empty()

  // It never overshoots, so the free settings stay at their limits.
  claim leaves_dials_alone(plan, :filter_offered(:slider(result)))
  claim (result != plan.filter) == can_filter_help(plan)
  claim if result != plan.filter {
    off_after(plan, :filter_offered(:slider(result))) < plan.miss().abs()
  }

  claim is_best_filter(plan, result)

  (plan.filter + plan.miss()).clamp(0, max_filter)
}
