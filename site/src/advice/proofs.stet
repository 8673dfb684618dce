// Lemmas about the advice. None of this runs.
part of advice

proof fn ranks_in_order(plan: Plan, a: Stack, b: Stack) {
  claim if not (rank(plan, b) < rank(plan, a)) { is_as_good(plan, a, b) }

  spec x = rank(plan, a)
  spec y = rank(plan, b)
  prove x.movement == movement(plan, a) and y.movement == movement(plan, b)
  prove if y.off < x.off { y < x }
  prove if a.size == b.size and a.size > 1 and a[..1] == b[..1] { a[0] == b[0] }
  prove if a.size == b.size and a.size > 2 and a[..2] == b[..2] { a[0] == b[0] and a[1] == b[1] }
}

// Any other filter can help only because its slider frees the setting that she has just turned, and
// then freeing that setting does as well.
pub proof fn no_helpful_filter_is_missed(plan: Plan, thirds: Filter) {
  require not can_filter_help(plan)
    and off_after(plan, :filter_by_hand(:slider(thirds))) < plan.miss().abs()

  claim plan.held is some(setting)
    and off_after(plan, :free(setting)) <= off_after(plan, :filter_by_hand(:slider(thirds)))
}
