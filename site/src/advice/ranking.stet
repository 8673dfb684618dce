// Which stack of her filters is the best one to offer.
part of advice

fn best_stack(plan: Plan) -> Stack {
  require not plan.bag.is_empty()
  claim is_best_stack(plan, result)
  claim every other: Stack {
    if is_hers(plan, other) {
      off_after(plan, :filter_offered(:stack(result)))
        <= off_after(plan, :filter_offered(:stack(other)))
    }
  }

  prove every a: Stack {
    every b: Stack {
      if not (rank(plan, b) < rank(plan, a)) { is_as_good(plan, a, b) }
    }
  } by {
    ranks_in_order(plan, a, b)
  }

  plan.bag.stacks().min_by(stack => rank(plan, stack)) else panic("the empty stack is missing")
}

// The lower rank is the better stack, and the first field that differs decides. A third filter
// needs no field, since the total and the other two settle it.
type Rank {
  off: Int,
  iso: Int,
  movement: Int,
  count: Int,
  lightness: Int,
  first_lightness: Int,
  second_lightness: Int,
}

Rank is Ordered

fn rank(plan: Plan, stack: Stack) -> Rank {
  after = plan.after(:filter_offered(:stack(stack)))
  (from, to) = (plan.settings(), after.settings())
  Rank {
    off: after.miss().abs(),
    iso: to.iso,
    movement: Setting.all.sum(setting => (to.at(setting) - from.at(setting)).abs()),
    count: stack.size,
    lightness: -darkness(stack),
    first_lightness: -(stack.get(0)?.thirds else 0),
    second_lightness: -(stack.get(1)?.thirds else 0),
  }
}
