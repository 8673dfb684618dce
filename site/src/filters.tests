import ./stops

fn bag_after(handlings: [Handling]) -> Bag {
  var bag = Bag()
  for handling in handlings { bag = bag.after(handling) }
  bag
}

const tick_all = RealFilter.all.map(filter => Handling.tick(filter))

test "each filter has the stops that it's sold with" {
  expect RealFilter.all.map(filter => "{filter.title} {stops.number(filter.thirds)}").join(", ")
    == "ND2 1, Polarizer 1⅔, ND4 2, ND8 3, ND16 4, ND32 5, ND64 6, ND400 8⅔, ND1000 10, ND32000 15"
}

test "a stack is darkest first, whichever way it was built, and takes no fourth" {
  full = bag_after(tick_all + [Handling.fit(:nd64), :fit(:polarizer), :fit(:nd1000)])
  expect full.fitted == [:nd1000, :nd64, :polarizer] and darkness(full.fitted) == 53
  expect full.after(:fit(:nd8)) == full
  expect full.after(:take_off(:nd64)).after(:fit(:nd8)).fitted == [:nd1000, :nd8, :polarizer]
}

test "a filter is fitted once, and only while it's in the bag" {
  expect bag_after([:fit(:nd8)]) == Bag()
  expect bag_after([:tick(:nd8)]).fitted == []
  expect bag_after([:tick(:nd8), :fit(:nd8), :fit(:nd8), :fit(:nd4)]).fitted == [:nd8]
  expect bag_after([:tick(:nd8), :tick(:nd8), :fit(:nd8), :untick(:nd8)]) == Bag()
}

test "a restocked bag has just the new filters, keeps those on that it can, and fits none" {
  hers = bag_after(tick_all[..7] + [Handling.fit(:nd2), :fit(:nd8), :fit(:nd64)])
  restocked = hers.restocked([:nd2, :nd32000, :nd64])
  expect restocked.owned == [:nd2, :nd64, :nd32000] and restocked.fitted == [:nd64, :nd2]
  expect hers.restocked([]) == Bag()
  expect Bag().restocked([:nd8]) == bag_after([:tick(:nd8)])
}

test "the same filters, ticked in another order, leave a bag as it was" {
  hers = bag_after([:tick(:nd8), :tick(:nd2), :fit(:nd8)])
  expect hers.restocked([:nd2, :nd8]) == hers
}

test "a saved bag whose stack couldn't have been fitted is refused" {
  text = json.encode(bag_after(tick_all[..4] + [Handling.fit(:nd8)]))
  expect json.try_decode<Bag>(text)?.fitted == [RealFilter.nd8]
  stack = each(`"nd64"`, `"nd8","nd8"`, `"nd2","nd8"`, `"nd8","nd4","polarizer","nd2"`)
  expect json.try_decode<Bag>(text.replace(`["nd8"]`, "[{stack}]")) is none
}

// Ten filters make 10 stacks of one, 45 of two and 120 of three.
test "a bag lists each of its stacks once" {
  stacks = bag_after(tick_all).stacks()
  expect stacks.size == 176 and Set.of(stacks).size == 176
  expect bag_after([:tick(:nd8), :tick(:nd2)]).stacks() == [[], [:nd8], [:nd8, :nd2], [:nd2]]
}
