import random
import ./filters { RealFilter }
import ./kits { Kit }
import ./plan_helpers { daylight, fit, slide_filter, take_off, tick, turn, untick }

fn offers(changes: [Change]) -> Text {
  remedies(daylight(changes)).map(remedy => remedy.label).join(" | ")
}

fn obstacles(changes: [Change]) -> Text {
  Setting.all.map(setting => obstacle(daylight(changes), setting)).join(" ")
}

test "each setting is offered, whether it's locked or has just been turned" {
  expect offers([:lock(:shutter), :lock(:aperture), :lock(:iso), :light(-1)])
    == "Unlock the shutter | Unlock the aperture | Unlock the ISO"
  expect offers([:lock(:shutter), :lock(:aperture), turn(:iso, "200")])
    == "Use 1 stop of filter | Unlock the shutter | Unlock the aperture | Let the ISO compensate"
  expect offers([slide_filter(1), :lock(:shutter), :lock(:iso), turn(:aperture, "f/11")])
    == "Take the filter off | Unlock the shutter | Let the aperture compensate | Unlock the ISO"
}

test "a picture that's under isn't offered a darker filter, though its slider frees the shutter" {
  too_fast: List<Change> = [:lock(:iso), turn(:shutter, "1/8000")]
  expect daylight(too_fast).miss() == -12 and daylight(too_fast).after(slide_filter(1)).miss() == 0
  expect offers(too_fast) == "Let the shutter compensate | Unlock the ISO"
}

test "the darkest filter is offered when even that isn't enough" {
  expect offers([turn(:iso, "6400"), :lock(:iso), :light(24), turn(:shutter, "30 s")])
    == "Use 16 stops of filter | Let the shutter compensate | Unlock the ISO"
}

fn stack_offer(changes: [Change]) -> Text? {
  remedies(daylight(changes))
    .first_where(remedy => remedy.change is :filter_offered(:stack(_)))?.label
}

// No dial can move, and the picture is this many thirds over.
fn offer_when_over(thirds: Int, bag: [RealFilter]) -> Text? {
  locks = Setting.all.map(setting => Change.lock(setting))
  stack_offer(bag.map(tick) + locks + [Change.light(thirds)])
}

test "a stack is offered only if it brings the picture closer" {
  expect offer_when_over(9, [:nd64]) is none and offer_when_over(10, [:nd64]) == "Use ND64"
  expect offers([tick(:nd32000), fit(:nd32000)]) == ""
}

test "the closest stack wins, and then the fewest filters, the darker total and the darker filters" {
  expect offer_when_over(14, [:nd2, :polarizer, :nd4, :nd32]) == "Use ND4 + Polarizer + ND2"
  expect offer_when_over(12, [:nd4, :nd8]) == "Use ND8"
  expect offer_when_over(9, [:nd4, :nd16]) == "Use ND16"
  expect offer_when_over(21, [:nd2, :nd4, :nd8, :nd16, :nd32]) == "Use ND32 + ND4"
}

test "the lowest ISO counts before the least movement, and that before the fewest filters" {
  expect stack_offer([tick(:nd32000), tick(:nd1000), fit(:nd32000), fit(:nd1000)])
    == "Use ND1000, at 15 s · f/8 · ISO 100"
  expect stack_offer([tick(:nd2), tick(:nd4), tick(:nd16), turn(:shutter, "1 s")])
    == "Use ND4 + ND2"
}

test "taking everything off says how many are on, and which dials will move" {
  fast = turn(:shutter, "1/1000")
  expect stack_offer([tick(:nd64), fit(:nd64), fast]) == "Take the filter off, at ISO 200"
  expect stack_offer([tick(:nd64), tick(:nd2), fit(:nd64), fit(:nd2), fast])
    == "Take the filters off, at ISO 200"
}

// Generated changes would seldom leave a full bag and a miss, so these are weighted.
fn draw_change(edit rng: random.Rng) -> Change {
  (setting, filter) = (Setting.all[rng.below(3)], RealFilter.all[rng.below(10)])
  mark = rng.below(setting.last_mark + 1)
  match rng.below(16) {
    0..=2 => tick(filter)
    3 => untick(filter)
    4..=5 => fit(filter)
    6..=7 => take_off(filter)
    8..=10 => :turn(setting, mark)
    11 => :lock(setting)
    12 => :free(setting)
    13 => :light(rng.below(49) - 24)
    14 => :set_start(setting, mark)
    else => :equip(Kit.all[rng.below(Kit.all.size)].limits())
  }
}

test "once she has taken an offered stack, no other is offered" {
  var rng = random.new(each(1, 2, 3)), plan = daylight([]), taken = 0
  for _ in 0..400 {
    plan.apply(draw_change(edit rng))
    offer = remedies(plan).first_where(remedy => remedy.change is :filter_offered(:stack(_)))
      else continue
    plan.apply(offer.change)
    expect remedies(plan).all(remedy => remedy.change is :free(_))
    taken += 1
  }

  expect taken > 30
}

test "each limit that's in the way is named" {
  film = Change.equip(Kit.film.limits())
  expect obstacles([film, :light(24)])
    == "The shutter is at its fastest, 1/1000. The aperture is at its narrowest, f/16. "
      + "The ISO is at its lowest, 400."
  expect obstacles([film, slide_filter(48)])
    == "The shutter is at its slowest, 1 s. The aperture is at its widest, f/2. "
      + "The ISO is at its highest, 400."
}

test "she isn't said to have set a value that the equipment forced" {
  film = Change.equip(Kit.film.limits())
  expect obstacles([:lock(:shutter), :lock(:aperture), turn(:iso, "800"), film])
    == "The shutter is locked at 1/60. The aperture is locked at f/8. The ISO is at its lowest, 400."
  expect obstacle(
    daylight([turn(:shutter, "1/8000"), :lock(:iso), :equip(Kit.kit_lens.limits())]),
    :shutter,
  ) == "The shutter is held at 1/4000, since you turned it last."
}

fn thirds_in(words: Str) -> Int? {
  [number, "stop" | "stops", side] = words.split(' ').list() else return none
  whole = try "0{number.replace("⅓", "").replace("⅔", "")}".to_int()
  thirds = 3 * whole + if number.ends_with("⅓") { 1 } else if number.ends_with("⅔") { 2 } else { 0 }
  match side {
    "over" => thirds
    "under" => -thirds
    else => none
  }
}

// The three scales, the filter and the light come to 84 + 30 + 33 + 101 + 24 thirds.
test "every miss that there can be reads back from its verdict" {
  expect verdict(0) == "Correct exposure"
  for miss in 1..=272 {
    expect thirds_in(verdict(miss)) == miss and thirds_in(verdict(-miss)) == -miss
  }
}
