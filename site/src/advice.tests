import ./kits { Kit }
import ./scales

fn daylight(changes: [Change]) -> Plan {
  var plan = Plan(scales.exposure("1/60", "f/8", "100"), Kit.zoom.limits())
  for change in changes { plan.apply(change) }
  plan
}

fn turn(setting: Setting, label: Str) -> Change { :turn(setting, setting.mark(label)) }

fn offers(changes: [Change]) -> Text {
  remedies(daylight(changes)).map(remedy => remedy.label).join(" | ")
}

fn obstacles(changes: [Change]) -> Text {
  Setting.all.map(setting => obstacle(daylight(changes), setting)).join(" ")
}

test "each setting is offered, whether it's locked or has just been turned" {
  expect offers([:lock(:shutter), :lock(:aperture), :lock(:iso), :light(-1)])
    == "Unlock the shutter | Unlock the aperture | Unlock the ISO"
  expect offers([:lock(:shutter), :lock(:aperture), turn(:iso, "200")])
    == "Use 1 stop of filter | Unlock the shutter | Unlock the aperture | Let the ISO compensate"
  expect offers([:filter(1), :lock(:shutter), :lock(:iso), turn(:aperture, "f/11")])
    == "Take the filter off | Unlock the shutter | Let the aperture compensate | Unlock the ISO"
}

test "a picture that's under isn't offered a darker filter, though its slider frees the shutter" {
  too_fast: List<Change> = [:lock(:iso), turn(:shutter, "1/8000")]
  expect daylight(too_fast).miss() == -12 and daylight(too_fast).after(:filter(1)).miss() == 0
  expect offers(too_fast) == "Let the shutter compensate | Unlock the ISO"
}

test "the darkest filter is offered when even that isn't enough" {
  expect offers([turn(:iso, "6400"), :lock(:iso), :light(24), turn(:shutter, "30 s")])
    == "Use 16 stops of filter | Let the shutter compensate | Unlock the ISO"
}

test "each limit that's in the way is named" {
  film = Change.equip(Kit.film.limits())
  expect obstacles([film, :light(24)])
    == "The shutter is at its fastest, 1/1000. The aperture is at its narrowest, f/16. "
      + "The ISO is at its lowest, 400."
  expect obstacles([film, :filter(48)])
    == "The shutter is at its slowest, 1 s. The aperture is at its widest, f/2. "
      + "The ISO is at its highest, 400."
}

test "she isn't said to have set a value that the equipment forced" {
  film = Change.equip(Kit.film.limits())
  expect obstacles([:lock(:shutter), :lock(:aperture), turn(:iso, "800"), film])
    == "The shutter is locked at 1/60. The aperture is locked at f/8. The ISO is at its lowest, 400."
  expect obstacle(
    daylight([turn(:shutter, "1/8000"), :lock(:iso), :equip(Kit.kit_lens.limits())]),
    :shutter,
  ) == "The shutter is held at 1/4000, since you turned it last."
}

fn thirds_in(words: Str) -> Int? {
  [number, "stop" | "stops", side] = words.split(' ').list() else return none
  whole = try "0{number.replace("⅓", "").replace("⅔", "")}".to_int()
  thirds = 3 * whole + if number.ends_with("⅓") { 1 } else if number.ends_with("⅔") { 2 } else { 0 }
  match side {
    "over" => thirds
    "under" => -thirds
    else => none
  }
}

// The three scales, the filter and the light come to 84 + 30 + 33 + 101 + 24 thirds.
test "every miss that there can be reads back from its verdict" {
  expect verdict(0) == "Correct exposure"
  for miss in 1..=272 {
    expect thirds_in(verdict(miss)) == miss and thirds_in(verdict(-miss)) == -miss
  }
}
