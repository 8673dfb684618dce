import ./filters { RealFilter }
import ./kits { Kit }
import ./plan_helpers { daylight, fit, slide_filter, take_off, tick, turn, untick }

// The three settings as a camera prints them, and then the miss in thirds.
fn outcome(changes: [Change]) -> Text {
  plan = daylight(changes)
  labels = Setting.all.map(setting => setting.label(plan.settings().at(setting)))
  "{labels.join(" ")}, {plan.miss()}"
}

test "a faster shutter opens the aperture, and then raises the ISO" {
  expect outcome([turn(:shutter, "1/250")]) == "1/250 f/4 100, 0"
  expect outcome([turn(:shutter, "1/1600")]) == "1/1600 f/2.8 320, 0"
}

// From 1/60 and f/8, the zoom has 33 thirds of slower shutter and 9 of wider aperture. It has 21 of
// faster shutter.
test "with all three free, the shutter gives way first, then the aperture and then the ISO" {
  expect outcome([slide_filter(33)]) == "30 s f/8 100, 0"
  expect outcome([slide_filter(34)]) == "30 s f/7.1 100, 0"
  expect outcome([slide_filter(43)]) == "30 s f/2.8 125, 0"
  expect outcome([:set_start(:iso, Setting.iso.mark("400")), :light(24)]) == "1/8000 f/11 400, 0"
}

test "as a filter comes off, the settings go back the way that they came" {
  expect outcome([slide_filter(43), slide_filter(34)]) == "30 s f/7.1 100, 0"
  expect outcome([slide_filter(43), slide_filter(0)]) == "1/60 f/8 100, 0"
}

// The printed numbers would give 1024 / 60, which is 17 seconds.
test "a ten-stop filter is thirty marks of the shutter" {
  expect outcome([slide_filter(30)]) == "15 s f/8 100, 0"
}

test "a miss is what's left once the free settings reach their limits" {
  expect outcome([:lock(:aperture), :lock(:iso), slide_filter(37)]) == "30 s f/8 100, -4"
  expect outcome([turn(:shutter, "1 s")]) == "1 s f/22 100, 9"
  expect outcome([:lock(:shutter), :lock(:aperture), :lock(:iso), :light(2)]) == "1/60 f/8 100, 2"
}

test "a locked setting ignores a turn, a new start and going back to the start" {
  expect outcome([:lock(:iso), turn(:iso, "800")]) == "1/60 f/8 100, 0"
  expect outcome([:lock(:iso), :set_start(:iso, Setting.iso.mark("400"))]) == "1/15 f/8 100, 0"
  expect outcome([turn(:shutter, "1/250"), :lock(:shutter), slide_filter(9), :back_to_start])
    == "1/250 f/4 100, 0"
}

test "a setting that was turned compensates again for the next change" {
  turned: List<Change> = [:lock(:aperture), :lock(:iso), turn(:shutter, "1/30")]
  expect outcome([turn(:shutter, "1/6"), turn(:aperture, "f/22")]) == "1/8 f/22 100, 0"
  expect outcome(turned) == "1/30 f/8 100, 3"
  expect outcome(turned + [slide_filter(9)]) == "1/8 f/8 100, 0"
  expect outcome(turned + [Change.free(:shutter)]) == "1/60 f/8 100, 0"
}

test "a raised ISO comes down first, though another control had lengthened the shutter" {
  raised: List<Change> = [turn(:iso, "1600"), slide_filter(9)]
  expect outcome(raised) == "1/125 f/8 1600, 0"
  expect outcome(raised + [Change.light(3)]) == "1/125 f/8 800, 0"

  // The filter's own run still retraces its steps.
  expect outcome(raised + [slide_filter(6)]) == "1/250 f/8 1600, 0"
}

test "a raised ISO comes down first, though freeing the shutter had lengthened it" {
  freed: List<Change> = [:light(-12), turn(:shutter, "1/8000"), :free(:shutter)]
  expect outcome(freed) == "1/2000 f/2.8 6400, 0"
  expect outcome(freed + [Change.light(-9)]) == "1/2000 f/2.8 3200, 0"
}

test "a raised ISO comes down first when other equipment forces the aperture open" {
  narrowed: List<Change> = [turn(:iso, "1600"), turn(:aperture, "f/22")]
  prime = Change.equip(Kit.prime.limits())
  expect outcome(narrowed) == "1/125 f/22 1600, 0"
  expect outcome(narrowed + [prime]) == "1/125 f/16 800, 0"
}

test "a filter lengthens the shutter, though the light had brought a raised ISO down" {
  lowered: List<Change> = [turn(:iso, "1600"), :light(12)]
  expect outcome(lowered) == "1/1000 f/8 100, 0"
  expect outcome(lowered + [slide_filter(6)]) == "1/250 f/8 100, 0"
}

test "with a raised ISO, a faster lens still takes back what a filter added to it" {
  filtered: List<Change> = [turn(:shutter, "1/1600"), :lock(:shutter), slide_filter(6)]
  (prime, zoom) = (Change.equip(Kit.prime.limits()), Change.equip(Kit.zoom.limits()))
  expect outcome(filtered) == "1/1600 f/2.8 1250, 0"
  expect outcome(filtered + [prime]) == "1/1600 f/1.4 320, 0"
  expect outcome(filtered + [prime, zoom]) == outcome(filtered)
}

test "with no raised ISO, the light retraces the filter's steps" {
  expect outcome([slide_filter(39)]) == "30 s f/4 100, 0"
  expect outcome([slide_filter(39), :light(3)]) == "30 s f/5.6 100, 0"
}

test "a button that changes nothing leaves nothing to undo, even in the middle of a run" {
  plan = daylight([slide_filter(3), slide_filter(0)])
  expect plan.after(:back_to_start) == plan and plan.after(:equip(Kit.zoom.limits())) == plan
}

test "after an offered filter, the held setting turns on from what's shown" {
  over: List<Change> = [:light(24), turn(:iso, "800")]
  expect outcome(over) == "1/8000 f/22 800, 3"
  expect outcome(over + [Change.filter_offered(:slider(3))]) == "1/8000 f/22 800, 0"
  expect outcome(over + [Change.filter_offered(:slider(3)), turn(:iso, "400")])
    == "1/4000 f/22 400, 0"
}

test "other equipment moves the free settings, and is refused if it can't reach a lock" {
  (fast, slow_lens) = (turn(:shutter, "1/500"), Change.equip(Kit.kit_lens.limits()))
  expect outcome([fast, slow_lens]) == "1/500 f/5.6 400, 0"
  expect outcome([fast, :lock(:aperture), slow_lens]) == "1/500 f/2.8 100, 0"
  expect outcome([:equip(Kit.film.limits())]) == "1/250 f/8 400, 0"
}

test "other equipment and a new start keep the filter and the light, and so the miss" {
  missed: List<Change> = [
    :lock(:shutter), :lock(:aperture), :lock(:iso), slide_filter(3), :light(5),
  ]
  expect outcome(missed + [Change.equip(Kit.prime.limits())]) == "1/60 f/8 100, 2"
  expect outcome(missed + [Change.set_start(:iso, Setting.iso.mark("125"))]) == "1/60 f/8 100, 1"
  expect outcome(missed + [Change.back_to_start]) == "1/60 f/8 100, 0"
}

test "the first tick clears the slider's filter, which can't be set again until the bag is empty" {
  expect outcome([slide_filter(6), tick(:nd8)]) == "1/60 f/8 100, 0"
  bagged = daylight([tick(:nd8), fit(:nd8)])
  expect bagged.after(slide_filter(6)) == bagged
    and bagged.after(:filter_offered(:slider(6))) == bagged
  expect outcome([tick(:nd8), untick(:nd8), slide_filter(6)]) == "1/15 f/8 100, 0"
  expect outcome([slide_filter(6), fit(:nd8), untick(:nd8)]) == "1/15 f/8 100, 0"
}

test "a tick or a press frees the held dial just when it changes the total" {
  held = turn(:shutter, "1/250")
  expect daylight([held, tick(:nd8)]).held == :shutter
  expect daylight([slide_filter(1), held, tick(:nd8)]).held is none
  plan = daylight([tick(:nd2), tick(:nd8), fit(:nd8), held])
  for change in [tick(:nd4), untick(:nd2), fit(:nd4), take_off(:nd2)] {
    expect plan.after(change).held == :shutter
  }

  for change in [fit(:nd2), take_off(:nd8), untick(:nd8)] { expect plan.after(change).held is none }
}

test "presses retrace as one run, which a tick between them doesn't end" {
  raised: List<Change> = [tick(:nd8), turn(:iso, "1600"), fit(:nd8), tick(:nd2)]
  expect outcome(raised) == "1/125 f/8 1600, 0"
  expect outcome(raised + [take_off(:nd8)]) == "1/1000 f/8 1600, 0"
  expect outcome([turn(:iso, "1600"), slide_filter(9), tick(:nd8)]) == "1/1000 f/8 1600, 0"
  expect outcome([turn(:iso, "1600"), :light(-9), tick(:nd8), :light(0)]) == "1/1000 f/8 1600, 0"
}

test "a new bag clears the slider unless it's empty, and an empty one leaves no stack's total" {
  expect outcome([slide_filter(6), :filter_copied([:nd8])]) == "1/60 f/8 100, 0"
  expect outcome([slide_filter(6), :filter_copied([])]) == "1/15 f/8 100, 0"
  expect outcome([tick(:nd8), fit(:nd8), :filter_copied([])]) == "1/60 f/8 100, 0"
}

test "a new bag leaves a held dial alone, and the free ones make up for a filter that it lacks" {
  plan = daylight([tick(:nd2), tick(:nd8), fit(:nd8), turn(:shutter, "1/250")])
  expect plan.after(:filter_copied([:nd8, :nd64])).held == :shutter
  lighter = plan.after(:filter_copied([:nd2, :nd64]))
  expect lighter.held == :shutter and scales.describe(plan.settings()) == "1/250 · f/2.8 · ISO 400"
  expect scales.describe(lighter.settings()) == "1/250 · f/4 · ISO 100"
}

// The prime lets the aperture open to f/1.4 first, which takes the place of a raised ISO. Had the
// filter come off first, the aperture would be at f/2.8, and the ISO at 200.
test "another plan's equipment is taken limits first, and then the bag" {
  source = daylight([:equip(Kit.prime.limits()), tick(:nd2)])
  equipped = daylight([slide_filter(3), turn(:shutter, "1/1000")]).equipped_like(source)
  expect scales.describe(equipped.settings()) == "1/1000 · f/2 · ISO 100"
}

test "a plan takes no part of equipment that can't reach one of its locks" {
  source = daylight([:equip(Kit.kit_lens.limits()), tick(:nd2)])
  beyond = daylight([slide_filter(6), turn(:aperture, "f/5"), :lock(:aperture)])
  expect beyond.equipped_like(source) == beyond
  within =
    daylight([slide_filter(6), turn(:aperture, "f/5.6"), :lock(:aperture)]).equipped_like(source)
  expect within.limits == source.limits and within.bag == source.bag and within.locks.aperture
  expect scales.describe(within.settings()) == "1/125 · f/5.6 · ISO 100"
}

test "a stack can be darker than the slider goes" {
  expect outcome([tick(:nd32000), tick(:nd1000), fit(:nd32000), fit(:nd1000)])
    == "30 s f/2.8 6400, -15"
}

// These four can't add up to more than the slider has.
const light_filters = [RealFilter.nd2, :polarizer, :nd8, :nd1000]

type Step = toggle_tick(u8) | press(u8) | other(Change)

test "whatever she does with her bag, the dials go as if she'd moved the slider" (
  steps: List<Step>,
) {
  var bagged = daylight([tick(:nd32)] + light_filters.map(tick)), slid = daylight([])
  for step in steps {
    change: Change = match step {
      :toggle_tick(drawn) => {
        filter = light_filters[drawn % 4]
        if bagged.bag.has(filter) { untick(filter) } else { tick(filter) }
      }
      :press(drawn) => {
        filter = light_filters[drawn % 4]
        if bagged.bag.fitted.has(filter) { take_off(filter) } else { fit(filter) }
      }
      :other(:filter_by_hand(_) | :filter_offered(_) | :filter_copied(_)) => continue
      :other(other) => other
    }

    bagged.apply(change)
    if change is not :filter_by_hand(_) {
      slid.apply(change)
    } else if bagged.filter != slid.filter {
      slid.apply(slide_filter(bagged.filter))
    }

    expect Plan { ..bagged, bag: Bag() } == slid
  }
}

test "a setting that's turned and turned back leaves all three as they were" (
  changes: List<Change>,
  setting: Setting,
  mark: Mark,
) {
  var plan = daylight(changes)

  // Turning one setting lets go of the last, which then makes up for any miss that it had caused.
  if plan.miss() != 0 and plan.held is some(held) and held != setting { plan.apply(:free(held)) }

  back = plan.after(:turn(setting, mark)).after(:turn(setting, plan.settings().at(setting)))
  expect back.settings() == plan.settings()
}

fn light_gathered(marks: Exposure) -> F64 {
  scales.seconds(marks.shutter) * scales.sensitivity(marks.iso)
    / scales.f_number(marks.aperture).powi(2)
}

test "the count of thirds agrees with the physics" (changes: List<Change>) {
  plan = daylight(changes)
  by_settings = (light_gathered(plan.settings()) / light_gathered(plan.start)).log2()
  expect (by_settings * 3.0).is_near(F64(plan.miss() + plan.filter - plan.light), 0.000001)
}
