import ./plan { Change }
import ./plan_helpers { daylight, fit, tick }

fn rows_after(changes: [Change]) -> Text {
  rows = entries(daylight(changes)).map(entry => "{entry.source} {stops.signed(entry.thirds)}")
  rows.join(", ")
}

test "fitted filters take the place of the dark filter's row, darkest first" {
  ticks: List<Change> = [tick(:polarizer), tick(:nd8), tick(:nd64)]
  expect rows_after(ticks) == "Shutter 0, Aperture 0, ISO 0, Dark filter 0, Scene light 0"
  expect rows_after(ticks + [fit(:polarizer), fit(:nd64)])
    == "Shutter +7⅔, Aperture 0, ISO 0, ND64 −6, Polarizer −1⅔, Scene light 0"
}

// From 8 min, f/1 and ISO 102400, the first equipment can be 65 stops under.
test "a huge miss has its own effect, and not that of the largest Int" {
  expect effect(-195) == "÷ 3.7×10¹⁹"
}

fn factor_in(words: Str) -> F64? {
  [sign, figure] = words.replace(",", "").split(' ').list() else return none
  var plain = figure.replace("×10", "e")
  for digit, raised in "⁰ ¹ ² ³ ⁴ ⁵ ⁶ ⁷ ⁸ ⁹".split(' ').list() {
    plain = plain.replace(raised, "{digit}")
  }

  match sign {
    "×" => plain.to_float()
    "÷" => 1.0 / (try plain.to_float())
    else => none
  }
}

// The three scales, the filter and the light come to 84 + 30 + 33 + 101 + 24 thirds.
test "every count that there can be reads back from its effect" {
  for thirds in -272..=272 {
    if thirds == 0 { continue }
    expect factor_in(effect(thirds)) is some(factor)
      and (3.0 * factor.log2()).is_near(F64(thirds), 0.25)
  }
}
