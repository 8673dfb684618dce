// A length in the unit that suits it, to two or three figures.
pub fn length(meters: F64) -> Text {
  if meters < 0.0001 { return "under 0.1 mm" }
  if meters < 0.00995 { return "{(meters * 1000.0).to_fixed(1)} mm" }
  if meters < 0.0995 { return "{(meters * 100.0).to_fixed(1)} cm" }
  if meters < 0.995 { return "{(meters * 100.0).to_fixed(0)} cm" }
  if meters < 9.995 { return "{meters.to_fixed(2)} m" }
  if meters < 99.95 { return "{meters.to_fixed(1)} m" }
  if meters < 999.5 { "{meters.to_fixed(0)} m" } else { "{(meters / 1000.0).to_fixed(1)} km" }
}

expect [0.00004, 0.0031, 0.078, 0.31].map(length) == ["under 0.1 mm", "3.1 mm", "7.8 cm", "31 cm"]
expect [0.999, 9.999, 99.99, 999.9].map(length) == ["1.00 m", "10.0 m", "100 m", "1.0 km"]
