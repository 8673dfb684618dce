// A stop is a doubling or a halving of light. The page counts light in whole thirds of a stop, and
// this file puts such a count into words.

pub const thirds_per_stop = 3

// The size of a count, without its sign, as in "1⅓".
pub fn number(thirds: Int) -> Text {
  whole = thirds.abs() / thirds_per_stop
  fraction = ["", "⅓", "⅔"][thirds.abs() % thirds_per_stop]
  if whole == 0 and thirds != 0 { fraction } else { "{whole}{fraction}" }
}

// The size of a count with its unit, as in "⅔ stop" or "2 stops".
pub fn amount(thirds: Int) -> Text {
  unit = if 1 <= thirds.abs() <= thirds_per_stop { "stop" } else { "stops" }
  "{number(thirds)} {unit}"
}

pub fn signed(thirds: Int) -> Text {
  sign = if thirds > 0 { "+" } else if thirds < 0 { "−" } else { "" }
  "{sign}{number(thirds)}"
}

// How many times as much light a count stands for.
pub fn factor(thirds: Int) -> F64 { (F64(thirds) / F64(thirds_per_stop)).exp2() }
