// The scales of the three settings. A setting's value is a mark on its scale. Mark 0 gives the
// darkest picture, and each mark after it adds exactly a third of a stop. The numbers that a camera
// prints are only labels, and nothing is ever worked out from them.
import json { Json }
import ./stops

pub table Setting | title: Str | noun: Str  | darkest: Str | brightest: Str | last_mark: Mark {
  shutter         | "Shutter"  | "shutter"  | "fastest"    | "slowest"      | 84
  aperture        | "Aperture" | "aperture" | "narrowest"  | "widest"       | 30
  iso             | "ISO"      | "ISO"      | "lowest"     | "highest"      | 33
}

pub Setting is Json

// The shutter's scale is the longest.
pub type Mark = Int where 0 <= it <= 84

const one_second_mark = 45
const thirty_seconds_mark = 60
const f_1_mark = 30
const iso_100_mark = 3

const shutter_labels = split_labels("""
  1/32000, 1/25000, 1/20000, 1/16000, 1/13000, 1/10000, 1/8000, 1/6400, 1/5000,
  1/4000, 1/3200, 1/2500, 1/2000, 1/1600, 1/1250, 1/1000, 1/800, 1/640,
  1/500, 1/400, 1/320, 1/250, 1/200, 1/160, 1/125, 1/100, 1/80,
  1/60, 1/50, 1/40, 1/30, 1/25, 1/20, 1/15, 1/13, 1/10,
  1/8, 1/6, 1/5, 1/4, 0.3 s, 0.4 s, 0.5 s, 0.6 s, 0.8 s,
  1 s, 1.3 s, 1.6 s, 2 s, 2.5 s, 3.2 s, 4 s, 5 s, 6 s,
  8 s, 10 s, 13 s, 15 s, 20 s, 25 s, 30 s, 40 s, 50 s,
  1 min, 1.3 min, 1.6 min, 2 min, 2.5 min, 3.2 min, 4 min, 5 min, 6 min,
  8 min, 10 min, 13 min, 15 min, 20 min, 25 min, 30 min, 40 min, 50 min,
  1 h, 1.3 h, 1.6 h, 2 h
  """)

const aperture_labels = split_labels("""
  32, 29, 25, 22, 20, 18, 16, 14, 13, 11, 10, 9, 8, 7.1, 6.3,
  5.6, 5, 4.5, 4, 3.5, 3.2, 2.8, 2.5, 2.2, 2, 1.8, 1.6, 1.4, 1.2, 1.1, 1
  """)

const iso_labels = split_labels("""
  50, 64, 80, 100, 125, 160, 200, 250, 320, 400, 500, 640, 800, 1000, 1250, 1600, 2000, 2500,
  3200, 4000, 5000, 6400, 8000, 10000, 12800, 16000, 20000, 25600, 32000, 40000,
  51200, 64000, 80000, 102400
  """)

fn split_labels(text: Str) -> List<Text> { text.split(',').list().map(label => "{label.trim()}") }

// What a camera prints for this mark.
pub fn Setting.label(self, mark: Mark) -> Text {
  require mark <= @last_mark

  match self {
    :shutter => shutter_labels[mark]
    :aperture => "f/{aperture_labels[mark]}"
    :iso => iso_labels[mark]
  }
}

// The label for where nothing else says which setting it belongs to.
pub fn Setting.full_label(self, mark: Mark) -> Text {
  if self is :iso { "ISO {@label(mark)}" } else { @label(mark) }
}

// The mark that has this label. It's for labels that are written in the source.
pub fn Setting.mark(self, label: Str) -> Mark {
  for mark in 0..=@last_mark {
    if @label(mark) == label { return mark }
  }

  panic("that label isn't on the scale")
}

pub fn seconds(shutter: Mark) -> F64 { stops.factor(shutter - one_second_mark) }

// Light goes by the opening's area, so the f-number takes two stops to double.
pub fn f_number(aperture: Mark) -> F64 { stops.factor(f_1_mark - aperture).sqrt() }

pub fn sensitivity(iso: Mark) -> F64 { 100.0 * stops.factor(iso - iso_100_mark) }

// The true value behind a label, which matters most to someone who times a long exposure by hand.
pub fn Setting.unrounded(self, mark: Mark) -> Text {
  match self {
    :shutter if seconds(mark) < 0.3 => "1/{three_figures(1.0 / seconds(mark))} s"
    :shutter => "{three_figures(seconds(mark))} s"
    :aperture => "f/{three_figures(f_number(mark))}"
    :iso => three_figures(sensitivity(mark))
  }
}

// A whole number is written without decimals, and a large one in full.
fn three_figures(number: F64) -> Text {
  if number >= 100.0 or number == number.round() { return number.to_fixed(0) }
  number.to_fixed(if number >= 10.0 { 1 } else { 2 })
}

// The true time of a shutter that's too slow for a camera to time, as in "1 h 8 min 16 s".
pub fn timer(shutter: Mark) -> Text? {
  if shutter <= thirty_seconds_mark { return none }
  total = seconds(shutter).round().to_int() else panic("no shutter is that slow")
  [(total / 3600, "h"), (total / 60 % 60, "min"), (total % 60, "s")]
    .filter(((count, _)) => count > 0)
    .map(((count, unit)) => "{count} {unit}")
    .join(" ")
}

// One value for each of the three settings.
pub data PerSetting<T> { shutter: T, aperture: T, iso: T }

pub PerSetting<T: Json> is Json

pub fn per_setting<T>(value_for: fn(Setting) -> T) -> PerSetting<T> {
  PerSetting { shutter: value_for(:shutter), aperture: value_for(:aperture), iso: value_for(:iso) }
}

pub fn PerSetting.at(self, setting: Setting) -> edit T {
  match setting {
    :shutter => @shutter
    :aperture => @aperture
    :iso => @iso
  }
}

pub type Exposure = PerSetting<Mark>

pub fn exposure(shutter: Str, aperture: Str, iso: Str) -> Exposure {
  Exposure {
    shutter: Setting.shutter.mark(shutter),
    aperture: Setting.aperture.mark(aperture),
    iso: Setting.iso.mark(iso),
  }
}

pub fn describe(marks: Exposure) -> Text {
  Setting.all.map(setting => setting.full_label(marks.at(setting))).join(" · ")
}
