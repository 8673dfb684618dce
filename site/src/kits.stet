// Some typical equipment, and how far each setting can go on it.
import ./compensation { Span, Spans }
import ./scales { exposure }

pub table Kit | title: Str {
  zoom        | "f/2.8 zoom"
  kit_lens    | "Kit lens"
  prime       | "Fast prime"
  bulb        | "Bulb timer"
  film        | "ISO 400 film"
}

pub fn Kit.limits(self) -> Spans {
  (darkest, brightest) = match self {
    :zoom => (exposure("1/8000", "f/22", "100"), exposure("30 s", "f/2.8", "6400"))
    :kit_lens => (exposure("1/4000", "f/22", "100"), exposure("30 s", "f/5.6", "3200"))
    :prime => (exposure("1/8000", "f/16", "100"), exposure("30 s", "f/1.4", "25600"))
    :bulb => (exposure("1/8000", "f/22", "50"), exposure("2 h", "f/4", "6400"))
    :film => (exposure("1/1000", "f/16", "400"), exposure("1 s", "f/2", "400"))
  }

  scales.per_setting(setting => Span {
    darkest: darkest.at(setting),
    brightest: brightest.at(setting),
  })
}
