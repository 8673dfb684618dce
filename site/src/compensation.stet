// Moves settings until they give a wanted amount of light, or come as near to it as they can.
import json { Json }
import ./scales { Exposure, Mark, PerSetting, Setting }

// The marks that a setting may take, with both ends included.
pub data Span { darkest: Mark, brightest: Mark } where darkest <= brightest

pub Span is Json

pub fn Span.only(mark: Mark) -> Span { Span { darkest: mark, brightest: mark } }

pub fn Span.has(self, mark: Int) -> Bool { @darkest <= mark <= @brightest }

pub fn Span.nearest(self, mark: Int) -> Mark {
  claim @darkest <= result <= @brightest
  claim every other in @darkest..=@brightest { (result - mark).abs() <= (other - mark).abs() }

  mark.clamp(@darkest, @brightest)
}

pub type Spans = PerSetting<Span>

pub fn fits(marks: Exposure, spans: Spans) -> Bool {
  claim result == every setting: Setting {
    spans.at(setting).darkest <= marks.at(setting) <= spans.at(setting).brightest
  }

  spans.shutter.has(marks.shutter)
    and spans.aperture.has(marks.aperture)
    and spans.iso.has(marks.iso)
}

// A mark is worth a third of a stop on any scale, so two exposures match when their sums do.
pub fn brightness(marks: Exposure) -> Int { marks.shutter + marks.aperture + marks.iso }

// Starts at `from`, and closes the gap to `target` with the shutter, then the aperture and then the
// ISO. That comes last because grain is the one cost that buys nothing. For the same reason, it's
// the first to come down while it's above `base_iso`. To keep a setting still, give it room for
// only one mark.
pub fn compensate(from: Exposure, room: Spans, target: i16, base_iso: Mark) -> Exposure {
  proved require fits(from, room)
  claim fits(result, room)

  // Nothing else that fits comes any closer.
  claim every other: Exposure {
    if fits(other, room) {
      (brightness(result) - target).abs() <= (brightness(other) - target).abs()
    }
  }

  // No move is wasted, so two settings never work against each other.
  claim distance(from, result) == (brightness(result) - brightness(from)).abs()

  // A raised ISO comes down before anything else does.
  claim if result.shutter < from.shutter or result.aperture < from.aperture {
    result.iso <= base_iso or result.iso == room.iso.darkest
  }

  // Apart from that, a setting moves only once those before it have run out of room.
  spec is_iso_cut = result.iso < from.iso and result.iso < base_iso
  claim if result.aperture > from.aperture or result.iso > from.iso {
    result.shutter == room.shutter.brightest
  }

  claim if result.aperture < from.aperture or is_iso_cut { result.shutter == room.shutter.darkest }

  claim if result.iso > from.iso { result.aperture == room.aperture.brightest }
  claim if is_iso_cut { result.aperture == room.aperture.darkest }

  matching_iso = Int(target) - from.shutter - from.aperture
  lowered_iso = min(from.iso, room.iso.nearest(max(matching_iso, base_iso)))
  shutter = room.shutter.nearest(Int(target) - from.aperture - lowered_iso)
  aperture = room.aperture.nearest(Int(target) - shutter - lowered_iso)
  iso = room.iso.nearest(Int(target) - shutter - aperture)
  Exposure { shutter, aperture, iso }
}

spec fn distance(a: Exposure, b: Exposure) -> Int {
  (a.shutter - b.shutter).abs() + (a.aperture - b.aperture).abs() + (a.iso - b.iso).abs()
}
