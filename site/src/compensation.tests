const span = Span { darkest: 5, brightest: 15 }
const room = Spans { shutter: span, aperture: span, iso: span }

fn marks(shutter: Mark, aperture: Mark, iso: Mark) -> Exposure {
  Exposure { shutter, aperture, iso }
}

test "the shutter gives way first, then the aperture and then the ISO" {
  from = marks(10, 10, 10)
  expect compensate(from, room, 30) == from
  expect compensate(from, room, 34) == marks(14, 10, 10)
  expect compensate(from, room, 37) == marks(15, 12, 10)
  expect compensate(from, room, 19) == marks(5, 5, 9)
}

test "a target that's out of reach leaves every setting at its limit" {
  expect compensate(marks(10, 10, 10), room, 99) == marks(15, 15, 15)
  expect compensate(marks(10, 10, 10), room, -9) == marks(5, 5, 5)
}

test "a setting with no room is passed over" {
  still_shutter = Spans { ..room, shutter: Span.only(10) }
  expect compensate(marks(10, 10, 10), still_shutter, 36) == marks(10, 15, 11)
}
