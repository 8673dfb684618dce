const span = Span { darkest: 5, brightest: 15 }
const room = Spans { shutter: span, aperture: span, iso: span }

fn marks(shutter: Mark, aperture: Mark, iso: Mark) -> Exposure {
  Exposure { shutter, aperture, iso }
}

test "the shutter gives way first, then the aperture and then the ISO" {
  from = marks(10, 10, 10)
  expect compensate(from, room, 30, 10) == from
  expect compensate(from, room, 34, 10) == marks(14, 10, 10)
  expect compensate(from, room, 37, 10) == marks(15, 12, 10)
  expect compensate(from, room, 19, 10) == marks(5, 5, 9)
}

test "a target that's out of reach leaves every setting at its limit" {
  expect compensate(marks(10, 10, 10), room, 99, 10) == marks(15, 15, 15)
  expect compensate(marks(10, 10, 10), room, -9, 10) == marks(5, 5, 5)
}

test "a setting with no room is passed over" {
  still_shutter = Spans { ..room, shutter: Span.only(10) }
  expect compensate(marks(10, 10, 10), still_shutter, 36, 10) == marks(10, 15, 11)
}

test "an ISO above the base comes down to it first, and goes below it last" {
  from = marks(10, 10, 10)
  expect compensate(from, room, 30, 7) == from
  expect compensate(from, room, 32, 7) == marks(12, 10, 10)
  expect compensate(from, room, 28, 7) == marks(10, 10, 8)
  expect compensate(from, room, 25, 7) == marks(8, 10, 7)
  expect compensate(from, room, 20, 7) == marks(5, 8, 7)
  expect compensate(from, room, 16, 7) == marks(5, 5, 6)
}

test "a base that's out of the ISO's reach takes it no further than its limits" {
  expect compensate(marks(10, 10, 10), room, 23, 2) == marks(8, 10, 5)
  expect compensate(marks(10, 10, 10), room, 27, 20) == marks(7, 10, 10)
}
