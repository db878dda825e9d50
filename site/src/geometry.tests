test "north is up, and east is to the right" {
  expect point_at(0.0, 100.0) == Point { x: 0.0, y: -100.0 }
  expect point_at(90.0, 100.0) == Point { x: 100.0, y: 0.0 }
  expect point_at(210.0, 100.0) == Point { x: -50.0, y: 86.6 }
}

test "an arc goes the short way around" {
  expect arc_path(270, 0, 50.0) == "M -50 0 A 50 50 0 0 1 0 -50"
  expect arc_path(0, 270, 50.0) == "M 0 -50 A 50 50 0 0 0 -50 0"
}

test "labels move only if they would overlap, even across north" {
  expect spread_apart([], 8.0).is_empty()
  expect spread_apart([200, 10, 90], 8.0) == [200.0, 10.0, 90.0]
  expect spread_apart([1, 180, 359], 8.0) == [4.0, 180.0, 356.0]
  expect spread_apart([90, 90, 90], 8.0) == [82.0, 90.0, 98.0]
}

// The smallest angle between any two labels.
fn least_gap(angles: [F64]) -> F64 {
  var least = 360.0
  for i, angle in angles {
    for other in angles[..i] {
      apart = (angle - other).abs()
      least = min(least, min(apart, 360.0 - apart))
    }
  }

  least
}

test "two crowds of labels don't overlap in the widest gap between bearings" {
  between: List<Bearing> = [36, 72, 108, 144, 180, 216, 252, 288]
  bearings = List<Bearing>.filled(6, 0) + between + List<Bearing>.filled(6, 324)
  expect least_gap(spread_apart(bearings, 8.0)) >= 8.0
}

// Landmarks stand all around the room, and the rest crowd around two neighbors among them.
test "no two labels overlap, wherever the landmarks crowd" (
  first: Bearing,
  is_with_first: [Bool; 10],
  offsets: [u8; 10],
) {
  around = List.filled_by(10, i => first + 36 * i)
  crowds = List.filled_by(10, i => around[if is_with_first[i] { 0 } else { 1 }] + offsets[i] % 3)
  bearings = (around + crowds).map(it => Bearing(it % 360))
  expect least_gap(spread_apart(bearings, 8.0)) >= 8.0
}

test "no two labels overlap, and none is far from its spoke" (bearings: [Bearing; 20]) {
  angles = spread_apart(bearings, 8.0)
  expect least_gap(angles) >= 8.0

  // At worst, all 20 have the same bearing, and the ends are 9.5 gaps from it.
  for i, angle in angles { expect least_gap([angle, F64(bearings[i])]) <= 76.0 }
}
