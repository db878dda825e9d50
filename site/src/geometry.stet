// Where things go in a compass drawing. Its center is at (0, 0), and north is up.
import ../../share/angles { Bearing, turn_between }

pub data Point { x: F64, y: F64 }

pub fn point_at(degrees: F64, radius: F64) -> Point {
  angle = degrees.to_radians()

  // Adding zero turns -0 into 0.
  Point {
    x: (radius * angle.sin()).round_to(1) + 0.0,
    y: (-radius * angle.cos()).round_to(1) + 0.0,
  }
}

// The SVG path of an arc that goes the short way around from one bearing to another.
pub fn arc_path(from: Bearing, to: Bearing, radius: F64) -> Text {
  (start, end) = (point_at(F64(from), radius), point_at(F64(to), radius))
  sweep = if turn_between(from, to) > 0 { 1 } else { 0 }
  "M {start.x} {start.y} A {radius} {radius} 0 0 {sweep} {end.x} {end.y}"
}

// Returns an angle for each bearing's label. Labels that would overlap are eased apart, until
// they're `gap` degrees from each other, and keep their order around the rim.
pub fn spread_apart(bearings: [Bearing], gap: F64) -> List<F64> {
  count = bearings.size
  order = List.filled_by(count, i => i).sorted_by(i => bearings[i])

  // Each label follows the one before it. The last is followed by the first, a full turn later.
  neighbors = List.filled_by(count, i => {
    (order[i], order[(i + 1) % count], if i + 1 == count { gap - 360.0 } else { gap })
  })

  // Pushing them all one way would work too, but the average keeps each near its own spoke. The
  // second lap carries on a push that has crossed north.
  var forward = bearings.map(it => F64(it)), backward = copy forward
  for _ in 0..2 {
    for (before, after, least) in neighbors {
      forward[after] = max(forward[after], forward[before] + least)
    }

    for (before, after, least) in reverse neighbors {
      backward[before] = min(backward[before], backward[after] - least)
    }
  }

  List.filled_by(count, i => ((forward[i] + backward[i]) / 2.0).floor_mod(360.0))
}
