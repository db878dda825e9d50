// Where things go in a compass drawing. Its center is at (0, 0), and north is up.
import ../../share/angles { Bearing, turn_between }

pub data Point { x: F64, y: F64 }

pub fn point_at(degrees: F64, radius: F64) -> Point {
  angle = degrees.to_radians()

  // Adding zero turns -0 into 0.
  Point {
    x: (radius * angle.sin()).round_to(1) + 0.0,
    y: (-radius * angle.cos()).round_to(1) + 0.0,
  }
}

// The SVG path of an arc that goes the short way around from one bearing to another.
pub fn arc_path(from: Bearing, to: Bearing, radius: F64) -> Text {
  (start, end) = (point_at(F64(from), radius), point_at(F64(to), radius))
  sweep = if turn_between(from, to) > 0 { 1 } else { 0 }
  "M {start.x} {start.y} A {radius} {radius} 0 0 {sweep} {end.x} {end.y}"
}

// Returns an angle for each bearing's label. Labels that would overlap are eased apart, until
// they're `gap` degrees from each other, and keep their order around the rim.
pub fn spread_apart(bearings: [Bearing], gap: F64) -> List<F64> {
  start = start_after_widest_gap(bearings)
  unrolled = bearings.map(bearing => F64(start + (bearing - start).floor_mod(360)))
  order = List.filled_by(bearings.size, i => i).sorted_by(i => unrolled[i])

  // Pushing them all one way would work too, but the average keeps each near its own spoke.
  var forward = copy unrolled, backward = copy unrolled
  for i in 1..order.size {
    forward[order[i]] = max(forward[order[i]], forward[order[i - 1]] + gap)
  }

  for i in reverse 1..order.size {
    backward[order[i - 1]] = min(backward[order[i - 1]], backward[order[i]] - gap)
  }

  List.filled_by(bearings.size, i => ((forward[i] + backward[i]) / 2.0).floor_mod(360.0))
}

// The circle is cut open here, where labels are least likely to meet across the cut.
fn start_after_widest_gap(bearings: [Bearing]) -> Int {
  start = bearings.min_by(start => bearings.map(it => (it - start).floor_mod(360)).max() else 0)
  start else 0
}
