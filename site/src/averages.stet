// Averages of angles, as the results show them.

// The mean of some angles that add up to `total`, to the nearest degree.
pub fn mean(total: Int, count: Int) -> Int {
  require count > 0

  (2 * total + count) / (2 * count)
}

expect mean(41, 4) == 10 and mean(42, 4) == 11
