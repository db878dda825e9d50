// Angles on a compass, in whole degrees.

// Clockwise from north.
pub type Bearing = Int where 0 <= it <= 359, "Enter a whole number from 0 to 359. North is 0."
