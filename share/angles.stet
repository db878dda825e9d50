// Angles on a compass, in whole degrees.

// Clockwise from north.
pub type Bearing = Int where 0 <= it <= 359, "Enter a whole number from 0 to 359. North is 0."

// Clockwise if it's positive. Any other whole angle ends up where one of these does.
pub type Turn = Int where -179 <= it <= 180

pub type Degrees = Int where 0 <= it <= 180

pub fn turned(bearing: Bearing, turn: Turn) -> Bearing {
  claim result == (bearing + turn).floor_mod(360)

  (bearing + turn + 360) % 360
}

// The shortest turn that leads from one bearing to another.
pub fn turn_between(from: Bearing, to: Bearing) -> Turn {
  claim turned(from, result) == to

  clockwise = (to - from + 360) % 360
  if clockwise <= 180 { clockwise } else { clockwise - 360 }
}

// How far a guess is from the truth, the short way around.
pub fn error_between(guess: Bearing, truth: Bearing) -> Degrees {
  claim result == min((guess - truth).abs(), 360 - (guess - truth).abs())

  // Nobody is charged for more than it would take to swing their arm onto the landmark, and no miss
  // is free.
  claim every turn: Turn {
    if turned(guess, turn) == truth { result <= turn.abs() }
  }

  claim (result == 0) == (guess == truth)

  turn_between(guess, truth).abs()
}
