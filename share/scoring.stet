// Scoring one person's answers. The server ranks people with this, and the page uses it to let them
// try other turns.
import ./angles { Bearing, Turn, error_between, turned }
import ./round_size { most_landmarks }

// Where someone pointed for a landmark, and where it really is.
pub data Pointing { guess: Bearing, truth: Bearing }

// `error` is the total as they pointed, and `turned_error` is what's left after `turn`.
pub data Score { error: Int, turn: Turn, turned_error: Int } where 0 <= turned_error <= error

// These two say what the brief means by error. They share nothing with the code that they judge.
spec fn short_way(a: Int, b: Int) -> Int { min((a - b).floor_mod(360), (b - a).floor_mod(360)) }

spec fn error_after(pointings: [Pointing], turn: Int) -> Int {
  pointings.sum(it => short_way(it.guess + turn, it.truth))
}

// The total error once every guess has been turned by the same angle.
pub fn total_error(pointings: [Pointing], turn: Turn) -> Int {
  claim result == error_after(pointings, turn)

  pointings.sum(it => Int(error_between(turned(it.guess, turn), it.truth)))
}

// Scores one person's answers against a round's true bearings. Skipping a hard landmark would lower
// a total, so there's nothing to score unless each one has a guess.
pub fn score_answers(guesses: [Bearing?], truths: [Bearing]) -> Score? {
  require guesses.size == truths.size <= most_landmarks
  claim is_score_for(result, guesses, truths)

  score(try paired(guesses, truths))
}

// All that the rules say about a score, which leaves only one that fits.
pub spec fn is_score_for(score: Score?, guesses: [Bearing?], truths: [Bearing]) -> Bool {
  given = score else return any guess in guesses { guess is none }
  pointings =
    range_list(0, truths.size).map(i => Pointing { guess: guesses[i] else 0, truth: truths[i] })
  (every guess in guesses { guess is not none })
    and given.error == error_after(pointings, 0)
    and given.turned_error == error_after(pointings, given.turn)
    and every turn: Turn { fits_as_well(pointings, given.turn, turn) }
}

// Puts each guess with its landmark's true bearing.
pub fn paired(guesses: [Bearing?], truths: [Bearing]) -> List<Pointing>? {
  require guesses.size == truths.size
  claim (result is none) == (any guess in guesses { guess is none })
  claim if result is some(all) {
    all.size == truths.size
      and every i, it in all { guesses[i] == it.guess and truths[i] == it.truth }
  }

  var pointings = List<Pointing>()
  for position, guess in guesses {
    pointings.push(Pointing { guess: try guess, truth: truths[position] })
  }

  pointings
}

pub fn score(pointings: [Pointing]) -> Score {
  require pointings.size <= most_landmarks
  claim result.error == pointings.sum(it => short_way(it.guess, it.truth))
  claim result.turned_error == error_after(pointings, result.turn)
  claim every turn: Turn { result.turned_error <= error_after(pointings, turn) }
  claim every turn: Turn { fits_as_well(pointings, result.turn, turn) }

  // Building a Score panics if the error after turning exceeds the original, so it never does.
  claim never panics

  turn = best_turn(pointings)
  Score { error: total_error(pointings, 0), turn, turned_error: total_error(pointings, turn) }
}

// With an even number of landmarks, a whole range of turns often fits equally well. This takes the
// smallest, so that nobody is said to be more turned around than their answers show.
fn best_turn(pointings: [Pointing]) -> Turn {
  claim every turn: Turn { fits_as_well(pointings, result, turn) }

  var best: Turn = 0, least_error = total_error(pointings, 0)
  for turn in -179..=180 {
    invariant least_error == error_after(pointings, best)

    // No turn that has been tried so far beats `best`.
    invariant every tried in -179..turn { fits_as_well(pointings, best, tried) }

    error = total_error(pointings, turn)
    if error < least_error or (error == least_error and is_gentler(turn, best)) {
      (best, least_error) = (turn, error)
    }
  }

  best
}

// Of two turns of the same size, the clockwise one counts as gentler.
fn is_gentler(turn: Turn, other: Turn) -> Bool { (turn.abs(), -turn) < (other.abs(), -other) }

spec fn fits_as_well(pointings: [Pointing], turn: Int, other: Int) -> Bool {
  (error, other_error) = (error_after(pointings, turn), error_after(pointings, other))
  if error != other_error { return error < other_error }
  if turn.abs() != other.abs() { turn.abs() < other.abs() } else { turn >= other }
}

pub type Verdict = well_oriented | turned_around | layout_mixed_up | turned_and_mixed_up

// People who know a place well still point about this many degrees off.
pub const ordinary_miss = 20

// Scattered answers can have a large best turn that hardly helps. So the size of the turn counts
// only for someone whose layout is right.
pub fn Score.verdict(self, landmark_count: Size) -> Verdict {
  // Nobody is well oriented whose best turn and average miss are both over 20°.
  claim if result == :well_oriented { -20 <= @turn <= 20 or @error <= 20 * landmark_count }

  // Otherwise it goes by how much error turning leaves, and how much it removes.
  spec leaves_much = @turned_error > 20 * landmark_count
  spec removes_much = @error - @turned_error > 20 * landmark_count
  claim match result {
    :well_oriented => not leaves_much and not removes_much
    :turned_around =>
      not leaves_much and (removes_much or (@turn.abs() > 20 and @error > 20 * landmark_count))
    :layout_mixed_up => leaves_much and not removes_much
    :turned_and_mixed_up => leaves_much and removes_much
  }

  allowance = ordinary_miss * landmark_count
  verdict_for(
    is_mixed_up: @turned_error > allowance,
    turning_helps: @error - @turned_error > allowance,
    faces_away: @turn.abs() > ordinary_miss and @error > allowance,
  )
}

table verdict_for(is_mixed_up: Bool, turning_helps: Bool, faces_away: Bool) -> Verdict {
  false | false | false => :well_oriented
  false | _     | _     => :turned_around
  true  | false | _     => :layout_mixed_up
  true  | true  | _     => :turned_and_mixed_up
}
