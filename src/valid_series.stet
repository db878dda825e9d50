// What's true of every series. Each spec function is a part of `State.has_valid_series`, and the
// function after it is how `State.invariants` tests that part for one round.
import ./state { State }

// Whether that round, if there is one, fits its series.
pub spec fn fits(db: State, id: Str) -> Bool {
  is_numbered(db, id)
    and (every other_id: Text { go_together(db, id, other_id) })
    and every key: (Text, Text, Int) { key.0 != id or is_remembered(db, key) }
}

// ## Numbers
// A draft or open group has the next number, so a series has at most one.

pub spec fn is_numbered(db: State, id: Str) -> Bool {
  round = db.rounds.row(id) else return true
  count = db.closed_counts.row(round.series_id(id)) else return round.rerun is none
  if round.stage == :closed { return round.group() <= count }
  round.rerun is not none and round.group() == count + 1
}

pub fn has_right_number(db: State, id: Str) -> Bool {
  claim result == is_numbered(db, id)

  round = db.rounds.get(id) else return true
  count = db.closed_counts.get(round.series_id(id)) else return round.rerun is none
  if round.stage is :closed { return round.group() <= count }
  round.rerun is not none and count.checked_add(1) == round.group()
}

// ## Hosts and bearings

pub spec fn go_together(db: State, id: Str, other_id: Str) -> Bool {
  (some(round), some(other)) = (db.rounds.row(id), db.rounds.row(other_id)) else return true
  if id != other_id and round.series_id(id) == other.series_id(other_id) {
    round.host_id == other.host_id
      and round.landmarks == other.landmarks
      and round.group() != other.group()
  }
}

pub fn matches_other_groups(db: State, id: Str) -> Bool {
  claim result == every other_id: Text { go_together(db, id, other_id) }

  round = db.rounds.get(id) else return true
  for other_id in db.group_ids(round.series_id(id)) {
    other = db.rounds.get(other_id) else never
    is_match = round.host_id == other.host_id
      and round.landmarks == other.landmarks
      and round.group() != other.group()
    if other_id != id and not is_match { return false }
  }

  true
}

// ## Contestants
// Once a series has been run again, it remembers each closed group's contestants, and none of those
// has an answer in its open group.

pub spec fn is_remembered(db: State, key: (Text, Text, Int)) -> Bool {
  round = db.rounds.row(key.0) else return true
  series_id = round.series_id(key.0)
  if db.guesses.row(key) is none or db.closed_counts.row(series_id) is none { return true }
  played_in = db.past_contestants.row((series_id, key.1))
  if round.stage != :closed { return played_in is none }
  round.struck_out.has(key.1) or played_in == key.0
}

pub fn has_right_players(db: State, id: Str) -> Bool {
  claim result == every key: (Text, Text, Int) { key.0 != id or is_remembered(db, key) }

  round = db.rounds.get(id) else return true
  series_id = round.series_id(id)
  if not db.closed_counts.has(series_id) { return true }
  for key in db.guesses.keys_in(:under(id)) {
    played_in = db.past_contestants.get((series_id, key.1))
    is_right = match round.stage {
      :closed => round.struck_out.has(key.1) or played_in == key.0
      :draft | :open => played_in is none
    }

    if not is_right { return false }
  }

  true
}

pub fn every_round_fits(db: State) -> Bool {
  claim result == every id: Text { fits(db, id) }

  for id in db.rounds.keys_in(:all) {
    if not (has_right_number(db, id)
        and matches_other_groups(db, id)
        and has_right_players(db, id)) {
      return false
    }
  }

  true
}

// ## What follows

// Each mutation that touches a round or an answer claims this.
pub spec fn is_kept(was: State, now: State) -> Bool {
  if was.is_valid() and was.has_valid_series() { now.has_valid_series() }
}

// Nobody is a contestant in two groups of a series.
pub proof fn nobody_plays_twice(
  db: State,
  id: Text,
  other_id: Text,
  series_id: Text,
  person_id: Text,
) {
  require db.has_valid_series(), id != other_id
  require db.is_closed_group_of(id, series_id), db.is_group_of(other_id, series_id)
  claim not (db.is_contestant(id, person_id) and db.is_contestant(other_id, person_id))
}

// Every group of a series has the same host and bearings, and at most one isn't closed.
pub proof fn groups_agree(db: State, id: Text, other_id: Text, series_id: Text) {
  require db.has_valid_series(), db.is_group_of(id, series_id), db.is_group_of(other_id, series_id)
  claim db.saved_bearings(id) == db.saved_bearings(other_id)
  claim db.rounds.row(id)?.host_id == db.rounds.row(other_id)?.host_id
  claim id == other_id
    or db.is_closed_group_of(id, series_id)
    or db.is_closed_group_of(other_id, series_id)

  // Two that weren't closed would both have the next number, and no two share one.
  prove is_numbered(db, id) and is_numbered(db, other_id) and go_together(db, id, other_id)
}
