// Who may see and do what. Queries and mutations get their rows from these functions, and don't
// test the user themselves.
import calls
import server/backend { Tx, User }
import server/members { Members }
import server/private_rows
import ../share/angles { Bearing }
import ./proofs/finishing
import ./roles { Role }
import ./state { Round, Stage, State }

// ## Roles
// Claims compare the ranks themselves, so that they don't share a mistake with these.

pub fn is_admin(user: User) -> Bool { user.role >= Role.admin.rank() }

// An admin may too.
pub fn may_host(user: User) -> Bool { is_hosting_rank(user.role) }

fn is_hosting_rank(rank: Int) -> Bool { rank >= Role.host.rank() }

pub fn permit_hosting(tx: Tx) {
  if not is_hosting_rank(tx.role) { fail calls.forbidden("Only a host can make a round.") }
}

// ## Rounds

pub fn is_host_of(user: User, round: Round) -> Bool { round.host_id == user.id }

pub fn is_struck_out(user: User, round: Round) -> Bool { round.struck_out.has(user.id) }

// Who may see a round, for claims to compare with.
pub spec fn is_shown_to(db: State, user: User, id: Str) -> Bool {
  saved = db.rounds.row(id) else return false
  saved.host_id == user.id or match saved.stage {
    :draft => false
    :open => true
    :closed => user.role >= Role.admin.rank() or db.is_contestant(id, user.id)
  }
}

fn may_see(db: State, user: User, id: Str, round: Round) -> Bool {
  claim if identical(db.rounds.row(id), some(round)) { result == is_shown_to(db, user, id) }

  is_host_of(user, round) or match round.stage {
    :draft => false
    :open => true
    :closed => is_admin(user) or (has_answers(db, id, user.id) and not is_struck_out(user, round))
  }
}

pub fn has_answers(db: State, id: Str, person_id: Str) -> Bool {
  claim result == db.has_answers(id, person_id)

  db.guesses.count_under((id, person_id)) > 0
}

// The id of every round that the user may see.
pub fn round_ids(db: State, user: User) -> List<Text> {
  claim every id: Text { result.has(id) == is_shown_to(db, user, id) }
  claim result.strictly_sorted((a, b) => a < b)

  db.rounds.keys_in(:all).filter(id => db.rounds.get(id) is some(it) and may_see(db, user, id, it))
}

// Someone else's draft gets the same answer as a round that doesn't exist.
pub fn round(db: State, user: User, id: Str) -> Round {
  claim succeeds == is_shown_to(db, user, id)
  claim if succeeds { identical(db.rounds.row(id), some(result)) }

  if db.rounds.get(id) is some(found) {
    if may_see(db, user, id, found) { return found }
    if found.stage is :closed {
      fail calls.forbidden("This round is closed, and its results are for those who played.")
    }
  }

  fail calls.not_found("There's no such round. It may have been deleted.")
}

const not_its_host = "Only this round's host can do that."

pub fn own_round(db: State, user: User, id: Str) -> Round {
  claim succeeds == (db.rounds.row(id)?.host_id == user.id)

  found = round(db, user, id)
  if not is_host_of(user, found) { fail calls.forbidden(not_its_host) }
  found
}

// Someone who has lost the role of host can still run an open round, but can't edit or open a
// draft.
pub fn may_edit(user: User, round: Round) -> Bool {
  claim result
    == (round.host_id == user.id
      and (round.stage == :open or (round.stage == :draft and user.role >= Role.host.rank())))

  is_host_of(user, round) and match round.stage {
    :draft => may_host(user)
    :open => true
    :closed => false
  }
}

// For editing or opening a round.
pub fn round_to_change(db: State, user: User, id: Str) -> Round {
  found = own_round(db, user, id)
  if found.stage is :draft and not may_edit(user, found) {
    fail calls.forbidden("You're no longer a host, so you can't edit or open a draft.")
  }

  found
}

pub fn may_run_again(user: User, round: Round) -> Bool {
  is_host_of(user, round) and round.stage is :closed and may_host(user)
}

pub fn round_to_run_again(db: State, user: User, id: Str) -> Round {
  found = own_round(db, user, id)
  if found.stage is not :closed { fail calls.invalid("Only a closed round can be run again.") }
  if not may_run_again(user, found) {
    fail calls.forbidden("You're no longer a host, so you can't run a round again.")
  }

  found
}

// For a round that the user may see. A copy has the true bearings, so another host's has to be
// closed.
pub fn may_copy(user: User, round: Round) -> Bool {
  may_host(user) and (is_host_of(user, round) or round.stage is :closed)
}

pub fn round_to_copy(db: State, user: User, id: Str) -> Round {
  found = round(db, user, id)
  if may_copy(user, found) { return found }
  if not may_host(user) { fail calls.forbidden("Only a host can copy a round.") }
  fail calls.forbidden(
    "This round's true bearings are hidden, so it can't be copied until it's closed."
  )
}

// The stage of the series' round whose contestants may be in the room, if the user may know of one.
// That's an open round, or their own later group's draft.
pub fn stage_in_play(db: State, user: User, series_id: Str) -> Stage? {
  spec has_open = any id: Text {
    db.is_group_of(id, series_id) and db.rounds.row(id)?.stage == :open
  }

  spec has_own_draft = any id: Text {
    db.rounds.row(id) is some(saved)
      and saved.rerun?.series_id == series_id
      and (saved.stage, saved.host_id) == (:draft, user.id)
  }

  claim result == if has_open { some(:open) } else if has_own_draft { some(:draft) } else { none }

  ids = db.group_ids(series_id)
  if ids.any(id => db.rounds.get(id)?.stage == :open) { return :open }
  has_next_group = ids.any(id => {
    db.rounds.get(id) is some(it)
      and it.stage is :draft
      and it.rerun is not none
      and is_host_of(user, it)
  })

  if has_next_group { :draft } else { none }
}

// Why someone can't answer in a later group. Either way, they could have seen its true bearings.
pub type KeptOut = played_before | admin

pub spec fn is_kept_out(db: State, user: User, id: Str) -> Bool {
  db.has_played_before(id, user.id)
    or (db.rounds.row(id)?.rerun is not none and user.role >= Role.admin.rank())
}

// This is none for the round's host, and once it's closed.
pub fn kept_out(db: State, user: User, round: Round) -> KeptOut? {
  rerun = try round.rerun
  if round.stage is not :open or is_host_of(user, round) { return none }
  if db.past_contestants.has((rerun.series_id, user.id)) { return :played_before }
  if is_admin(user) { :admin } else { none }
}

pub fn round_to_answer(db: State, user: User, id: Str) -> Round {
  // The rules would all hold if every answer were refused, so this says exactly when one is let in.
  claim succeeds
    == (db.rounds.row(id) is some(saved)
      and saved.stage == :open
      and saved.host_id != user.id
      and not saved.struck_out.has(user.id)
      and not is_kept_out(db, user, id))

  found = round(db, user, id)
  if is_host_of(user, found) {
    fail calls.forbidden("You know the true bearings, so you can't compete in your own round.")
  }

  if found.stage is not :open {
    fail calls.forbidden("The host has closed this round, so answers can't be changed any more.")
  }

  if is_struck_out(user, found) {
    fail calls.forbidden(
      "The host has struck you out of this round, so your answers can't be changed."
    )
  }

  match kept_out(db, user, found) {
    some(:played_before) =>
      fail calls.forbidden("You played in an earlier group, so you can't answer in this one.")
    some(:admin) => fail calls.forbidden(
      "Admins can read earlier groups' results, so they can't answer in this one."
    )
    none => found
  }
}

// An admin may while its host is disabled, so that its contestants get their results.
fn may_close(accounts: Members, user: User, round: Round) -> Bool {
  is_host_of(user, round) or (is_admin(user) and accounts.get(round.host_id)?.disabled == true)
}

pub fn round_to_close(db: State, accounts: Members, user: User, id: Str) -> Round {
  found = round(db, user, id)
  if not may_close(accounts, user, found) { fail calls.forbidden(not_its_host) }
  if found.stage is :draft { fail calls.invalid("This round hasn't been opened yet.") }
  if found.stage is :closed { fail calls.invalid("This round has already been closed.") }
  found
}

pub fn may_delete(user: User, round: Round) -> Bool { is_host_of(user, round) or is_admin(user) }

pub fn round_to_delete(db: State, user: User, id: Str) -> Round {
  found = round(db, user, id)
  if not may_delete(user, found) {
    fail calls.forbidden("Only this round's host or an admin can delete it.")
  }

  found
}

// The ids of those who are struck out. Only the host is told, and only until the close.
pub fn struck_out(user: User, round: Round) -> List<Text> {
  claim every person_id: Text {
    result.has(person_id)
      == (round.host_id == user.id and round.stage == :open and round.struck_out.has(person_id))
  }

  if is_host_of(user, round) and round.stage is :open { round.struck_out.keys() } else { [] }
}

// How many landmarks each contestant has answered, by their id. That's no secret from anyone who
// may see the round.
pub fn progress(db: State, user: User, id: Str) -> Map<Text, Int> {
  claim if succeeds {
    every person_id: Text { result.has(person_id) == db.is_contestant(id, person_id) }
  }

  claim if succeeds and db.is_valid() {
    every person_id, count in result {
      (db.rounds.row(id)?.landmarks.size == count) == db.has_finished(id, person_id)
    }
  }

  // So it depends on which answers count, and not on what they say.
  claim if succeeds {
    db.rounds.row(id) is some(saved)
      and db.counted_keys(id, saved) returns _
      and identical(result, count_by_person(db.counted_keys(id, saved)))
  }

  found = round(db, user, id)
  keys = db.counted_keys(id, found)
  prove every key in keys { db.has_answers(id, key.1) }
  prove every person_id: Text {
    if db.is_valid() and not found.struck_out.has(person_id) {
      (keys.count(it => it.1 == person_id) == found.landmarks.size)
        == db.has_finished(id, person_id)
    }
  } by {
    if db.is_valid() and not found.struck_out.has(person_id) {
      finishing.count_tells(db, id, keys, person_id, found.landmarks.size)
    }
  }

  count_by_person(keys)
}

fn count_by_person(keys: [(Text, Text, Int)]) -> Map<Text, Int> {
  claim every person_id: Text { result.has(person_id) == keys.any(it => it.1 == person_id) }
  claim every person_id, count in result { count == keys.count(it => it.1 == person_id) }

  var answered = Map<Text, Int>()
  for (_, person_id, _) in keys { answered.get_or_insert(person_id, 0) += 1 }
  answered
}

// How much of a series' overall results someone may see, by way of one of its groups.
pub type OverallShare = nothing | own_places | everyone

pub fn overall_share(db: State, user: User, id: Str) -> OverallShare {
  claim succeeds == is_shown_to(db, user, id)
  claim if succeeds {
    (result == :everyone)
      == (db.has_overall_results(id)
        and (db.rounds.row(id)?.host_id == user.id or user.role >= Role.admin.rank()))
  }

  claim if succeeds and db.is_valid() and result != :everyone {
    (result == :own_places)
      == (db.has_overall_results(id)
        and db.is_contestant(id, user.id)
        and db.has_finished(id, user.id))
  }

  found = round(db, user, id)
  if found.stage is not :closed { return :nothing }
  if not db.closed_group_ids(found.series_id(id)).any(other_id => other_id != id) {
    return :nothing
  }

  if is_host_of(user, found) or is_admin(user) { return :everyone }
  if progress(db, user, id).get(user.id) == found.landmarks.size { :own_places } else { :nothing }
}

// ## Secrets
// main.stet claims that no other code can look inside a private row, apart from `overall.get`.

// In the order of the round's landmarks.
pub fn true_bearings(db: State, user: User, id: Str) -> List<Bearing> {
  claim succeeds
    == (is_shown_to(db, user, id)
      and db.rounds.row(id) is some(saved)
      and (saved.stage == :closed or saved.host_id == user.id))
  claim if succeeds { result == db.saved_bearings(id) }

  found = round(db, user, id)
  if found.stage is not :closed and not is_host_of(user, found) {
    fail calls.forbidden("The true bearings are hidden until the round is closed.")
  }

  found.landmarks.map(landmark => {
    reader = private_rows.read_as(landmark.bearing.owner)
    landmark.bearing.read(reader) else panic("its owner can read it")
  })
}

// One person's answers, in the order of the round's landmarks.
pub fn guesses(db: State, user: User, id: Str, person_id: Str) -> List<Bearing?> {
  claim succeeds
    == (is_shown_to(db, user, id)
      and (person_id == user.id
        or (db.rounds.row(id)?.stage == :closed and not db.is_struck_out(id, person_id))))

  claim if succeeds { result == db.saved_answers(id, person_id) }

  found = round(db, user, id)
  if found.stage is not :closed and person_id != user.id {
    fail calls.forbidden("Other people's answers are hidden until the round is closed.")
  }

  if found.struck_out.has(person_id) and person_id != user.id {
    fail calls.forbidden("Those answers aren't in the results.")
  }

  List.filled_by(found.landmarks.size, position => {
    saved = try db.guesses.get((id, person_id, position))
    saved.read(private_rows.read_as(person_id))
  })
}
