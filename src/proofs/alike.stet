// Lemmas for privacy.stet. Each says that one part of a reply is the same in two states that look
// alike.
part of privacy

import ../access
import ../results

proof fn same_access(a: State, b: State, user: User, id: Text) {
  require round_looks_alike(a, b, user, id)
  claim access.is_shown_to(a, user, id) == access.is_shown_to(b, user, id)
}

proof fn same_round_ids(a: State, b: State, user: User) {
  require look_alike(a, b, user)
  claim if access.round_ids(a, user) returns x and access.round_ids(b, user) returns y { x == y }

  if access.round_ids(a, user) returns x and access.round_ids(b, user) returns y {
    prove every id: Text { x.has(id) == y.has(id) } by { same_access(a, b, user, id) }
    same_members_sorted(x, y, (id, other) => id < other)
  }
}

proof fn same_progress(a: State, b: State, user: User, id: Text) {
  require round_looks_alike(a, b, user, id)
  claim if access.progress(a, user, id) returns x and access.progress(b, user, id) returns y {
    identical(x, y)
  }

  if access.round(a, user, id) returns first
      and access.round(b, user, id) returns second
      and a.counted_keys(id, first) returns x
      and b.counted_keys(id, second) returns y {
    prove every key: (Text, Text, Int) { x.has(key) == y.has(key) }
    same_members_sorted(x, y, (key, other) => key < other)
  }
}

proof fn same_players(a: State, b: State, user: User, id: Text) {
  require round_looks_alike(a, b, user, id)
  claim if rounds.players(a, user, id) returns x and rounds.players(b, user, id) returns y {
    identical(x, y)
  }

  same_progress(a, b, user, id)
}

proof fn same_bearings(a: State, b: State, user: User, id: Text) {
  require round_looks_alike(a, b, user, id)
  claim if access.true_bearings(a, user, id) returns x
      and access.true_bearings(b, user, id) returns y {
    identical(x, y)
  }
}

spec fn has_guessed_alike(a: State, b: State, user: User, id: Text, person_id: Text) -> Bool {
  if access.guesses(a, user, id, person_id) returns x
      and access.guesses(b, user, id, person_id) returns y {
    identical(x, y)
  }
}

proof fn same_guesses(a: State, b: State, user: User, id: Text, person_id: Text) {
  require round_looks_alike(a, b, user, id)
  claim has_guessed_alike(a, b, user, id, person_id)
}

proof fn same_results(a: State, b: State, user: User, id: Text) {
  require round_looks_alike(a, b, user, id)
  claim if results.of(a, user, id) returns x and results.of(b, user, id) returns y {
    identical(x, y)
  }

  same_players(a, b, user, id)
  same_bearings(a, b, user, id)
  prove every person_id: Text { has_guessed_alike(a, b, user, id, person_id) } by {
    same_guesses(a, b, user, id, person_id)
  }
}

spec fn is_listed_alike(a: State, b: State, user: User, id: Text) -> Bool {
  if ListedRound(a, user, id) returns x and ListedRound(b, user, id) returns y { identical(x, y) }
}

proof fn same_listing(a: State, b: State, user: User, id: Text) {
  require round_looks_alike(a, b, user, id)
  claim is_listed_alike(a, b, user, id)

  same_progress(a, b, user, id)
  same_bearings(a, b, user, id)
  same_guesses(a, b, user, id, user.id)
}

// ## Closing
// `a` has become `a_now`, and `b` has become `b_now`.

spec fn are_closed_alike(a: State, b: State, a_now: State, b_now: State, id: Text) -> Bool {
  a.rounds.row(id)?.stage == :open
    and hosting.has_closed(a, a_now, id)
    and hosting.has_closed(b, b_now, id)
    and a_now.rounds.row(id)?.since == b_now.rounds.row(id)?.since
}

proof fn closed_round_is_alike(
  a: State,
  b: State,
  a_now: State,
  b_now: State,
  user: User,
  id: Text,
) {
  require round_looks_alike(a, b, user, id)
  claim if are_closed_alike(a, b, a_now, b_now, id) and not has_other_secrets(a, b, user, id) {
    round_looks_alike(a_now, b_now, user, id)
  }

  if are_closed_alike(a, b, a_now, b_now, id) and not has_other_secrets(a, b, user, id) {
    prove every person_id: Text {
      a.is_contestant(id, person_id) == b.is_contestant(id, person_id)
    }

    prove has_same_kept_names(a_now, b_now, id)
    prove is_shut_out(a_now, user, id) == is_shut_out(b_now, user, id)
    prove rows_look_alike(a_now.rounds.row(id), b_now.rounds.row(id), user.id)
  }
}

proof fn other_round_is_alike(
  a: State,
  b: State,
  a_now: State,
  b_now: State,
  user: User,
  id: Text,
  other_id: Text,
) {
  require round_looks_alike(a, b, user, id), round_looks_alike(a, b, user, other_id)
  claim if are_closed_alike(a, b, a_now, b_now, id) and other_id != id {
    round_looks_alike(a_now, b_now, user, other_id)
  }

  if are_closed_alike(a, b, a_now, b_now, id) and other_id != id {
    prove a.is_contestant(id, user.id) == b.is_contestant(id, user.id)
    prove series_looks_alike(a_now, b_now, user, other_id)
    prove is_shut_out(a_now, user, other_id) == is_shut_out(a, user, other_id)
    prove is_shut_out(b_now, user, other_id) == is_shut_out(b, user, other_id)
  }
}
