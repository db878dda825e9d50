// Lemmas for privacy.stet. Each says that one part of a reply is the same in two states that look
// alike.
part of privacy

import ../access
import ../results

proof fn same_access(a: State, b: State, user: User, id: Text) {
  require round_looks_alike(a, b, user, id)
  claim access.is_shown_to(a, user, id) == access.is_shown_to(b, user, id)
}

proof fn same_round_ids(a: State, b: State, user: User) {
  require look_alike(a, b, user)
  claim if access.round_ids(a, user) returns x and access.round_ids(b, user) returns y { x == y }

  if access.round_ids(a, user) returns x and access.round_ids(b, user) returns y {
    prove every id: Text { x.has(id) == y.has(id) } by { same_access(a, b, user, id) }
    same_members_sorted(x, y, (id, other) => id < other)
  }
}

proof fn same_progress(a: State, b: State, user: User, id: Text) {
  require round_looks_alike(a, b, user, id)
  claim if access.progress(a, user, id) returns x and access.progress(b, user, id) returns y {
    identical(x, y)
  }

  if access.round(a, user, id) returns first
      and access.round(b, user, id) returns second
      and a.counted_keys(id, first) returns x
      and b.counted_keys(id, second) returns y {
    prove every key: (Text, Text, Int) { x.has(key) == y.has(key) }
    same_members_sorted(x, y, (key, other) => key < other)
  }
}

proof fn same_players(a: State, b: State, user: User, id: Text) {
  require round_looks_alike(a, b, user, id)
  claim if rounds.players(a, user, id) returns x and rounds.players(b, user, id) returns y {
    identical(x, y)
  }

  same_progress(a, b, user, id)
}

proof fn same_bearings(a: State, b: State, user: User, id: Text) {
  require round_looks_alike(a, b, user, id)
  claim if access.true_bearings(a, user, id) returns x
      and access.true_bearings(b, user, id) returns y {
    identical(x, y)
  }
}

spec fn has_guessed_alike(a: State, b: State, user: User, id: Text, person_id: Text) -> Bool {
  if access.guesses(a, user, id, person_id) returns x
      and access.guesses(b, user, id, person_id) returns y {
    identical(x, y)
  }
}

proof fn same_guesses(a: State, b: State, user: User, id: Text, person_id: Text) {
  require round_looks_alike(a, b, user, id)
  claim has_guessed_alike(a, b, user, id, person_id)
}

proof fn same_results(a: State, b: State, user: User, id: Text) {
  require round_looks_alike(a, b, user, id)
  claim if results.of(a, user, id) returns x and results.of(b, user, id) returns y {
    identical(x, y)
  }

  same_players(a, b, user, id)
  same_bearings(a, b, user, id)
  prove every person_id: Text { has_guessed_alike(a, b, user, id, person_id) } by {
    same_guesses(a, b, user, id, person_id)
  }
}

spec fn is_listed_alike(a: State, b: State, user: User, id: Text) -> Bool {
  if ListedRound(a, user, id) returns x and ListedRound(b, user, id) returns y { identical(x, y) }
}

proof fn same_listing(a: State, b: State, user: User, id: Text) {
  require round_looks_alike(a, b, user, id)
  claim is_listed_alike(a, b, user, id)

  same_progress(a, b, user, id)
  same_bearings(a, b, user, id)
  same_guesses(a, b, user, id, user.id)
}
