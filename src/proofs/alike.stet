// Lemmas for privacy.stet. Each says that one part of a reply is the same in two states that look
// alike.
part of privacy

import ../access
import ../results
import ../valid_series

proof fn same_access(a: State, b: State, user: User, id: Text) {
  require round_looks_alike(a, b, user, id)
  claim access.is_shown_to(a, user, id) == access.is_shown_to(b, user, id)
}

proof fn same_round_ids(a: State, b: State, user: User) {
  require look_alike(a, b, user)
  claim if access.round_ids(a, user) returns x and access.round_ids(b, user) returns y { x == y }

  if access.round_ids(a, user) returns x and access.round_ids(b, user) returns y {
    prove every id: Text { x.has(id) == y.has(id) } by { same_access(a, b, user, id) }
    same_members_sorted(x, y, (id, other) => id < other)
  }
}

proof fn same_progress(a: State, b: State, user: User, id: Text) {
  require round_looks_alike(a, b, user, id)
  claim if access.progress(a, user, id) returns x and access.progress(b, user, id) returns y {
    identical(x, y)
  }

  if access.round(a, user, id) returns first
      and access.round(b, user, id) returns second
      and a.counted_keys(id, first) returns x
      and b.counted_keys(id, second) returns y {
    prove every key: (Text, Text, Int) { x.has(key) == y.has(key) }
    same_members_sorted(x, y, (key, other) => key < other)
  }
}

proof fn same_players(a: State, b: State, user: User, id: Text) {
  require round_looks_alike(a, b, user, id)
  claim if rounds.players(a, user, id) returns x and rounds.players(b, user, id) returns y {
    identical(x, y)
  }

  same_progress(a, b, user, id)
}

proof fn same_bearings(a: State, b: State, user: User, id: Text) {
  require round_looks_alike(a, b, user, id)
  claim if access.true_bearings(a, user, id) returns x
      and access.true_bearings(b, user, id) returns y {
    identical(x, y)
  }
}

spec fn has_guessed_alike(a: State, b: State, user: User, id: Text, person_id: Text) -> Bool {
  if access.guesses(a, user, id, person_id) returns x
      and access.guesses(b, user, id, person_id) returns y {
    identical(x, y)
  }
}

proof fn same_guesses(a: State, b: State, user: User, id: Text, person_id: Text) {
  require round_looks_alike(a, b, user, id)
  claim has_guessed_alike(a, b, user, id, person_id)
}

proof fn same_results(a: State, b: State, user: User, id: Text) {
  require round_looks_alike(a, b, user, id)
  claim if results.of(a, user, id) returns x and results.of(b, user, id) returns y {
    identical(x, y)
  }

  same_players(a, b, user, id)
  same_bearings(a, b, user, id)
  prove every person_id: Text { has_guessed_alike(a, b, user, id, person_id) } by {
    same_guesses(a, b, user, id, person_id)
  }
}

spec fn is_listed_alike(a: State, b: State, user: User, id: Text) -> Bool {
  if ListedRound(a, user, id) returns x and ListedRound(b, user, id) returns y { identical(x, y) }
}

proof fn same_listing(a: State, b: State, user: User, id: Text) {
  require round_looks_alike(a, b, user, id)
  claim is_listed_alike(a, b, user, id)

  same_progress(a, b, user, id)
  same_bearings(a, b, user, id)
  same_guesses(a, b, user, id, user.id)
}

// ## Series

proof fn same_host(db: State, id: Text) {
  require db.has_valid_series()
  claim if db.rounds.row(id) is some(round) {
    every other_id: Text {
      if db.is_group_of(other_id, round.series_id(id)) {
        db.rounds.row(other_id)?.host_id == round.host_id
      }
    }
  }
}

// A host sees every group of their own series.
proof fn same_current_group(a: State, b: State, user: User, id: Text) {
  require look_alike(a, b, user), is_sound(a), is_sound(b)
  claim if a.rounds.row(id) is some(round)
      and round.host_id == user.id
      and series.current_group_id(a, round.series_id(id)) returns x
      and series.current_group_id(b, round.series_id(id)) returns y {
    x == y
      and if x is some(current_id) {
        identical(a.rounds.row(current_id), b.rounds.row(current_id))
      }
  }

  same_host(a, id)
  if a.rounds.row(id) is some(round)
      and round.host_id == user.id
      and series.current_group_id(a, round.series_id(id)) returns x
      and series.current_group_id(b, round.series_id(id)) returns y {
    if y is some(second) { prove round_looks_alike(a, b, user, second) }
    if x is some(first) and y is some(second) {
      valid_series.groups_agree(a, first, second, round.series_id(id))
    }
  }
}

// `a` has become `a_now`, and `b` has become `b_now`, each with the same new draft in a series
// that's the user's.
spec fn are_run_again_alike(
  a: State,
  b: State,
  a_now: State,
  b_now: State,
  user: User,
  id: Text,
) -> Bool {
  made = a_now.rounds.row(id) else return false
  series_id = made.series_id(id)
  series.has_only_added(a, a_now, id)
    and series.has_only_added(b, b_now, id)
    and identical(b_now.rounds.row(id), some(made))
    and (made.host_id, made.stage) == (user.id, :draft)
    and a_now.closed_counts.row(series_id) == b_now.closed_counts.row(series_id)
    and every other_id: Text {
      if a.is_group_of(other_id, series_id) { a.rounds.row(other_id)?.host_id == user.id }
    }
}

proof fn next_group_is_alike(a: State, b: State, a_now: State, b_now: State, user: User, id: Text) {
  require look_alike(a, b, user), are_run_again_alike(a, b, a_now, b_now, user, id)
  claim look_alike(a_now, b_now, user)

  prove every other_id: Text { round_looks_alike(a_now, b_now, user, other_id) } by {
    prove round_looks_alike(a, b, user, other_id)
  }
}

proof fn same_overall(a: State, b: State, user: User, id: Text) {
  require look_alike(a, b, user), is_sound(a), is_sound(b)
  claim if not is_only_ranked(a, user, id)
      and access.overall_share(a, user, id) returns x
      and access.overall_share(b, user, id) returns y {
    x == y and x != :own_places
  }

  claim if not is_only_ranked(a, user, id)
      and overall.get(user, a, id) returns x
      and overall.get(user, b, id) returns y {
    identical(x, y)
  }

  prove round_looks_alike(a, b, user, id)

  if a.rounds.row(id) is some(round) and round.stage == :closed {
    series_id = round.series_id(id)
    if round.host_id == user.id or user.role >= Role.admin.rank() {
      // They may read every closed group, so each looks alike.
      same_host(a, id)
      same_host(b, id)
      prove every group_id: Text { overall.counts_alike(a, b, series_id, group_id) } by {
        prove round_looks_alike(a, b, user, group_id)
      }

      overall.same_pool(a, b, user, id, series_id)
    } else {
      prove is_only_ranked(a, user, id) == is_only_ranked(b, user, id)
    }
  }
}

// ## Closing
// `a` has become `a_now`, and `b` has become `b_now`.

spec fn are_closed_alike(a: State, b: State, a_now: State, b_now: State, id: Text) -> Bool {
  hosting.has_closed(a, a_now, id)
    and hosting.has_closed(b, b_now, id)
    and a_now.rounds.row(id)?.since == b_now.rounds.row(id)?.since
}

proof fn closed_round_is_alike(
  a: State,
  b: State,
  a_now: State,
  b_now: State,
  user: User,
  id: Text,
) {
  require round_looks_alike(a, b, user, id)
  claim if are_closed_alike(a, b, a_now, b_now, id) and not has_other_secrets(a, b, user, id) {
    round_looks_alike(a_now, b_now, user, id)
  }

  if are_closed_alike(a, b, a_now, b_now, id) and not has_other_secrets(a, b, user, id) {
    prove every person_id: Text {
      a.is_contestant(id, person_id) == b.is_contestant(id, person_id)
    }

    prove has_same_kept_names(a_now, b_now, id)
    prove is_shut_out(a_now, user, id) == is_shut_out(b_now, user, id)
    prove rows_look_alike(a_now.rounds.row(id), b_now.rounds.row(id), user.id)
  }
}

proof fn other_round_is_alike(
  a: State,
  b: State,
  a_now: State,
  b_now: State,
  user: User,
  id: Text,
  other_id: Text,
) {
  require round_looks_alike(a, b, user, id), round_looks_alike(a, b, user, other_id)
  claim if are_closed_alike(a, b, a_now, b_now, id) and other_id != id {
    round_looks_alike(a_now, b_now, user, other_id)
  }

  if are_closed_alike(a, b, a_now, b_now, id) and other_id != id {
    prove a.is_contestant(id, user.id) == b.is_contestant(id, user.id)
    prove series_looks_alike(a_now, b_now, user, other_id)
    prove is_shut_out(a_now, user, other_id) == is_shut_out(a, user, other_id)
    prove is_shut_out(b_now, user, other_id) == is_shut_out(b, user, other_id)
  }
}
