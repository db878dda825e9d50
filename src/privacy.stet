// Proves that no reply about rounds, plans, answers or series depends on a secret. Nothing calls
// this code. Each proof sends one request to two states that differ in any number of secrets, and
// compares the whole replies, including refusals. Add one for each new export.
part proofs/alike

import calls { Edit, Seen }
import server/backend { Tx, User }
import server/members { Members }
import server/private_rows { Private }
import ../share/angles { Bearing }
import ./answers
import ./hosting
import ./overall
import ./plans { Plan }
import ./roles { Role }
import ./rounds { Heading, ListedRound, RoundView }
import ./series
import ./state { Round, State }

// ## What's secret
// These are written from NOTES.md, and don't call access.stet, or they would share its mistakes.

// Whether two states differ only in what that user may not know.
spec fn look_alike(a: State, b: State, user: User) -> Bool {
  identical(a.names, b.names)
    and (every id: Text { round_looks_alike(a, b, user, id) })
    and every id: Text { has_same_closed_count(a, b, user, id) }
}

// A host may know how many of their own series' groups have ever closed.
spec fn has_same_closed_count(a: State, b: State, user: User, id: Text) -> Bool {
  round = a.rounds.row(id) else return true
  series_id = round.series_id(id)
  round.host_id != user.id
    or (a.closed_counts.row(series_id) else 1) == (b.closed_counts.row(series_id) else 1)
}

// state.stet proves that every saved state is like this.
spec fn is_sound(db: State) -> Bool { db.is_valid() and db.has_valid_series() }

// The same for one round.
spec fn round_looks_alike(a: State, b: State, user: User, id: Text) -> Bool {
  if is_shut_out(a, user, id) or is_shut_out(b, user, id) {
    return is_shut_out(a, user, id) and is_shut_out(b, user, id)
  }

  is_closed = a.rounds.row(id)?.stage == :closed
  rows_look_alike(a.rounds.row(id), b.rounds.row(id), user.id)
    and (is_closed or identical(a.names, b.names))
    and has_same_kept_names(a, b, id)
    and series_looks_alike(a, b, user, id)
    and every key: (Text, Text, Int) {
      (first, second) = (known_answer(a, user.id, key), known_answer(b, user.id, key))
      is_secret = key.1 != user.id and not is_closed
      if key.0 == id {
        if is_secret { (first is none) == (second is none) } else { identical(first, second) }
      }
    }
}

// All that anyone may know of what a series remembers is whether it keeps them out of its open
// group.
spec fn series_looks_alike(a: State, b: State, user: User, id: Text) -> Bool {
  round = a.rounds.row(id) else return true
  round.stage != :open
    or round.host_id == user.id
    or a.has_played_before(id, user.id) == b.has_played_before(id, user.id)
}

spec fn has_same_kept_names(a: State, b: State, id: Text) -> Bool {
  every person_id: Text {
    a.kept_names.row((id, person_id)) == b.kept_names.row((id, person_id))
  }
}

// Whether that round is closed, and the user may know no more of it than that.
spec fn is_shut_out(db: State, user: User, id: Text) -> Bool {
  round = db.rounds.row(id) else return false
  round.stage == :closed
    and round.host_id != user.id
    and user.role < Role.admin.rank()
    and (round.struck_out.has(user.id) or not db.has_answers(id, user.id))
}

// Someone who is struck out seems not to have played, except to themselves and, until the close, to
// the host.
spec fn known_answer(db: State, user_id: Str, key: (Text, Text, Int)) -> Private<Bearing>? {
  is_hidden = db.rounds.row(key.0) is some(round)
    and round.struck_out.has(key.1)
    and key.1 != user_id
    and (round.host_id != user_id or round.stage == :closed)
  if is_hidden { none } else { db.guesses.row(key) }
}

// What's left out here may differ: all of someone else's draft, their form keys, their true
// bearings until the close, and who else is struck out.
spec fn rows_look_alike(first: Round?, second: Round?, user_id: Str) -> Bool {
  if is_unseen(first, user_id) and is_unseen(second, user_id) { return true }
  (some(a), some(b)) = (first, second) else return false
  if a.struck_out.has(user_id) != b.struck_out.has(user_id) { return false }
  if a.host_id == user_id {
    return identical(
      a,
      if a.stage == :closed { Round { ..b, struck_out: a.struck_out } } else { b },
    )
  }

  (a.host_id, a.title, a.instructions) == (b.host_id, b.title, b.instructions)
    and (a.stage, a.since, a.rerun) == (b.stage, b.since, b.rerun)
    and a.landmarks.map(it => it.name) == b.landmarks.map(it => it.name)
    and if a.stage == :closed {
      a.landmarks.map(it => it.saved_bearing()) == b.landmarks.map(it => it.saved_bearing())
    }
}

spec fn is_unseen(saved: Round?, user_id: Str) -> Bool {
  round = saved else return true
  round.stage == :draft and round.host_id != user_id
}

type Outcome<T, E> = replied(T) | refused(E)

fn outcome<T, E>(call: fn() -> T fails E) -> Outcome<T, E> {
  :replied(call() catch refusal { return :refused(refusal) })
}

// ## Queries

pub fn round_list_keeps_secrets(a: State, b: State, user: User) -> ProofOnly<Bool> fails nothing {
  proved require look_alike(a, b, user)
  claim result

  first = outcome(() => rounds.list(user, a))
  second = outcome(() => rounds.list(user, b))
  proof same_round_ids(a, b, user)
  prove every id: Text { is_listed_alike(a, b, user, id) } by { same_listing(a, b, user, id) }
  proof_only(identical(first, second))
}

pub fn round_keeps_secrets(a: State, b: State, user: User, id: Text) -> ProofOnly<Bool>
    fails nothing {
  proved require round_looks_alike(a, b, user, id)
  claim result

  first = outcome(() => rounds.get(user, a, id))
  second = outcome(() => rounds.get(user, b, id))
  proof same_players(a, b, user, id)
  proof same_results(a, b, user, id)
  proof same_guesses(a, b, user, id, user.id)
  proof_only(identical(first, second))
}

pub fn plan_keeps_secrets(a: State, b: State, user: User, id: Text) -> ProofOnly<Bool>
    fails nothing {
  proved require look_alike(a, b, user)
  claim result

  first = outcome(() => plans.get(user, a, id))
  second = outcome(() => plans.get(user, b, id))
  proof_only(identical(first, second))
}

pub fn copy_keeps_secrets(a: State, b: State, user: User, id: Text) -> ProofOnly<Bool>
    fails nothing {
  proved require look_alike(a, b, user)
  claim result

  first = outcome(() => plans.copy_of(user, a, id))
  second = outcome(() => plans.copy_of(user, b, id))
  proof_only(identical(first, second))
}

pub fn open_group_keeps_secrets(a: State, b: State, user: User, id: Text) -> ProofOnly<Bool>
    fails nothing {
  proved require look_alike(a, b, user), is_sound(a), is_sound(b)
  claim result

  prove round_looks_alike(a, b, user, id)
  proof same_current_group(a, b, user, id)
  first = outcome(() => series.open_group(user, a, id))
  second = outcome(() => series.open_group(user, b, id))
  proof_only(identical(first, second))
}

// `hosting.may_close` is this function, on the saved state and accounts.
pub fn offer_to_close_keeps_secrets(
  a: State,
  b: State,
  accounts: Members,
  user: User,
  id: Text,
) -> ProofOnly<Bool> fails nothing {
  proved require look_alike(a, b, user)
  claim result

  first = hosting.can_close(a, accounts, user, id)
  second = hosting.can_close(b, accounts, user, id)
  proof_only(first == second)
}

// A ranked contestant's replies may differ, since their places depend on groups that they can't
// read. But they're sent only those places, and `overall.get` claims just what those are.
pub fn overall_results_keep_secrets(a: State, b: State, user: User, id: Text) -> ProofOnly<Bool>
    fails nothing {
  proved require look_alike(a, b, user), is_sound(a), is_sound(b)
  claim result

  first = (outcome(() => overall.is_offered(user, a, id)), outcome(() => overall.get(user, a, id)))
  second = (outcome(() => overall.is_offered(user, b, id)), outcome(() => overall.get(user, b, id)))
  proof same_overall(a, b, user, id)
  proof_only(
    if is_only_ranked(a, user, id) {
      first is (:replied(false), :replied(none)) | (:replied(true), :replied(some(:own(_))))
    } else {
      identical(first, second)
    }
  )
}

// Whether the user is ranked in that closed round, and is neither its host nor an admin.
spec fn is_only_ranked(db: State, user: User, id: Text) -> Bool {
  round = db.rounds.row(id) else return false
  round.stage == :closed
    and round.host_id != user.id
    and user.role < Role.admin.rank()
    and db.is_contestant(id, user.id)
    and db.has_finished(id, user.id)
}

// ## Closed rounds
// `round_keeps_secrets` asks only that the one round looks alike, so these follow from it.

// `State.rules` lets nothing change these rows, and a closed round's screen depends on no others.
pub fn closed_round_never_changes(a: State, b: State, user: User, id: Text) -> ProofOnly<Bool>
    fails nothing {
  proved require a.rounds.row(id)?.stage == :closed, identical(a.rounds.row(id), b.rounds.row(id))
  proved require every key: (Text, Text, Int) {
    key.0 != id or identical(a.guesses.row(key), b.guesses.row(key))
  }

  proved require has_same_kept_names(a, b, id)
  claim result

  round_keeps_secrets(a, b, user, id)
}

// Someone was struck out in `a`, and never played in `b`. Nobody else can tell which it was.
pub fn strike_leaves_no_trace(
  a: State,
  b: State,
  user: User,
  id: Text,
  struck_id: Text,
) -> ProofOnly<Bool> fails nothing {
  proved require user.id != struck_id, has_same_kept_names(a, b, id)
  proved require a.rounds.row(id) is some(first)
    and b.rounds.row(id) is some(second)
    and first.stage == :closed
    and identical(first, Round { ..second, struck_out: first.struck_out })
  proved require every person_id: Text {
    a.is_struck_out(id, person_id) == (person_id == struck_id or b.is_struck_out(id, person_id))
  }

  proved require every key: (Text, Text, Int) {
    key.0 != id
      or identical(b.guesses.row(key), if key.1 == struck_id { none } else { a.guesses.row(key) })
  }

  claim result

  round_keeps_secrets(a, b, user, id)
}

// ## Mutations
// The two states still look alike afterward, so no run of requests tells them apart either.

pub fn answering_keeps_secrets(
  edit a: State,
  edit b: State,
  user: User,
  id: Text,
  position: Int,
  change: Edit<Bearing?>,
) -> ProofOnly<Bool> fails nothing {
  proved require look_alike(a, b, user)
  claim result

  proof same_guesses(a, b, user, id, user.id)
  first = outcome(() => answers.save(user, edit a, id, position, change))
  second = outcome(() => answers.save(user, edit b, id, position, change))
  proof_only(identical(first, second) and look_alike(a, b, user))
}

pub fn withdrawing_keeps_secrets(
  edit a: State,
  edit b: State,
  user: User,
  id: Text,
  seen: Seen<List<Bearing?>>,
) -> ProofOnly<Bool> fails nothing {
  proved require look_alike(a, b, user)
  claim result

  proof same_guesses(a, b, user, id, user.id)
  first = outcome(() => answers.withdraw(user, edit a, id, seen))
  second = outcome(() => answers.withdraw(user, edit b, id, seen))
  proof_only(identical(first, second) and look_alike(a, b, user))
}

pub fn creating_keeps_secrets(
  edit a: State,
  edit b: State,
  edit tx_a: Tx,
  edit tx_b: Tx,
  user: User,
  plan: Plan,
) -> ProofOnly<Bool> fails nothing {
  proved require look_alike(a, b, user), identical(tx_a, tx_b)
  claim result

  first = outcome(() => plans.create(user, edit a, edit tx_a, plan))
  second = outcome(() => plans.create(user, edit b, edit tx_b, plan))
  proof_only(identical(first, second) and look_alike(a, b, user))
}

pub fn running_again_keeps_secrets(
  edit a: State,
  edit b: State,
  edit tx_a: Tx,
  edit tx_b: Tx,
  user: User,
  id: Text,
) -> ProofOnly<Bool> fails nothing {
  proved require look_alike(a, b, user), identical(tx_a, tx_b), is_sound(a), is_sound(b)
  claim result

  prove round_looks_alike(a, b, user, id) and has_same_closed_count(a, b, user, id)
  proof same_current_group(a, b, user, id)
  proof same_host(a, id)
  first = outcome(() => series.run_again(user, edit a, edit tx_a, id))
  second = outcome(() => series.run_again(user, edit b, edit tx_b, id))
  prove identical(first, second)
  prove if first is :replied(made_id) { are_run_again_alike(old a, old b, a, b, user, made_id) }
  prove if first is :replied(_) { look_alike(a, b, user) } by {
    if first is :replied(made_id) { next_group_is_alike(old a, old b, a, b, user, made_id) }
  }

  proof_only(identical(first, second) and look_alike(a, b, user))
}

pub fn updating_keeps_secrets(
  edit a: State,
  edit b: State,
  user: User,
  id: Text,
  change: Edit<Plan>,
) -> ProofOnly<Bool> fails nothing {
  proved require look_alike(a, b, user)
  claim result

  first = outcome(() => plans.update(user, edit a, id, change))
  second = outcome(() => plans.update(user, edit b, id, change))
  proof_only(identical(first, second) and look_alike(a, b, user))
}

pub fn opening_keeps_secrets(
  edit a: State,
  edit b: State,
  edit tx_a: Tx,
  edit tx_b: Tx,
  user: User,
  seen: Seen<Heading>,
) -> ProofOnly<Bool> fails nothing {
  proved require look_alike(a, b, user), identical(tx_a, tx_b)
  claim result

  first = outcome(() => hosting.open(user, edit a, edit tx_a, seen))
  second = outcome(() => hosting.open(user, edit b, edit tx_b, seen))
  proof_only(identical(first, second) and look_alike(a, b, user))
}

pub fn striking_keeps_secrets(
  edit a: State,
  edit b: State,
  user: User,
  id: Text,
  person_id: Text,
  is_struck_out: Bool,
) -> ProofOnly<Bool> fails nothing {
  proved require look_alike(a, b, user)
  claim result

  first = outcome(() => hosting.set_struck_out(user, edit a, id, person_id, is_struck_out))
  second = outcome(() => hosting.set_struck_out(user, edit b, id, person_id, is_struck_out))
  proof_only(identical(first, second) and look_alike(a, b, user))
}

pub fn deleting_keeps_secrets(
  edit a: State,
  edit b: State,
  user: User,
  seen: Seen<Heading>,
) -> ProofOnly<Bool> fails nothing {
  proved require look_alike(a, b, user)
  claim result

  first = outcome(() => hosting.delete(user, edit a, seen))
  second = outcome(() => hosting.delete(user, edit b, seen))
  prove identical(first, second)
  prove round_looks_alike(a, b, user, seen.value.id)
  prove every id: Text { series_looks_alike(a, b, user, id) }
  prove every id: Text {
    id == seen.value.id
      or (a.has_answers(id, user.id) == (old a).has_answers(id, user.id)
        and b.has_answers(id, user.id) == (old b).has_answers(id, user.id))
  }

  prove every id: Text { round_looks_alike(a, b, user, id) }
  prove every id: Text { has_same_closed_count(a, b, user, id) }
  proof_only(identical(first, second) and look_alike(a, b, user))
}

// A close that goes through is meant to show that round's bearings and answers, and shows nothing
// else.
pub fn closing_keeps_secrets(
  edit a: State,
  edit b: State,
  edit tx_a: Tx,
  edit tx_b: Tx,
  user: User,
  id: Text,
  shown: (List<Text>, List<Text>)?,
) -> ProofOnly<Bool> fails nothing {
  proved require look_alike(a, b, user), identical(tx_a, tx_b)
  claim result

  spec secrets_differ = has_other_secrets(a, b, user, id)
  proof same_players(a, b, user, id)
  first = outcome(() => close_either_way(user, edit a, edit tx_a, id, shown))
  second = outcome(() => close_either_way(user, edit b, edit tx_b, id, shown))
  prove identical(first, second)
  prove if first is :refused(_) { identical(a, old a) and identical(b, old b) }
  prove if first is :replied(_) { are_closed_alike(old a, old b, a, b, id) }
  proof closed_round_is_alike(old a, old b, a, b, user, id)
  prove every other_id: Text { other_id == id or round_looks_alike(a, b, user, other_id) } by {
    other_round_is_alike(old a, old b, a, b, user, id, other_id)
  }

  proof_only(
    identical(first, second)
      and ((first is :replied(_) and secrets_differ) or look_alike(a, b, user))
      and every other_id: Text { other_id == id or round_looks_alike(a, b, user, other_id) }
  )
}

spec fn has_other_secrets(a: State, b: State, user: User, id: Text) -> Bool {
  a.saved_bearings(id) != b.saved_bearings(id) or any key: (Text, Text, Int) {
    key.0 == id and not identical(known_answer(a, user.id, key), known_answer(b, user.id, key))
  }
}

fn close_either_way(
  user: User,
  edit db: State,
  edit tx: Tx,
  id: Text,
  shown: (List<Text>, List<Text>)?,
) {
  match shown {
    some((listed, leaving_out)) => hosting.close(user, edit db, edit tx, id, listed, leaving_out)
    none => hosting.close_anyway(user, edit db, edit tx, id)
  }
}

// ## Making a secret
// Whichever answer or bearing someone saves, it makes no difference that another user may know of.
// So saving one doesn't copy it to where the proofs above wouldn't vary it.

pub fn answer_is_secret(
  edit a: State,
  edit b: State,
  other: User,
  contestant: User,
  id: Text,
  position: Int,
  changes: (Edit<Bearing?>, Edit<Bearing?>),
) -> ProofOnly<Bool> {
  proved require look_alike(a, b, other), other.id != contestant.id
  claim if succeeds { result }

  _ = answers.save(contestant, edit a, id, position, changes.0)
  _ = answers.save(contestant, edit b, id, position, changes.1)
  proof_only(look_alike(a, b, other))
}

pub fn draft_is_secret(
  edit db: State,
  edit tx: Tx,
  other: User,
  host: User,
  plan: Plan,
) -> ProofOnly<Bool> {
  proved require other.id != tx.user_id
  claim if succeeds { result }

  _ = plans.create(host, edit db, edit tx, plan)
  proof_only(look_alike(old db, db, other))
}

pub fn next_group_is_secret(
  edit db: State,
  edit tx: Tx,
  other: User,
  host: User,
  id: Text,
) -> ProofOnly<Bool> {
  proved require other.id != host.id, is_sound(db)
  claim if succeeds { result }

  proof same_host(db, id)
  _ = series.run_again(host, edit db, edit tx, id)
  proof_only(look_alike(old db, db, other))
}

// To anyone else, it's as if only the title and the instructions had been edited. `update` claims
// that those are what was typed.
pub fn edit_is_secret(
  edit db: State,
  other: User,
  host: User,
  id: Text,
  change: Edit<Plan>,
) -> ProofOnly<Bool> {
  proved require other.id != host.id
  claim if succeeds { result }

  was = db.rounds.get(id) else return proof_only(true)
  var reworded = copy db
  plan = plans.update(host, edit db, id, change)

  // allow(lost-edit): this copy is only compared.
  reworded.rounds.put(id, Round { ..was, title: plan.title, instructions: plan.instructions })
  proof_only(look_alike(reworded, db, other))
}
