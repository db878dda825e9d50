// Proves that no reply about rounds, plans or answers depends on a secret. Nothing calls this code.
// Each proof sends one request to two states that differ in any number of secrets, and compares the
// whole replies, including refusals. Add one for each new export.
part proofs/alike

import calls { Edit, Seen }
import server/backend { Tx, User }
import server/members { Members }
import ../share/angles { Bearing }
import ./answers
import ./hosting
import ./plans { Plan }
import ./rounds { Heading, ListedRound, RoundView }
import ./state { Round, State }

// ## What's secret
// These are written from NOTES.md, and don't call access.stet, or they would share its mistakes.

// Whether two states differ only in what that user may not know.
spec fn look_alike(a: State, b: State, user_id: Str) -> Bool {
  identical(a.names, b.names)
    and (every id: Text {
      rounds_look_alike(a.rounds.row(id), b.rounds.row(id), user_id)
    })
    and every key: (Text, Text, Int) {
      (id, person_id, _) = key
      (first, second) = (a.guesses.row(key), b.guesses.row(key))
      is_secret = person_id != user_id and a.rounds.row(id)?.stage != :closed
      if is_secret { (first is none) == (second is none) } else { identical(first, second) }
    }
}

// What's left out here may differ: all of someone else's draft, their form keys, and their true
// bearings until the close.
spec fn rounds_look_alike(first: Round?, second: Round?, user_id: Str) -> Bool {
  if is_unseen(first, user_id) and is_unseen(second, user_id) { return true }
  (some(a), some(b)) = (first, second) else return false
  if a.host_id == user_id { return identical(a, b) }
  (a.host_id, a.title, a.instructions) == (b.host_id, b.title, b.instructions)
    and (a.stage, a.since) == (b.stage, b.since)
    and a.landmarks.map(it => it.name) == b.landmarks.map(it => it.name)
    and if a.stage == :closed {
      a.landmarks.map(it => it.saved_bearing()) == b.landmarks.map(it => it.saved_bearing())
    }
}

spec fn is_unseen(saved: Round?, user_id: Str) -> Bool {
  round = saved else return true
  round.stage == :draft and round.host_id != user_id
}

type Outcome<T, E> = replied(T) | refused(E)

fn outcome<T, E>(call: fn() -> T fails E) -> Outcome<T, E> {
  :replied(call() catch refusal { return :refused(refusal) })
}

// ## Queries

pub fn round_list_keeps_secrets(a: State, b: State, user: User) -> ProofOnly<Bool> fails nothing {
  proved require look_alike(a, b, user.id)
  claim result

  first = outcome(() => rounds.list(user, a))
  second = outcome(() => rounds.list(user, b))
  proof same_round_ids(a, b, user)
  prove every id: Text { is_listed_alike(a, b, user, id) } by { same_listing(a, b, user, id) }
  proof_only(identical(first, second))
}

pub fn round_keeps_secrets(a: State, b: State, user: User, id: Text) -> ProofOnly<Bool>
    fails nothing {
  proved require look_alike(a, b, user.id)
  claim result

  first = outcome(() => rounds.get(user, a, id))
  second = outcome(() => rounds.get(user, b, id))
  proof same_players(a, b, user, id)
  proof same_results(a, b, user, id)
  proof same_guesses(a, b, user, id, user.id)
  proof_only(identical(first, second))
}

pub fn plan_keeps_secrets(a: State, b: State, user: User, id: Text) -> ProofOnly<Bool>
    fails nothing {
  proved require look_alike(a, b, user.id)
  claim result

  first = outcome(() => plans.get(user, a, id))
  second = outcome(() => plans.get(user, b, id))
  proof_only(identical(first, second))
}

// `hosting.may_close` is this function, on the saved state and accounts.
pub fn offer_to_close_keeps_secrets(
  a: State,
  b: State,
  accounts: Members,
  user: User,
  id: Text,
) -> ProofOnly<Bool> fails nothing {
  proved require look_alike(a, b, user.id)
  claim result

  proof_only(hosting.can_close(a, accounts, user, id) == hosting.can_close(b, accounts, user, id))
}

// ## Mutations
// The two states still look alike afterward, so no run of requests tells them apart either.

pub fn answering_keeps_secrets(
  edit a: State,
  edit b: State,
  user: User,
  id: Text,
  position: Int,
  change: Edit<Bearing?>,
) -> ProofOnly<Bool> fails nothing {
  proved require look_alike(a, b, user.id)
  claim result

  proof same_guesses(a, b, user, id, user.id)
  first = outcome(() => answers.save(user, edit a, id, position, change))
  second = outcome(() => answers.save(user, edit b, id, position, change))
  proof_only(identical(first, second) and look_alike(a, b, user.id))
}

pub fn withdrawing_keeps_secrets(
  edit a: State,
  edit b: State,
  user: User,
  id: Text,
  seen: Seen<List<Bearing?>>,
) -> ProofOnly<Bool> fails nothing {
  proved require look_alike(a, b, user.id)
  claim result

  proof same_guesses(a, b, user, id, user.id)
  first = outcome(() => answers.withdraw(user, edit a, id, seen))
  second = outcome(() => answers.withdraw(user, edit b, id, seen))
  proof_only(identical(first, second) and look_alike(a, b, user.id))
}

pub fn creating_keeps_secrets(
  edit a: State,
  edit b: State,
  edit tx_a: Tx,
  edit tx_b: Tx,
  user: User,
  plan: Plan,
) -> ProofOnly<Bool> fails nothing {
  proved require look_alike(a, b, user.id), identical(tx_a, tx_b)
  claim result

  first = outcome(() => plans.create(user, edit a, edit tx_a, plan))
  second = outcome(() => plans.create(user, edit b, edit tx_b, plan))
  proof_only(identical(first, second) and look_alike(a, b, user.id))
}

pub fn updating_keeps_secrets(
  edit a: State,
  edit b: State,
  user: User,
  id: Text,
  change: Edit<Plan>,
) -> ProofOnly<Bool> fails nothing {
  proved require look_alike(a, b, user.id)
  claim result

  first = outcome(() => plans.update(user, edit a, id, change))
  second = outcome(() => plans.update(user, edit b, id, change))
  proof_only(identical(first, second) and look_alike(a, b, user.id))
}

pub fn opening_keeps_secrets(
  edit a: State,
  edit b: State,
  edit tx_a: Tx,
  edit tx_b: Tx,
  user: User,
  seen: Seen<Heading>,
) -> ProofOnly<Bool> fails nothing {
  proved require look_alike(a, b, user.id), identical(tx_a, tx_b)
  claim result

  first = outcome(() => hosting.open(user, edit a, edit tx_a, seen))
  second = outcome(() => hosting.open(user, edit b, edit tx_b, seen))
  proof_only(identical(first, second) and look_alike(a, b, user.id))
}

pub fn deleting_keeps_secrets(
  edit a: State,
  edit b: State,
  user: User,
  seen: Seen<Heading>,
) -> ProofOnly<Bool> fails nothing {
  proved require look_alike(a, b, user.id)
  claim result

  first = outcome(() => hosting.delete(user, edit a, seen))
  second = outcome(() => hosting.delete(user, edit b, seen))
  proof_only(identical(first, second) and look_alike(a, b, user.id))
}

// A close that goes through is meant to show that round's answers, and shows nothing else.
pub fn closing_keeps_secrets(
  edit a: State,
  edit b: State,
  edit tx_a: Tx,
  edit tx_b: Tx,
  user: User,
  id: Text,
  leaving_out: List<Text>?,
) -> ProofOnly<Bool> fails nothing {
  proved require look_alike(a, b, user.id), identical(tx_a, tx_b)
  claim result

  spec answers_differ = any key: (Text, Text, Int) {
    key.0 == id and not identical(a.guesses.row(key), b.guesses.row(key))
  }

  proof same_players(a, b, user, id)
  first = outcome(() => close_either_way(user, edit a, edit tx_a, id, leaving_out))
  second = outcome(() => close_either_way(user, edit b, edit tx_b, id, leaving_out))
  prove identical(first, second)
  prove if first is :refused(_) { identical(a, old a) and identical(b, old b) }
  proof_only(
    identical(first, second)
      and ((first is :replied(_) and answers_differ) or look_alike(a, b, user.id))
  )
}

fn close_either_way(user: User, edit db: State, edit tx: Tx, id: Text, leaving_out: List<Text>?) {
  match leaving_out {
    some(warned_about) => hosting.close(user, edit db, edit tx, id, warned_about)
    none => hosting.close_anyway(user, edit db, edit tx, id)
  }
}

// ## Making a secret
// Whichever answer or bearing someone saves, it makes no difference that another user may know of.
// So saving one doesn't copy it to where the proofs above wouldn't vary it.

pub fn answer_is_secret(
  edit a: State,
  edit b: State,
  other_id: Text,
  contestant: User,
  id: Text,
  position: Int,
  changes: (Edit<Bearing?>, Edit<Bearing?>),
) -> ProofOnly<Bool> {
  proved require look_alike(a, b, other_id), other_id != contestant.id
  claim if succeeds { result }

  _ = answers.save(contestant, edit a, id, position, changes.0)
  _ = answers.save(contestant, edit b, id, position, changes.1)
  proof_only(look_alike(a, b, other_id))
}

pub fn draft_is_secret(
  edit db: State,
  edit tx: Tx,
  other_id: Text,
  host: User,
  plan: Plan,
) -> ProofOnly<Bool> {
  proved require other_id != tx.user_id
  claim if succeeds { result }

  _ = plans.create(host, edit db, edit tx, plan)
  proof_only(look_alike(old db, db, other_id))
}

// To anyone else, it's as if only the title and the instructions had been edited. `update` claims
// that those are what was typed.
pub fn edit_is_secret(
  edit db: State,
  other_id: Text,
  host: User,
  id: Text,
  change: Edit<Plan>,
) -> ProofOnly<Bool> {
  proved require other_id != host.id
  claim if succeeds { result }

  was = db.rounds.get(id) else return proof_only(true)
  var reworded = copy db
  plan = plans.update(host, edit db, id, change)

  // allow(lost-edit): this copy is only compared.
  reworded.rounds.put(id, Round { ..was, title: plan.title, instructions: plan.instructions })
  proof_only(look_alike(reworded, db, other_id))
}
