// Proves that no reply about rounds, plans or answers depends on a secret. Nothing calls this code.
// Each proof sends one request to two states that differ in any number of secrets, and compares the
// whole replies, including refusals. Add one for each new export.
part proofs/alike

import server/backend { User }
import ./plans { Plan }
import ./rounds { ListedRound, RoundView }
import ./state { Round, State }

// ## What's secret
// These are written from NOTES.md, and don't call access.stet, or they would share its mistakes.

// Whether two states differ only in what that user may not know.
spec fn look_alike(a: State, b: State, user_id: Str) -> Bool {
  identical(a.names, b.names)
    and (every id: Text {
      rounds_look_alike(a.rounds.row(id), b.rounds.row(id), user_id)
    })
    and every key: (Text, Text, Int) {
      (id, person_id, _) = key
      (first, second) = (a.guesses.row(key), b.guesses.row(key))
      is_secret = person_id != user_id and a.rounds.row(id)?.stage != :closed
      if is_secret { (first is none) == (second is none) } else { identical(first, second) }
    }
}

// What's left out here may differ: all of someone else's draft, their form keys, and their true
// bearings until the close.
spec fn rounds_look_alike(first: Round?, second: Round?, user_id: Str) -> Bool {
  if is_unseen(first, user_id) and is_unseen(second, user_id) { return true }
  (some(a), some(b)) = (first, second) else return false
  if a.host_id == user_id { return identical(a, b) }
  (a.host_id, a.title, a.instructions) == (b.host_id, b.title, b.instructions)
    and (a.stage, a.since) == (b.stage, b.since)
    and a.landmarks.map(it => it.name) == b.landmarks.map(it => it.name)
    and if a.stage == :closed {
      a.landmarks.map(it => it.saved_bearing()) == b.landmarks.map(it => it.saved_bearing())
    }
}

spec fn is_unseen(saved: Round?, user_id: Str) -> Bool {
  round = saved else return true
  round.stage == :draft and round.host_id != user_id
}

type Outcome<T, E> = replied(T) | refused(E)

fn outcome<T, E>(call: fn() -> T fails E) -> Outcome<T, E> {
  :replied(call() catch refusal { return :refused(refusal) })
}

// ## Queries

pub fn round_list_keeps_secrets(a: State, b: State, user: User) -> ProofOnly<Bool> fails nothing {
  proved require look_alike(a, b, user.id)
  claim result

  first = outcome(() => rounds.list(user, a))
  second = outcome(() => rounds.list(user, b))
  proof same_round_ids(a, b, user)
  prove every id: Text { is_listed_alike(a, b, user, id) } by { same_listing(a, b, user, id) }
  proof_only(identical(first, second))
}

pub fn round_keeps_secrets(a: State, b: State, user: User, id: Text) -> ProofOnly<Bool>
    fails nothing {
  proved require look_alike(a, b, user.id)
  claim result

  first = outcome(() => rounds.get(user, a, id))
  second = outcome(() => rounds.get(user, b, id))
  proof same_players(a, b, user, id)
  proof same_results(a, b, user, id)
  proof same_guesses(a, b, user, id, user.id)
  proof_only(identical(first, second))
}

pub fn plan_keeps_secrets(a: State, b: State, user: User, id: Text) -> ProofOnly<Bool>
    fails nothing {
  proved require look_alike(a, b, user.id)
  claim result

  first = outcome(() => plans.get(user, a, id))
  second = outcome(() => plans.get(user, b, id))
  proof_only(identical(first, second))
}
