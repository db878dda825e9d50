// Proves that a copy starts out like its original, and that neither affects the other afterward.
// Nothing calls this code.
import calls { Edit, Seen }
import server/backend { Tx, User }
import ../../share/angles { Bearing }
import ../answers
import ../hosting
import ../plans { Plan }
import ../rounds { Heading }
import ../series
import ../state { State }

// Whether that series has the groups that it had, each with the same answers and names, and
// remembers what it did. A round that has never been run again is a series of one.
spec fn is_untouched(was: State, now: State, series_id: Text) -> Bool {
  (every id: Text {
    if was.is_group_of(id, series_id) or now.is_group_of(id, series_id) {
      identical(now.rounds.row(id), was.rounds.row(id))
    }
  })
    and (every key: (Text, Text, Int) {
      if was.is_group_of(key.0, series_id) { identical(now.guesses.row(key), was.guesses.row(key)) }
    })
    and (every key: (Text, Text) {
      if was.is_group_of(key.0, series_id) { now.kept_names.row(key) == was.kept_names.row(key) }
    })
    and now.closed_counts.row(series_id) == was.closed_counts.row(series_id)
    and every person_id: Text {
      now.past_contestants.row((series_id, person_id))
        == was.past_contestants.row((series_id, person_id))
    }
}

// Returns the copy's id.
pub fn unedited_copy_is_the_same(edit db: State, edit tx: Tx, user: User, id: Text) -> Text {
  claim if succeeds {
    (old db).rounds.row(id) is some(original)
      and db.rounds.row(result) is some(made)
      and (made.title, made.instructions) == (original.title, original.instructions)
      and is_permutation(
        made.landmarks.map(it => (it.name, it.saved_bearing())),
        original.landmarks.map(it => (it.name, it.saved_bearing())),
      )
  }

  plan = plans.copy_of(user, db, id).plan
  plans.create(user, edit db, edit tx, plan)
}

// However it was edited, a copy is saved as an empty draft, in a series of its own. `id` is any
// round that was already there.
pub fn copy_starts_afresh(edit db: State, edit tx: Tx, user: User, plan: Plan, id: Text) -> Text {
  proved require db.is_valid(), db.has_valid_series()
  claim if succeeds {
    db.rounds.row(result) is some(made)
      and (made.host_id, made.stage) == ((old tx).user_id, :draft)
      and made.rerun is none
      and every person_id: Text {
        not db.has_answers(result, person_id) and not db.is_struck_out(result, person_id)
      }
  }

  claim if succeeds and (old db).rounds.row(id) is some(other) {
    not db.is_group_of(result, other.series_id(id))
      and is_untouched(old db, db, other.series_id(id))
  }

  plans.create(user, edit db, edit tx, plan)
}

// All that can be done to a round. Add a case for each new mutation.
pub type Change =
  | answer(id: Text, position: Int, Edit<Bearing?>)
  | withdraw(id: Text, Seen<List<Bearing?>>)
  | update(id: Text, Edit<Plan>)
  | open(Seen<Heading>)
  | strike(id: Text, person_id: Text, is_struck_out: Bool)
  | close(id: Text, listed: List<Text>, leaving_out: List<Text>)
  | close_anyway(id: Text)
  | run_again(id: Text)
  | delete(Seen<Heading>)

spec fn Change.round_id(self) -> Text {
  match self {
    :answer(id, _, _) | :withdraw(id, _) | :update(id, _) | :strike(id, _, _) => id
    :close(id, _, _) | :close_anyway(id) | :run_again(id) => id
    :open(seen) | :delete(seen) => seen.value.id
  }
}

// A round never changes its series (`State.rules`), so this keeps a copy and its original apart for
// good, whichever of them the change is for.
pub fn change_stays_in_its_series(
  edit db: State,
  edit tx: Tx,
  user: User,
  change: Change,
  other_series_id: Text,
) {
  proved require not db.is_group_of(change.round_id(), other_series_id)
  claim if succeeds { is_untouched(old db, db, other_series_id) }

  match change {
    :answer(id, position, typed) => _ = answers.save(user, edit db, id, position, typed)
    :withdraw(id, seen) => answers.withdraw(user, edit db, id, seen)
    :update(id, typed) => _ = plans.update(user, edit db, id, typed)
    :open(seen) => hosting.open(user, edit db, edit tx, seen)
    :strike(id, person_id, is_out) => hosting.set_struck_out(user, edit db, id, person_id, is_out)
    :close(id, listed, leaving_out) =>
      hosting.close(user, edit db, edit tx, id, listed, leaving_out)
    :close_anyway(id) => hosting.close_anyway(user, edit db, edit tx, id)
    :run_again(id) => _ = series.run_again(user, edit db, edit tx, id)
    :delete(seen) => {
      hosting.delete(user, edit db, seen)
      prove every key: (Text, Text) {
        key.0 == seen.value.id or db.kept_names.row(key) == (old db).kept_names.row(key)
      }

      prove db.closed_counts.row(other_series_id) == (old db).closed_counts.row(other_series_id)
      prove every key: (Text, Text) {
        key.0 != other_series_id
          or db.past_contestants.row(key) == (old db).past_contestants.row(key)
      }
    }
  }
}
