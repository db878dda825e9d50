// A contestant's own answers. Nothing here depends on a true bearing or on anyone else's answers,
// so no reply or refusal can give those away.
import calls { Edit, Seen }
import server/backend { User }
import server/private_rows { Private }
import ../share/angles { Bearing }
import ./access
import ./state { State }
import ./valid_series

// Gives or changes the answer for the landmark at `position`. The Edit begins from none if it
// had no answer.
export mutation save(
  user: User,
  edit db: State,
  id: Text,
  position: Int,
  change: Edit<Bearing?>,
) -> Bearing? {
  spec may_answer = (old db).rounds.row(id) is some(saved)
    and saved.stage == :open
    and saved.host_id != user.id
    and not saved.struck_out.has(user.id)
    and not access.is_kept_out(old db, user, id)
    and 0 <= position < saved.landmarks.size
  claim succeeds
    == (may_answer and change.over((old db).saved_answer(id, user.id, position)) returns some(_))

  // What's saved is what was typed, and no other answer changes.
  claim if succeeds {
    change.over((old db).saved_answer(id, user.id, position)) == result
      and db.saved_answer(id, user.id, position) == result
      and db.guesses.differs_only_at(old db.guesses, (id, user.id, position))
      and identical(db.rounds, old db.rounds)
  }

  claim if succeeds { valid_series.is_kept(old db, db) }

  round = access.round_to_answer(db, user, id)
  if not (0 <= position < round.landmarks.size) {
    fail calls.not_found("This round has no such landmark.")
  }

  guess = change.over(access.guesses(db, user, id, user.id)[position])
    else fail calls.invalid("Enter the angle that you read from the dial.")

  db.guesses.put((id, user.id, position), Private(user.id, guess))
  guess
}

// Takes back all of the user's answers, so that they aren't in the results.
export mutation withdraw(user: User, edit db: State, id: Text, seen: Seen<List<Bearing?>>) {
  claim succeeds
    == ((old db).rounds.row(id) is some(saved)
      and saved.stage == :open
      and saved.host_id != user.id
      and not saved.struck_out.has(user.id)
      and not access.is_kept_out(old db, user, id)
      and seen.value == (old db).saved_answers(id, user.id))

  claim if succeeds {
    every key: (Text, Text, Int) {
      identical(
        db.guesses.row(key),
        if key.0 == id and key.1 == user.id { none } else { (old db).guesses.row(key) },
      )
    }
  }

  claim if succeeds { valid_series.is_kept(old db, db) }

  _ = access.round_to_answer(db, user, id)
  seen.check_unchanged(access.guesses(db, user, id, user.id))
  _ = db.guesses.remove_range(:under((id, user.id)))
}

// `save`'s claims go by `over`, so this says what that gives.
pub proof fn edit_gives_what_was_typed(was: Bearing?, typed: Bearing?, saved: Bearing?) {
  claim (Edit.of(was, typed).over(saved) returns _) == (was == saved)
  claim if Edit.of(was, typed).over(saved) returns given { given == typed }
}
