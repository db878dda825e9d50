// A contestant's own answers. Nothing here depends on a true bearing or on anyone else's answers,
// so no reply or refusal can give those away.
import calls { Edit, Seen }
import server/backend { User }
import server/private_rows { Private }
import ../share/angles { Bearing }
import ./access
import ./state { State }

// Gives or changes the answer for the landmark at `position`. The Edit begins from none if it
// had no answer.
export mutation save(
  user: User,
  edit db: State,
  id: Text,
  position: Int,
  change: Edit<Bearing?>,
) -> Bearing? {
  round = access.round_to_answer(db, user, id)
  if not (0 <= position < round.landmarks.size) {
    fail calls.not_found("This round has no such landmark.")
  }

  guess = change.over(access.guesses(db, user, id, user.id)[position])
    else fail calls.invalid("Enter the angle that you read from the dial.")

  db.guesses.put((id, user.id, position), Private(user.id, guess))
  guess
}

// Takes back all of the user's answers, so that they aren't in the results.
export mutation withdraw(user: User, edit db: State, id: Text, seen: Seen<List<Bearing?>>) {
  _ = access.round_to_answer(db, user, id)
  seen.check_unchanged(access.guesses(db, user, id, user.id))
  _ = db.guesses.remove_range(:under((id, user.id)))
}
