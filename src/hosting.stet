// Taking a round from draft to open to closed, and deleting one.
import calls { Seen }
import server/backend { Tx, User }
import ./access
import ./rounds { Heading }
import ./state { Round, State }

// Opening fixes the landmarks for good, so it's refused if they aren't those that the host saw.
export mutation open(user: User, edit db: State, edit tx: Tx, seen: Seen<Heading>) {
  id = seen.value.id
  round = access.own_round(db, user, id)
  if round.stage is not :draft { fail calls.invalid("This round has already been opened.") }
  seen.check_unchanged(Heading(db, user, id, round))
  db.rounds.put(id, Round { ..round, stage: :open, since: tx.now })
}

export mutation close(user: User, edit db: State, edit tx: Tx, id: Text) {
  round = access.own_round(db, user, id)
  if round.stage is :draft { fail calls.invalid("This round hasn't been opened yet.") }
  if round.stage is :closed { fail calls.invalid("This round has already been closed.") }
  db.rounds.put(id, Round { ..round, stage: :closed, since: tx.now })
}

export mutation delete(user: User, edit db: State, seen: Seen<Heading>) {
  id = seen.value.id
  round = access.round_to_delete(db, user, id)
  seen.check_unchanged(Heading(db, user, id, round))
  db.rounds.remove(id)
}
