// What people are called in a round. That follows their account until the close, and is then kept.
import server/rules
import ./account
import ./state { database, Round, State }

pub fn of(db: State, id: Str, round: Round, person_id: Str) -> Text {
  claim if identical(db.rounds.row(id), some(round)) { result == db.name_in(id, person_id) }

  if round.stage is not :closed { return account.name_of(db, person_id) }
  db.kept_names.get((id, person_id)) else panic("a closed round has its people's names")
}

// Saves what that round's host and contestants are called today, unless it has their names already.
pub fn keep(edit db: State, id: Str, round: Round) {
  claim identical(db, State { ..old db, kept_names: db.kept_names })
  claim every key: (Text, Text) {
    was = (old db).kept_names.row(key)
    is_in_round = key.0 == id
      and (key.1 == round.host_id
        or ((old db).has_answers(id, key.1) and not round.struck_out.has(key.1)))
    db.kept_names.row(key)
      == if was is none and is_in_round { some(Text(db.names.row(key.1) else "")) } else { was }
  }

  people = [copy round.host_id] + db.contestant_ids(id, round)
  prove every person_id: Text {
    people.has(person_id)
      == (person_id == round.host_id
        or (db.has_answers(id, person_id) and not round.struck_out.has(person_id)))
  }

  for done, person_id in people {
    invariant identical(db, State { ..old db, kept_names: db.kept_names })
    invariant every key: (Text, Text) {
      was = (old db).kept_names.row(key)
      db.kept_names.row(key)
        == if was is none and key.0 == id and people[..done].has(key.1) {
          some(Text(db.names.row(key.1) else ""))
        } else {
          was
        }
    }

    if not db.kept_names.has((id, person_id)) {
      db.kept_names.put((id, person_id), account.name_of(db, person_id))
    }
  }
}

// Earlier releases kept no names, so the rounds that they closed get theirs as the server starts,
// before anyone can be renamed. Each is a change of its own, since a change's size is limited.
pub fn keep_for_earlier_rounds() {
  saved = database.state()
  for id in saved.rounds.keys_in(:all) {
    if saved.rounds.get(id)?.stage != :closed or saved.kept_names.count_under(id) > 0 { continue }
    database.change(rules.no_caller(), (db, _) => {
      if db.rounds.get(id) is some(round) and round.stage is :closed { keep(edit db, id, round) }
    })
  }
}
