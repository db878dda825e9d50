// Taking a round from draft to open to closed, striking people out of it, and deleting it.
import calls { Seen }
import server/backend { Tx, User }
import server/members { Members }
import ./access
import ./roles { Role }
import ./round_names
import ./rounds { Heading, Player }
import ./series
import ./state { database, Round, Stage, State }
import ./valid_series

// Whether that round has reached `stage` with the bearings that it had, and no other round or any
// answer has changed.
spec fn only_moved(was: State, now: State, id: Str, stage: Stage) -> Bool {
  (some(old_round), some(round)) = (was.rounds.row(id), now.rounds.row(id)) else return false
  identical(round, Round { ..old_round, stage, since: round.since })
    and now.rounds.differs_only_at(was.rounds, id)
    and identical(now.guesses, was.guesses)
}

// Whether that round has kept what its host and contestants were called, and no other kept name has
// changed.
spec fn has_kept_names(was: State, now: State, id: Str) -> Bool {
  every key: (Text, Text) {
    is_new = key.0 == id
      and was.kept_names.row(key) is none
      and (was.rounds.row(id)?.host_id == key.1 or was.is_contestant(id, key.1))
    now.kept_names.row(key)
      == if is_new { some(Text(was.names.row(key.1) else "")) } else { was.kept_names.row(key) }
  }
}

// Whether that round's series has counted it and come to remember its contestants, if it's a later
// group, and no other change has been made to who is remembered.
spec fn has_remembered(was: State, now: State, id: Str) -> Bool {
  rerun = was.rounds.row(id)?.rerun
  (if rerun is some(it) { now.closed_counts.row(it.series_id) == it.group })
    and every key: (Text, Text) {
      is_new = rerun?.series_id == key.0
        and was.past_contestants.row(key) is none
        and was.is_contestant(id, key.1)
      now.past_contestants.row(key)
        == if is_new { some(Text(id)) } else { was.past_contestants.row(key) }
    }
}

// All that a close changes.
pub spec fn has_closed(was: State, now: State, id: Str) -> Bool {
  was.rounds.row(id)?.stage == :open
    and only_moved(was, now, id, :closed)
    and has_kept_names(was, now, id)
    and has_remembered(was, now, id)
    and identical(now.names, was.names)
}

// Whether the round is still as the user saw it, in all that its heading shows.
spec fn is_as_seen(db: State, user: User, seen: Heading) -> Bool {
  db.rounds.row(seen.id) is some(saved) and seen == Heading(db, user, seen.id, saved)
}

// Whether that round is open, and is the user's, or they're an admin and its host is disabled.
spec fn is_theirs_to_close(db: State, accounts: Members, user: User, id: Str) -> Bool {
  saved = db.rounds.row(id) else return false
  saved.stage == :open
    and (saved.host_id == user.id
      or (user.role >= Role.admin.rank() and accounts.get(saved.host_id)?.disabled == true))
}

// Opening fixes the landmarks for good, so it's refused if they aren't those that the host saw.
export mutation open(user: User, edit db: State, edit tx: Tx, seen: Seen<Heading>) {
  claim if succeeds { only_moved(old db, db, seen.value.id, :open) }
  claim if succeeds { valid_series.is_kept(old db, db) }
  claim succeeds
    == ((old db).rounds.row(seen.value.id) is some(saved)
      and saved.host_id == user.id
      and saved.stage == :draft
      and user.role >= Role.host.rank()
      and is_as_seen(old db, user, seen.value))

  id = seen.value.id
  round = access.round_to_change(db, user, id)
  if round.stage is not :draft { fail calls.invalid("This round has already been opened.") }
  seen.check_unchanged(Heading(db, user, id, round))
  db.rounds.put(id, Round { ..round, stage: :open, since: tx.now })
}

// Strikes someone out of an open round, or puts them back.
export mutation set_struck_out(
  user: User,
  edit db: State,
  id: Text,
  person_id: Text,
  is_struck_out: Bool,
) {
  claim succeeds
    == ((old db).rounds.row(id) is some(saved)
      and saved.host_id == user.id
      and saved.stage == :open
      and (old db).has_answers(id, person_id))

  claim if succeeds {
    every other_id: Text {
      db.is_struck_out(id, other_id)
        == if other_id == person_id { is_struck_out } else { (old db).is_struck_out(id, other_id) }
    }
  }

  // Nothing else changes, so their answers are there if they're put back.
  claim if succeeds {
    (old db).rounds.row(id) is some(was)
      and db.rounds.row(id) is some(now)
      and identical(now, Round { ..was, struck_out: now.struck_out })
      and db.rounds.differs_only_at(old db.rounds, id)
      and identical(db.guesses, old db.guesses)
  }

  claim if succeeds { valid_series.is_kept(old db, db) }

  var round = access.own_round(db, user, id)
  if round.stage is not :open {
    fail calls.invalid("People can only be struck out or put back while the round is open.")
  }

  if not access.has_answers(db, id, person_id) {
    fail calls.invalid("That person has no answers in this round. They may have taken them back.")
  }

  if is_struck_out {
    round.struck_out.add(person_id)
  } else {
    round.struck_out.swap_remove(person_id)
  }

  db.rounds.put(id, round)
}

// Whoever hasn't finished won't be ranked. `listed` has the ids of those who were on the user's
// list when they were asked, and `leaving_out` of those whom they were warned about.
export mutation close(
  user: User,
  edit db: State,
  edit tx: Tx,
  id: Text,
  listed: List<Text>,
  leaving_out: List<Text>,
) {
  claim if succeeds { has_closed(old db, db, id) }

  // Nobody is ranked or left unranked without the user's knowing, and nothing else stops a close.
  spec is_warned = every person_id: Text {
    if (old db).is_contestant(id, person_id) {
      if (old db).has_finished(id, person_id) {
        listed.has(person_id)
      } else {
        leaving_out.has(person_id)
      }
    }
  }

  claim if (old db).is_valid() {
    succeeds == (is_theirs_to_close(old db, (old tx).members, user, id) and is_warned)
  }

  claim if succeeds { valid_series.is_kept(old db, db) }

  round = access.round_to_close(db, tx.members, user, id)
  check_warned_about(rounds.players(db, user, id), listed, leaving_out)
  save_as_closed(edit db, id, round, tx.now)
}

// For when `close` is refused, which a contestant could bring about every time.
export mutation close_anyway(user: User, edit db: State, edit tx: Tx, id: Text) {
  claim if succeeds { has_closed(old db, db, id) }

  // Nothing that a contestant can change has a say in this.
  claim succeeds == is_theirs_to_close(old db, (old tx).members, user, id)

  claim if succeeds { valid_series.is_kept(old db, db) }

  round = access.round_to_close(db, tx.members, user, id)
  save_as_closed(edit db, id, round, tx.now)
}

// The page asks this for an admin, who can close someone else's round only while its host is
// disabled. A query that takes `db` can't read the accounts.
export query may_close(user: User, id: Text) -> Bool {
  can_close(database.state(), database.members(), user, id)
}

pub fn can_close(db: State, accounts: Members, user: User, id: Str) -> Bool {
  claim result == is_theirs_to_close(db, accounts, user, id)

  _ = access.round_to_close(db, accounts, user, id) catch _ { return false }
  true
}

fn save_as_closed(edit db: State, id: Str, round: Round, now: Moment) {
  proved require identical(db.rounds.row(id), some(round)), round.stage == :open
  claim has_closed(old db, db, id) and db.rounds.row(id)?.since == now
  claim valid_series.is_kept(old db, db)

  db.rounds.put(id, Round { ..round, stage: :closed, since: now })
  round_names.keep(edit db, id, round)
  if round.rerun is not none { series.remember(edit db, id, round) }
  prove every person_id: Text {
    db.has_answers(id, person_id) == (old db).has_answers(id, person_id)
  }

  prove every person_id: Text {
    db.has_answers(id, person_id) == (db.guesses.count_in(:under((id, person_id))) > 0)
  }
}

fn check_warned_about(players: [Player], listed: [Text], leaving_out: [Text]) {
  unseen = players.filter(it => it.has_finished and not listed.has(it.id))
  unwarned = players.first_where(it => not it.has_finished and not leaving_out.has(it.id))
  if unseen.is_empty() and unwarned is none { return }

  var news = unseen.map(it => "{it.name} has finished, and wasn't on the list when you looked.")
  if unwarned is some(player) {
    news.push("{player.name} has started since you looked, and hasn't finished.")
  }

  fail calls.invalid("{news.join(" ")} The round is still open.").with_code("not_warned")
}

export mutation delete(user: User, edit db: State, seen: Seen<Heading>) {
  claim if succeeds {
    db.rounds.row(seen.value.id) is none and db.rounds.differs_only_at(old db.rounds, seen.value.id)
  }

  // No other round loses an answer.
  claim every key: (Text, Text, Int) {
    key.0 == seen.value.id or identical(db.guesses.row(key), (old db).guesses.row(key))
  }

  claim succeeds
    == ((old db).rounds.row(seen.value.id) is some(saved)
      and (saved.host_id == user.id or (user.role >= Role.admin.rank() and saved.stage != :draft))
      and is_as_seen(old db, user, seen.value))

  claim if succeeds { valid_series.is_kept(old db, db) }

  id = seen.value.id
  round = access.round_to_delete(db, user, id)
  seen.check_unchanged(Heading(db, user, id, round))
  db.rounds.remove(id)
  _ = db.guesses.remove_range(:under(id))
  _ = db.kept_names.remove_range(:under(id))
  series.forget_if_over(edit db, round.series_id(id))
}
