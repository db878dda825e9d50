// Running a round again, and what a series has to remember although its groups can be deleted.
import calls
import server/backend { Tx, User }
import ./access
import ./roles { Role }
import ./state { Rerun, Round, State }
import ./valid_series

// Whether that round is new, and nothing else has changed but what its series remembers.
pub spec fn has_only_added(was: State, now: State, id: Str) -> Bool {
  series_id = now.rounds.row(id)?.series_id(id) else return false
  was.rounds.row(id) is none
    and now.rounds.differs_only_at(was.rounds, id)
    and identical(
      (now.names, now.guesses, now.kept_names),
      (was.names, was.guesses, was.kept_names),
    )
    and now.closed_counts.differs_only_at(was.closed_counts, series_id)
    and every key: (Text, Text) {
      key.0 == series_id or now.past_contestants.row(key) == was.past_contestants.row(key)
    }
}

// Whether all that has changed in `past_contestants` is that contestants of that round were added.
pub spec fn remembers_only_contestants(was: State, now: State, id: Text) -> Bool {
  every key: (Text, Text) {
    if now.past_contestants.row(key) != was.past_contestants.row(key) {
      was.past_contestants.row(key) is none
        and now.past_contestants.row(key) == id
        and now.is_closed_group_of(id, key.0)
        and now.closed_counts.row(key.0) is not none
        and now.guesses.count_in(:under((id, key.1))) > 0
        and not now.is_struck_out(id, key.1)
    }
  }
}

// Saves a draft of the next group, and returns its id.
export mutation run_again(user: User, edit db: State, edit tx: Tx, id: Text) -> Text {
  claim succeeds
    == ((old db).rounds.row(id) is some(source)
      and source.host_id == user.id
      and source.stage == :closed
      and user.role >= Role.host.rank()
      and every other_id: Text {
        if (old db).is_group_of(other_id, source.series_id(id)) {
          (old db).rounds.row(other_id)?.stage == :closed
        }
      })

  claim if succeeds {
    (old db).rounds.row(id) is some(source)
      and db.rounds.row(result) is some(made)
      and (made.host_id, made.stage) == (user.id, :draft)
      and (made.title, made.instructions) == (source.title, source.instructions)
      and identical(made.landmarks, source.landmarks)
      and made.struck_out.size == 0
      and made.series_id(result) == source.series_id(id)
      and made.group() == 1 + ((old db).closed_counts.row(source.series_id(id)) else source.group())
  }

  claim if succeeds { remembers_only_contestants(old db, db, id) }
  claim if succeeds { has_only_added(old db, db, result) }
  claim if succeeds { valid_series.is_kept(old db, db) }

  source = access.round_to_run_again(db, user, id)
  series_id = source.series_id(id)
  check_all_closed(db, series_id)
  if not db.closed_counts.has(series_id) { remember(edit db, id, source) }
  closed_count = db.closed_counts.get(series_id) else panic("it has been remembered")
  draft = Round {
    host_id: source.host_id,
    title: source.title,
    instructions: source.instructions,
    landmarks: source.landmarks,
    stage: :draft,
    since: tx.now,
    struck_out: Set(),
    rerun: Rerun { series_id, group: closed_count + 1 },
  }

  draft_id = tx.new_id()
  db.rounds.insert(draft_id, draft)
  draft_id
}

// The id of the open group in that round's series, which may be the round itself. Its host's
// screens hide the bearings while there is one, and nobody else is told.
export query open_group(user: User, db: State, id: Text) -> Text? {
  claim succeeds == access.is_shown_to(db, user, id)
  claim if succeeds and db.has_valid_series() and db.rounds.row(id) is some(saved) {
    every other_id: Text {
      (result == other_id)
        == (saved.host_id == user.id
          and db.is_group_of(other_id, saved.series_id(id))
          and db.rounds.row(other_id)?.stage == :open)
    }
  }

  round = access.round(db, user, id)
  if not access.is_host_of(user, round) { return none }
  current_id = try current_group_id(db, round.series_id(id))
  if db.rounds.get(current_id)?.stage == :open { current_id } else { none }
}

// The id of a series' draft or open group.
pub fn current_group_id(db: State, series_id: Str) -> Text? {
  claim match result {
    some(id) => db.is_group_of(id, series_id) and not db.is_closed_group_of(id, series_id)
    none => every id: Text {
      db.is_group_of(id, series_id) == db.is_closed_group_of(id, series_id)
    }
  }

  copy db.group_ids(series_id).first_where(id => db.rounds.get(id)?.stage != :closed)
}

fn check_all_closed(db: State, series_id: Str) {
  current = db.rounds.get(current_group_id(db, series_id) else return) else never
  fail calls.invalid(
    if current.stage is :draft {
      "Group {current.group()} is still a draft. Open and close it, or delete it, before you run this again."
    } else {
      "Group {current.group()} is still open. Close it or delete it before you run this again."
    }
  )
}

// Records that a group has closed, and who its contestants were. For a later group that's done at
// its close. For an original it's done when it's first run again, so that rounds which earlier
// releases closed need no upgrade.
pub fn remember(edit db: State, id: Str, round: Round) {
  claim identical(db, State {
    ..old db,
    closed_counts: db.closed_counts,
    past_contestants: db.past_contestants,
  })

  claim db.closed_counts.row(round.series_id(id)) == round.group()
    and db.closed_counts.differs_only_at(old db.closed_counts, round.series_id(id))
  claim every key: (Text, Text) {
    was = (old db).past_contestants.row(key)
    is_contestant = key.0 == round.series_id(id)
      and (old db).has_answers(id, key.1)
      and not round.struck_out.has(key.1)
    db.past_contestants.row(key) == if was is none and is_contestant { some(Text(id)) } else { was }
  }

  series_id = round.series_id(id)
  people = db.contestant_ids(id, round)

  for done, person_id in people {
    invariant every key: (Text, Text) {
      was = (old db).past_contestants.row(key)
      db.past_contestants.row(key)
        == if was is none and key.0 == series_id and people[..done].has(key.1) {
          some(Text(id))
        } else {
          was
        }
    }

    if not db.past_contestants.has((series_id, person_id)) {
      db.past_contestants.put((series_id, person_id), id)
    }
  }

  db.closed_counts.put(series_id, round.group())
}

// Once its last group has been deleted, a series can't be run again.
pub fn forget_if_over(edit db: State, series_id: Str) {
  claim identical(db, State {
    ..old db,
    closed_counts: db.closed_counts,
    past_contestants: db.past_contestants,
  })

  // A series that has a group left forgets nobody.
  claim every id: Text, key: (Text, Text) {
    if db.is_group_of(id, key.0) {
      db.past_contestants.row(key) == (old db).past_contestants.row(key)
    }
  }

  if not db.group_ids(series_id).is_empty() { return }
  db.closed_counts.remove(series_id)
  _ = db.past_contestants.remove_range(:under(series_id))
}
