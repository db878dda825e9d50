// Why joining each closed group's entries lists everyone once, with a score from the same bearings.
part of overall

import ../valid_series

// Whether these are just the contestants of the groups in `ids`, once each.
spec fn are_entries_of(db: State, user: User, ids: [Text], entries: [OverallEntry]) -> Bool {
  (every id: Text, person_id: Text {
    entries.any(it => it.round_id == id and it.entry.id == person_id)
      == (ids.has(id) and db.is_contestant(id, person_id))
  })
    and entries.all_distinct(it => it.entry.id)
    and every it in entries { is_entry_in(db, user, it.round_id, it.group, it.entry) }
}

spec fn are_closed_groups(db: State, id: Text, ids: [Text]) -> Bool {
  round = db.rounds.row(id) else return false
  db.has_valid_series()
    and ids.all_distinct(it => it)
    and every it in ids { db.is_closed_group_of(it, round.series_id(id)) }
}

proof fn joined_groups(db: State, user: User, id: Text, ids: [Text], truths: [Bearing]) {
  require truths == db.saved_bearings(id)
  require every it in ids { group_entries(db, user, it, truths) returns _ }
  claim if are_closed_groups(db, id, ids) {
    are_entries_of(db, user, ids, ids.flat_map(it => group_entries(db, user, it, truths)))
  }

  if are_closed_groups(db, id, ids)
      and ids.last() is some(last)
      and db.rounds.row(id) is some(round) {
    (earlier, series_id) = (ids[..ids.size - 1], round.series_id(id))
    joined_groups(db, user, id, earlier, truths)
    valid_series.groups_agree(db, id, last, series_id)
    before = earlier.flat_map(it => group_entries(db, user, it, truths))
    added = group_entries(db, user, last, truths)
    prove are_entries_of(db, user, earlier, before)
    prove every it in before { not db.is_contestant(last, it.entry.id) } by {
      prove earlier.has(it.round_id) and db.is_contestant(it.round_id, it.entry.id)
      valid_series.nobody_plays_twice(db, it.round_id, last, series_id, it.entry.id)
    }

    prove (before + added).all_distinct(it => it.entry.id)
    prove are_entries_of(db, user, ids, before + added)
  }
}

proof fn ranking_keeps_entries(
  db: State,
  user: User,
  ids: [Text],
  entries: [OverallEntry],
  ranked: [OverallEntry],
) {
  require ranked.size == entries.size
  require every i, it in ranked {
    identical(it, OverallEntry { ..entries[i], standing: it.standing })
  }

  claim if are_entries_of(db, user, ids, entries) { are_entries_of(db, user, ids, ranked) }
}
