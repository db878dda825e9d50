// A series' overall results, which rank the contestants of all its closed groups together.
part proofs/joined_groups
part proofs/same_pool

import server/backend { User }
import server/private_rows
import ../share/angles { Bearing }
import ../share/scoring
import ./access
import ./ranking { Standing }
import ./results { Entry }
import ./round_names
import ./state { Round, State }

// `entry` is as it is in the results of that person's own group, and `standing` is among everyone.
pub data OverallEntry { round_id: Text, group: Int, entry: Entry, standing: Standing? = none }

// The entries are in the order of their groups.
pub data OverallResults { truths: List<Bearing>, entries: List<OverallEntry> }

// What the overall results have to be, given what's saved. It's what `Results.are_right` asks of
// one round, with the contestants of every closed group in the series of round `id`.
spec fn OverallResults.are_right(self, db: State, user: User, id: Str) -> Bool {
  round = db.rounds.row(id) else return false
  @truths == db.saved_bearings(id)
    and (every group_id: Text, person_id: Text {
      @entries.any(it => it.round_id == group_id and it.entry.id == person_id)
        == (db.is_closed_group_of(group_id, round.series_id(id))
          and db.is_contestant(group_id, person_id))
    })
    and @entries.all_distinct(it => it.entry.id)
    and (every it in @entries {
      is_entry_in(db, user, it.round_id, it.group, it.entry)
        and it.standing?.score == it.entry.standing?.score
    })
    and ranking.are_placed_fairly(@entries.map(it => it.standing))
}

// Whether these are that group's number, and that person's name, answers and score there.
spec fn is_entry_in(db: State, user: User, id: Text, group: Int, entry: Entry) -> Bool {
  opaque

  db.rounds.row(id)?.group() == group
    and entry.name == db.name_in(id, entry.id)
    and entry.is_me == (entry.id == user.id)
    and entry.guesses == db.saved_answers(id, entry.id)
    and scoring.is_score_for(entry.standing?.score, entry.guesses, db.saved_bearings(id))
}

pub data OwnPlaces { place: Int, turned_place: Int, ranked_count: Int }

// Whether these are that person's places among those entries, and how many of them are ranked.
spec fn OwnPlaces.are_from(self, entries: [OverallEntry], person_id: Str) -> Bool {
  @ranked_count == entries.count(it => it.standing is not none) and any it in entries {
    it.entry.id == person_id
      and it.standing?.place == @place
      and it.standing?.turned_place == @turned_place
  }
}

pub type Overall = everyone(OverallResults) | own(OwnPlaces)

// Whether that round's screen links to overall results.
export query is_offered(user: User, db: State, id: Text) -> Bool {
  access.overall_share(db, user, id) is not :nothing
}

// `id` is that of any closed group which the user may read.
export query get(user: User, db: State, id: Text) -> Overall? {
  claim succeeds == access.is_shown_to(db, user, id)

  // This reads other groups' answers, so it says exactly who is sent what.
  claim if succeeds and db.is_valid() and db.has_valid_series() {
    match access.overall_share(db, user, id) {
      :nothing => result is none
      :everyone => result is some(:everyone(all)) and all.are_right(db, user, id)
      :own_places => result is some(:own(places))
        and pool(db, user, id) returns all
        and all.are_right(db, user, id)
        and places.are_from(all.entries, user.id)
    }
  }

  match access.overall_share(db, user, id) {
    :nothing => none
    :own_places => own_places(pool(db, user, id).entries, user.id).map(it => Overall.own(it))
    :everyone => some(:everyone(pool(db, user, id)))
  }
}

fn own_places(entries: [OverallEntry], person_id: Str) -> OwnPlaces? {
  claim if result is some(places) { places.are_from(entries, person_id) }
  claim if result is none {
    not entries.any(it => it.entry.id == person_id)
      or entries.any(it => it.entry.id == person_id and it.standing is none)
  }

  standing = try entries.first_where(it => it.entry.id == person_id)?.standing
  OwnPlaces {
    place: standing.place,
    turned_place: standing.turned_place,
    ranked_count: entries.count(it => it.standing is not none),
  }
}

// This has answers that the user may not see, so only `get` decides how much of it they're sent.
fn pool(db: State, user: User, id: Str) -> OverallResults {
  claim if db.rounds.row(id)?.stage == :closed and access.is_shown_to(db, user, id) { succeeds }
  claim if succeeds and db.has_valid_series() { result.are_right(db, user, id) }

  series_id = access.round(db, user, id).series_id(id)
  truths = access.true_bearings(db, user, id)
  ids = db.closed_group_ids(series_id)
  entries = ids.flat_map(it => group_entries(db, user, it, truths))
  proof joined_groups(db, user, id, ids, truths)
  ranked = ranked_together(entries)
  proof ranking_keeps_entries(db, user, ids, entries, ranked)
  OverallResults { truths, entries: ranked }
}

fn ranked_together(entries: [OverallEntry]) -> List<OverallEntry> {
  claim result.size == entries.size and every i, it in result {
    identical(it, OverallEntry { ..entries[i], standing: it.standing })
      and it.standing?.score == it.entry.standing?.score
  }

  claim ranking.are_placed_fairly(result.map(it => it.standing))

  standings = ranking.rank(entries.map(it => it.entry.standing?.score))
  List.filled_by(entries.size, i => OverallEntry { ..entries[i], standing: standings[i] })
}

fn group_entries(db: State, user: User, id: Str, truths: [Bearing]) -> List<OverallEntry> {
  claim every person_id: Text {
    result.any(it => it.entry.id == person_id) == db.is_contestant(id, person_id)
  }

  claim result.all_distinct(it => it.entry.id)
  claim every it in result { it.round_id == id }
  claim if truths == db.saved_bearings(id) {
    every it in result { is_entry_in(db, user, id, it.group, it.entry) }
  }

  round = db.rounds.get(id) else panic("it's one of the series' groups")
  people = db.contestant_ids(id, round)
  entries = people.map(person_id => unranked_entry(db, user, id, round, person_id, truths.size))
  results.with_standings(entries, truths)
    .map(entry => OverallEntry { round_id: id, group: round.group(), entry })
}

fn unranked_entry(
  db: State,
  user: User,
  id: Str,
  round: Round,
  person_id: Str,
  landmark_count: Size,
) -> Entry {
  Entry {
    id: person_id,
    name: round_names.of(db, id, round, person_id),
    is_me: person_id == user.id,
    guesses: List.filled_by(landmark_count, position => {
      saved = try db.guesses.get((id, person_id, position))
      saved.read(private_rows.read_as(person_id))
    }),
  }
}
