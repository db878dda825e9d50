// A series' overall results, which rank the contestants of all its closed groups together.
import server/backend { User }
import server/private_rows
import ../share/angles { Bearing }
import ./access
import ./ranking { Standing }
import ./results { Entry }
import ./round_names
import ./state { State }

// `entry` is as it is in the results of that person's own group, and `standing` is among everyone.
pub data OverallEntry { round_id: Text, group: Int, entry: Entry, standing: Standing? = none }

// The entries are in the order of their groups.
pub data OverallResults { truths: List<Bearing>, entries: List<OverallEntry> }

pub data OwnPlaces { place: Int, turned_place: Int, ranked_count: Int }

pub type Overall = everyone(OverallResults) | own(OwnPlaces)

// Whether that round's screen links to overall results.
export query is_offered(user: User, db: State, id: Text) -> Bool {
  access.overall_share(db, user, id) is not :nothing
}

// `id` is that of any closed group which the user may read.
export query get(user: User, db: State, id: Text) -> Overall? {
  match access.overall_share(db, user, id) {
    :nothing => none
    :own_places => own_places(pool(db, user, id).entries, user.id).map(it => Overall.own(it))
    :everyone => some(:everyone(pool(db, user, id)))
  }
}

fn own_places(entries: [OverallEntry], person_id: Str) -> OwnPlaces? {
  standing = try entries.first_where(it => it.entry.id == person_id)?.standing
  OwnPlaces {
    place: standing.place,
    turned_place: standing.turned_place,
    ranked_count: entries.count(it => it.standing is not none),
  }
}

// This has answers that the user may not see, so only `get` decides how much of it they're sent.
fn pool(db: State, user: User, id: Str) -> OverallResults {
  series_id = access.round(db, user, id).series_id(id)
  truths = access.true_bearings(db, user, id)
  entries = db.closed_group_ids(series_id).flat_map(it => group_entries(db, user, it, truths))
  OverallResults { truths, entries: ranked_together(entries) }
}

fn ranked_together(entries: [OverallEntry]) -> List<OverallEntry> {
  standings = ranking.rank(entries.map(it => it.entry.standing?.score))
  List.filled_by(entries.size, i => OverallEntry { ..entries[i], standing: standings[i] })
}

fn group_entries(db: State, user: User, id: Str, truths: [Bearing]) -> List<OverallEntry> {
  round = db.rounds.get(id) else panic("it's one of the series' groups")
  people = Set.of(db.counted_keys(id, round).map(key => copy key.1)).keys()
  entries = people.map(person_id => Entry {
    id: person_id,
    name: round_names.of(db, id, round, person_id),
    is_me: person_id == user.id,
    guesses: List.filled_by(truths.size, position => {
      saved = try db.guesses.get((id, person_id, position))
      saved.read(private_rows.read_as(person_id))
    }),
  })

  results.with_standings(entries, truths)
    .map(entry => OverallEntry { round_id: id, group: round.group(), entry })
}
