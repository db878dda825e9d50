// A closed round's results. They're worked out afresh from the answers, which can no longer change.
import server/backend { User }
import ../share/angles { Bearing }
import ../share/scoring { Score }
import ./access
import ./ranking { Standing }
import ./rounds
import ./state { State }

// Someone who didn't answer every landmark has no standing.
pub data Entry {
  key id: Text,
  name: Text,
  is_me: Bool,
  guesses: List<Bearing?>,
  standing: Standing? = none,
}

// The entries are in alphabetical order.
pub data Results { truths: List<Bearing>, entries: List<Entry> }

// What a round's results have to be, given what's saved.
pub spec fn Results.are_right(self, db: State, user: User, id: Str) -> Bool {
  @truths == db.saved_bearings(id)
    // Everyone who gave an answer and isn't struck out is listed once, and nobody else is.
    and (every person_id: Text {
      @entries.any(it => it.id == person_id) == db.is_contestant(id, person_id)
    })
    and @entries.all_distinct(it => it.id)
    and (every entry in @entries {
      entry.name == db.name_in(id, entry.id)
        and entry.is_me == (entry.id == user.id)
        and entry.guesses == db.saved_answers(id, entry.id)
        and scoring.is_score_for(entry.standing?.score, entry.guesses, @truths)
    })
    and ranking.are_placed_fairly(@entries.map(it => it.standing))
}

pub fn of(db: State, user: User, id: Str) -> Results {
  claim if db.rounds.row(id)?.stage == :closed and access.is_shown_to(db, user, id) { succeeds }
  claim if succeeds { result.are_right(db, user, id) }

  truths = access.true_bearings(db, user, id)
  entries = rounds.players(db, user, id).map(player => Entry {
    id: player.id,
    name: player.name,
    is_me: player.id == user.id,
    guesses: access.guesses(db, user, id, player.id),
  })

  prove every person_id: Text {
    entries.any(it => it.id == person_id) == db.is_contestant(id, person_id)
  }

  Results { truths, entries: with_standings(entries, truths) }
}

pub fn with_standings(entries: [Entry], truths: [Bearing]) -> List<Entry> {
  claim result.size == entries.size and every i, entry in result {
    identical(entry, Entry { ..entries[i], standing: entry.standing })
      and scoring.is_score_for(entry.standing?.score, entry.guesses, truths)
  }

  claim ranking.are_placed_fairly(result.map(it => it.standing))

  standings = ranking.rank(entries.map(it => scoring.score_answers(it.guesses, truths)))
  List.filled_by(entries.size, i => Entry { ..entries[i], standing: standings[i] })
}

// Returns none unless the user answered every landmark.
pub fn own_score(db: State, user: User, id: Str) -> Score? {
  claim if db.rounds.row(id)?.stage == :closed and access.is_shown_to(db, user, id) { succeeds }
  claim if succeeds {
    scoring.is_score_for(result, db.saved_answers(id, user.id), db.saved_bearings(id))
  }

  truths = access.true_bearings(db, user, id)
  scoring.score_answers(access.guesses(db, user, id, user.id), truths)
}
