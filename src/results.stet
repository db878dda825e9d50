// A closed round's results. They're worked out afresh from the answers, which can no longer change.
import server/backend { User }
import ../share/angles { Bearing }
import ../share/scoring { Score }
import ./access
import ./ranking { Standing }
import ./rounds
import ./state { State }

// Someone who didn't answer every landmark has no standing.
pub data Entry {
  key id: Text,
  name: Text,
  is_me: Bool,
  guesses: List<Bearing?>,
  standing: Standing? = none,
}

// The entries are in alphabetical order.
pub data Results { truths: List<Bearing>, entries: List<Entry> }

pub fn of(db: State, user: User, id: Str) -> Results {
  truths = access.true_bearings(db, user, id)
  var entries = rounds.players(db, user, id).map(player => Entry {
    id: player.id,
    name: player.name,
    is_me: player.id == user.id,
    guesses: access.guesses(db, user, id, player.id),
  })

  var finishers = List<Size>(), scores = List<Score>()
  for index, entry in entries {
    pointings = scoring.paired(entry.guesses, truths) else continue
    scores.push(scoring.score(pointings))
    finishers.push(index)
  }

  for i, standing in ranking.rank(scores) { entries[finishers[i]].standing = standing }
  Results { truths, entries }
}

// Returns none unless the user answered every landmark.
pub fn own_score(db: State, user: User, id: Str) -> Score? {
  truths = access.true_bearings(db, user, id)
  scoring.score(try scoring.paired(access.guesses(db, user, id, user.id), truths))
}
