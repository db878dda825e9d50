// The contest's two rankings.
import ../share/scoring { Score }

// `place` goes by the error as they pointed, and `turned_place` by the error after turning.
pub data Standing { score: Score, place: Int, turned_place: Int }

// Returns a standing for each score, in the same order. Someone who has no score gets no standing,
// and takes no place from anyone.
pub fn rank(scores: [Score?]) -> List<Standing?> {
  claim result.size == scores.size and every i, standing in result { standing?.score == scores[i] }
  claim are_placed_fairly(result)

  // Nobody is placed level with or behind someone who did worse, and a tie is never split.
  claim every first in result {
    every second in result {
      if first is some(a) and second is some(b) {
        (a.place < b.place) == (a.score.error < b.score.error)
          and (a.turned_place < b.turned_place) == (a.score.turned_error < b.score.turned_error)
      }
    }
  }

  scores.map(given => {
    score = try given
    some(Standing {
      score,
      place: 1 + scores.count(it => it is some(other) and other.error < score.error),
      turned_place: 1
        + scores.count(it => it is some(other) and other.turned_error < score.turned_error),
    })
  })
}

// In each ranking, a place is one more than the number of people who did better.
pub spec fn are_placed_fairly(standings: [Standing?]) -> Bool {
  every standing in standings {
    if standing is some(own) {
      own.place
          == 1 + standings.count(it => it is some(other) and other.score.error < own.score.error)
        and own.turned_place
          == 1 + standings.count(
            it => it is some(other) and other.score.turned_error < own.score.turned_error
          )
    }
  }
}

test "a tie shares a place, the next is skipped, and someone with no score takes none" {
  errors = [(90, 10), (30, 30), (30, 5), (200, 10)]
  var scores = errors.map(((error, turned_error)) => some(Score { error, turn: 1, turned_error }))
  scores.insert(1, none)
  standings = rank(scores)
  expect standings.map(it => it?.place) == [some(3), none, some(1), some(1), some(4)]
  expect standings.map(it => it?.turned_place) == [some(2), none, some(4), some(1), some(2)]
  expect rank([]).is_empty()
}
