// The contest's two rankings.
import ../share/scoring { Score }

// `place` goes by the error as they pointed, and `turned_place` by the error after turning.
pub data Standing { score: Score, place: Int, turned_place: Int }

// Returns a standing for each score, in the same order.
pub fn rank(scores: [Score]) -> List<Standing> {
  claim result.size == scores.size
  claim every i, standing in result {
    standing.score == scores[i]
      and standing.place == 1 + scores.count(it => it.error < scores[i].error)
      and standing.turned_place == 1 + scores.count(it => it.turned_error < scores[i].turned_error)
  }

  // Nobody is placed level with or behind someone who did worse, and a tie is never split.
  claim every a in result {
    every b in result {
      (a.place < b.place) == (a.score.error < b.score.error)
        and (a.turned_place < b.turned_place) == (a.score.turned_error < b.score.turned_error)
    }
  }

  scores.map(score => Standing {
    score,
    place: 1 + scores.count(other => other.error < score.error),
    turned_place: 1 + scores.count(other => other.turned_error < score.turned_error),
  })
}

test "a tie shares a place, and the next is skipped" {
  errors = [(90, 10), (30, 30), (30, 5), (200, 10)]
  standings = rank(errors.map(((error, turned_error)) => Score { error, turn: 1, turned_error }))
  expect standings.map(it => it.place) == [3, 1, 1, 4]
  expect standings.map(it => it.turned_place) == [2, 4, 1, 2]
  expect rank([]).is_empty()
}
