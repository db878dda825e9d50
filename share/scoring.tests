fn scored(pairs: [(Bearing, Bearing)]) -> Score {
  score(pairs.map(((guess, truth)) => Pointing { guess, truth }))
}

test "someone who is only turned around has no error left" {
  expect scored([(80, 350), (190, 100), (290, 200)])
    == Score { error: 270, turn: -90, turned_error: 0 }
  expect scored([(180, 0), (270, 90), (20, 200)])
    == Score { error: 540, turn: 180, turned_error: 0 }
}

test "one wild guess doesn't drag the turn away from the rest" {
  expect scored([(355, 5), (90, 100), (30, 200)])
    == Score { error: 190, turn: 10, turned_error: 160 }
}

test "of turns that fit equally well, the smallest is used, and clockwise first" {
  // Every turn from 20 to 40 leaves 60.
  expect scored([(0, 10), (90, 110), (180, 220), (270, 320)]).turn == 20
  expect scored([(10, 0), (110, 90), (220, 180), (320, 270)]).turn == -20

  // Turns of 120 and -120 both leave 240.
  expect scored([(0, 120), (0, 120), (0, 240), (0, 240)]).turn == 120
  expect scored([]) == Score { error: 0, turn: 0, turned_error: 0 }
}

// This counts its way around the dial, and shares no arithmetic with the code.
fn steps_apart(from: Int, to: Int) -> Int {
  var steps = 0
  while (from + steps - to) % 360 != 0 and (from - steps - to) % 360 != 0 { steps += 1 }
  steps
}

test "scores match a plain model" (pointings: [Pointing; 5]) {
  // Some best turn always puts one guess exactly on its landmark, so only those need trying.
  totals = pointings.map(anchor => {
    pointings.sum(it => steps_apart(it.guess + anchor.truth - anchor.guess, it.truth))
  })

  expect score(pointings).error == pointings.sum(it => steps_apart(it.guess, it.truth))
  expect totals.min() == score(pointings).turned_error
}

test "turning all of someone's answers doesn't change their error after turning" (
  pointings: [Pointing; 5],
  turn: Turn,
) {
  spun = pointings.map(it => Pointing { ..it, guess: turned(it.guess, turn) })
  expect score(spun).turned_error == score(pointings).turned_error
}

test "a verdict changes just past 20° for each landmark" {
  expect Score { error: 160, turn: 20, turned_error: 80 }.verdict(4) is :well_oriented
  expect Score { error: 161, turn: 21, turned_error: 80 }.verdict(4) is :turned_around
  expect Score { error: 161, turn: 90, turned_error: 81 }.verdict(4) is :layout_mixed_up
  expect Score { error: 162, turn: 21, turned_error: 81 }.verdict(4) is :turned_and_mixed_up
}
