test "an error is measured the short way around" {
  expect error_between(359, 1) == 2 and error_between(1, 359) == 2
  expect error_between(10, 190) == 180
  expect error_between(10, 191) == 179
  expect error_between(40, 75) == 35
}

test "a turn is clockwise if it's positive, and wraps at north" {
  expect turned(350, 20) == 10 and turned(10, -20) == 350
  expect turn_between(350, 10) == 20 and turn_between(10, 350) == -20
  expect turn_between(270, 90) == 180
}
