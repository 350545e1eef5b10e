import ./house { date }

fn in_march(paid: [Int], gestures: [Int]) -> Returns {
  Returns {
    paid_days: paid.map(day => date(3, day)),
    gesture_days: gestures.map(day => date(3, day)),
  }
}

test "a paid visit before the gesture, or on its day, doesn't win a guest back" {
  expect in_march([], [10]).won_back_on(date(3, 10)) is none
  expect in_march([9, 10], [10]).won_back_on(date(3, 10)) is none
}

test "the first later visit wins them back, in whatever order the visits were recorded" {
  expect in_march([25, 9, 11, 18], [10]).won_back_on(date(3, 10)) == date(3, 11)
}

test "a visit with a second gesture isn't at full price" {
  expect in_march([17], [10, 17]).won_back_on(date(3, 10)) is none
  expect in_march([17, 24], [10, 17]).won_back_on(date(3, 10)) == date(3, 24)
}

test "a later month is later, even on an earlier day of it" {
  returns = Returns { paid_days: [date(4, 2), date(2, 28)], gesture_days: [] }
  expect returns.won_back_on(date(3, 10)) == date(4, 2)
}
