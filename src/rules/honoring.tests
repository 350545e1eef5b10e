import ../sample_book { dessert, honored, in_days, march, now }

test "a gesture is honored in one's own name, which changes nothing else of it" {
  rule = "a gesture is honored in one's own name, which changes nothing else of it"
  expect saving("hana", "promised", honored("hana")) is none
  expect saving("hana", "promised", Promise { ..honored("hana"), name: "Dinner" }) == rule
  expect saving("hana", "promised", honored("hugo")) == rule
  freed_too = Promise { ..honored("hugo"), set_apart: ["honored"] }
  expect saving_held("hugo", freed_too, :set_apart) == rule
}

test "a gesture is honored only once" {
  rule = "a gesture is honored only once, and then only its day can change"
  expect saving("hana", "honored", Promise { ..honored("hana"), set_apart: ["promised"] }) == rule
  expect saving("olga", "honored", Promise { ..dessert(), set_apart: ["promised"] }) == rule
}

test "a gesture is honored for a day from its promise until today" {
  expect saving("hana", "promised", honored("hana", day: each(9, 11)))
    == "a gesture is honored for a day from its promise until today"
}

fn honoring(user_id: Str, was: Promise, day: Int) -> Text? {
  promise = Promise { ..was, honored: honored(user_id, day: day).honored }
  editing(user_id, was, promise, :honored(march(day)))
}

test "only a manager honors a lapsed promise" {
  expect honoring("mateo", lapsed(), 9) is none
  expect honoring("hugo", lapsed(), 9) == "only a manager honors a lapsed promise"
  expect honoring("hugo", Promise { ..lapsed(), last_day: each(none, some(march(10))) }, 10) is none
}

test "no gesture is honored for a day after its last, or before its latest renewal" {
  rule = "no gesture is honored for a day after its last, or before its latest renewal"
  expect honoring("olga", lapsed(), 10) == rule
  expect honoring("olga", renewed(), 9) == rule
  expect honoring("hugo", renewed(), 10) is none
}

fn correcting(user_id: Str, was: Promise, promise: Promise) -> Text? {
  editing(user_id, was, promise, :day_corrected(march(8), promise.honored?.day else march(8)))
}

test "only whoever honored a gesture, or a manager, corrects its day" {
  expect correcting(each("hugo", "mateo", "olga"), served(), served(day: march(6))) is none
  expect correcting("hana", served(), served(day: march(6)))
    == "only whoever honored a gesture, or a manager, corrects its day"
}

test "correcting a gesture's day changes nothing else of it" {
  corrected = served(day: march(6))
  wrong = each(
    Promise { ..corrected, honored: none },
    Promise { ..corrected, honored: honored("olga", day: 6).honored },
    Promise { ..corrected, cost: 9 },
    Promise { ..corrected, month: dessert().month },
    Promise { ..corrected, last_day: march(9) },
  )
  expect correcting("olga", served(), wrong)
    == "a gesture is honored only once, and then only its day can change"
}

test "a corrected day is one that the gesture could have been honored for" {
  for day in [in_days(-23), in_days(1)] {
    expect correcting("olga", served(), served(day: day))
      == "a gesture is honored for a day from its promise until today"
  }

  rule = "no gesture is honored for a day after its last, or before its latest renewal"
  renewal = Stamp { by: "mateo", at: now() - 24h * 3 }
  was = Promise { ..served(), renewed: renewal, last_day: march(9) }
  for day in 6..=10 {
    expect correcting("olga", was, Promise { ..was, honored: served(day: march(day)).honored })
      == if 7 <= day <= 9 { none } else { rule }
  }
}
