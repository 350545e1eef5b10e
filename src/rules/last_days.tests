import ../sample_book { dessert, in_days, march, signed }

test "only an owner can change how long promises last" {
  rule = "only an owner can change how long promises last"
  expect verdict("olga", db => { db.lifetime = 21 }) is none
  expect verdict("mora", db => { db.lifetime = 21 }) == rule
}

test "a promise's cost, month or last day is replaced only by renewing it, on today's terms" {
  rule = "a promise's cost, month or last day is replaced only by renewing it, on today's terms"
  line = Event.renewed(in_days(60))
  expect editing("mateo", lapsed(), renewed(), line) is none
  for last_day in [none, some(march(10))] {
    expect editing("mateo", Promise { ..lapsed(), last_day }, renewed(), line) == rule
  }

  wrong: List<Promise> = [
    renewed(by: "mora"),
    Promise { ..renewed(), cost: 9 },
    Promise { ..renewed(), reminder: :reached },
    Promise { ..renewed(), month: lapsed().month },
    Promise { ..renewed(), last_day: in_days(61) },
    Promise { ..lapsed(), cost: 9 },
    Promise { ..lapsed(), month: dessert().month },
    Promise { ..lapsed(), last_day: in_days(60) },
  ]
  for promise in wrong { expect editing("mateo", lapsed(), promise, line) == rule }
  expect editing("mateo", lapsed(), Promise { ..renewed(), set_apart: ["honored"] }, :set_apart)
    == rule
  (was, promise) =
    (Promise { ..lapsed(), gesture_id: "retired" }, Promise { ..renewed(), gesture_id: "retired" })
  expect editing("mateo", was, promise, line) == rule
}

test "only whoever has its reminder gives a last day to a promise that has none" {
  rule = "a promise's cost, month or last day is replaced only by renewing it, on today's terms"
  (undated, line) = (reminding(:taken(signed("mora")), last_day: none), Event.reminded(in_days(60)))
  expect editing("mora", undated, dessert(), line) is none
  expect editing("mateo", undated, dessert(), line) == rule
  expect editing("mora", undated, reminding(:waiting), line) == rule
  expect editing("mora", undated, Promise { ..dessert(), reminder: :reached }, line) == rule
  expect editing("mora", reminding(:taken(signed("mora"))), dessert(), line) == rule
}
