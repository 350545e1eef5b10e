import time { YearMonth }
import ../sample_book { dessert, honored, in_days, signed }

test "only the manager who has the call promises" {
  rule = "only the manager who has the call promises, and on today's terms"
  expect saving("mora", "calling", dessert()) is none
  other = each("hugo", "mateo", "olga")
  expect saving(other, "calling", dessert(by: other)) == rule
  expect saving("mora", "calling", dessert(by: "mateo")) == rule
  expect saving("mora", "no such evening", dessert()) == rule
}

test "a promise is made at the menu's cost, from this month's budget" {
  rule = "only the manager who has the call promises, and on today's terms"
  wrong = each(
    Promise { ..dessert(), cost: 9 },
    Promise { ..dessert(), name: "Dinner" },
    Promise { ..dessert(), gesture_id: "retired" },
    Promise { ..dessert(), month: YearMonth { year: 2027, month: 4 } },
    honored("mora"),
  )

  expect saving("mora", "calling", wrong) == rule
}

test "a new promise lasts as long as the owner has set" {
  rule = "only the manager who has the call promises, and on today's terms"
  last_day = each(none, some(in_days(59)), some(in_days(61)))
  expect saving("mora", "calling", Promise { ..dessert(), last_day }) == rule
  expect saving("mora", "calling", Promise { ..dessert(), renewed: signed("mora") }) == rule
  expect saving("mora", "calling", Promise { ..dessert(), reminder: :reached }) == rule
}

test "a promise is never replaced" {
  expect saving("mateo", "promised", dessert(by: "mateo"))
    == "a promise is never replaced, and until it's honored only a manager edits it"
}

test "only a manager frees a promise, which changes nothing else of it" {
  rule = "a promise is never replaced, and until it's honored only a manager edits it"
  freed = Promise { ..dessert(), set_apart: ["honored"] }
  expect saving_held("mateo", freed, :set_apart) is none
  expect saving_held("hugo", freed, :set_apart) == rule
  expect saving_held("mateo", Promise { ..freed, name: "Dinner" }, :set_apart) == rule
}

test "only a manager renews a promise, which stays the same one" {
  rule = "a promise is never replaced, and until it's honored only a manager edits it"
  line = Event.renewed(in_days(60))
  expect editing("hugo", lapsed(), renewed(by: "hugo"), line) == rule
  expect editing("mateo", lapsed(), Promise { ..renewed(), made: signed("mateo") }, line) == rule
  expect editing("mateo", Promise { ..lapsed(), gesture_id: "retired" }, renewed(), line) == rule
}

test "only its manager or an owner takes a promise back, and never once it's honored" {
  rule = "only its manager or an owner takes a promise back, and never once it's honored"
  expect saving(each("mora", "olga"), "promised", none) is none
  expect saving(each("mateo", "hugo"), "promised", none) == rule
  expect saving("olga", "honored", none) == rule
}
