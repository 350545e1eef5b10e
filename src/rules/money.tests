import time { YearMonth }
import ../rows { Gesture, Month }
import ../sample_book { dessert }

test "only an owner can change the menu" {
  rule = "only an owner can change the menu"
  wine = Gesture { name: "Wine", cost: 30 }
  expect verdict("olga", db => db.gestures.put("wine", wine)) is none
  expect verdict("mora", db => db.gestures.put("wine", wine)) == rule
}

test "only an owner sets a budget, and not for a month that's over" {
  rule = "only an owner sets a budget, and not for a month that's over"
  (february, april) = (YearMonth { year: 2027, month: 2 }, YearMonth { year: 2027, month: 4 })
  raised = Month { budget: 500, promised: 0 }
  expect verdict("olga", db => db.months.put(april, raised)) is none
  expect verdict("mora", db => db.months.put(april, raised)) == rule
  expect verdict("olga", db => db.months.put(february, raised)) == rule
}

test "a month's total is the sum of its promises" {
  rule = "a month's total is the sum of its promises"
  lines: List<(Text, Event)> = [("calling", :promised("Dessert"))]
  expect verdict("mora", db => db.promises.put("calling", dessert()), lines: lines) == rule
}
