// These tests break each rule on purpose. The mutations never do, so nothing else would notice if a
// rule were weakened or removed.
import time { Date }
import ../share/complaints { Complaint, TableNumber }
import ./rows { Call, Honor }

fn march(day: Int) -> Date { Date.of(2027, 3, day) else panic("March has no such day") }

// Every change here is made on the 10th of March.
fn now() -> Moment { march(10).start_of_day() + 23h }

fn signed(by: Str) -> Stamp { Stamp { by, at: now() } }

fn evening(day: Int, by: Str = "hugo", call: Call = :waiting) -> Evening {
  complaint = Complaint { day: march(day), table_number: 4, problem: :steak, story: "Burnt." }
  Evening { guest_id: "marta", complaint, recorded: signed(by), call }
}

fn dessert(by: Str = "mora") -> Promise {
  month = march(1).year_month()
  Promise { gesture_id: "dessert", name: "Dessert", cost: 10, month, made: signed(by) }
}

fn honored(by: Str, day: Int = 10) -> Promise {
  Promise { ..dessert(), honored: Honor { day: march(day), recorded: signed(by) } }
}

// Saves a promise and keeps its month's total right, with none of a mutation's checks.
fn force_promise(edit db: State, id: Str, promise: Promise?) {
  if db.promises.get(id) is some(previous) {
    _ = db.months.update(previous.month, it => { it.promised -= previous.cost })
    db.promises.remove(id)
  }

  next = promise else return
  month = db.month(next.month)
  db.months.put(next.month, Month { ..month, promised: month.promised + next.cost })
  db.promises.put(id, next)
}

// Marta has had three bad evenings, and Mora has taken each call. The first has no gesture yet. A
// week later, one has a promise, and the next one's promise has been honored.
fn sample() -> State {
  var db = State {}
  db.guests.put("marta", Guest { name: "Marta", last_four: "5678" })
  db.contacts.put("marta", Private("managers", Contact { phone: "4321-5678" }))
  db.evenings.put("calling", evening(1, call: :taken(signed("mora"))))
  db.history.put(("calling", "1"), Line { stamp: signed("hugo"), event: :recorded })
  db.gestures.put("dessert", Gesture { name: "Dessert", cost: 10 })
  db.gestures.put("retired", Gesture { name: "Cigar", cost: 10, is_offered: false })
  db.months.put(march(1).year_month(), Month { budget: 100, promised: 0 })
  db.evenings.put("promised", evening(8, call: :taken(signed("mora"))))
  force_promise(edit db, "promised", dessert())
  db.evenings.put("honored", evening(9, call: :taken(signed("mora"))))
  force_promise(edit db, "honored", honored("hugo"))
  db.visits.put(("marta", march(4)), Visit { bill: none, recorded: signed("hugo") })
  db
}

table role_of(user_id: Str) -> Role {
  "olga"            => :owner
  "mora" or "mateo" => :manager
  else              => :host
}

// Returns whether the rules let this person make the edit.
fn is_allowed(user_id: Str, make_edit: fn(edit State)) -> Bool {
  is_allowed_on(sample(), user_id, make_edit)
}

fn is_allowed_on(before: State, user_id: Str, make_edit: fn(edit State)) -> Bool {
  var after = copy before, tx = saved_state.fake_tx(user_id, now(), role_of(user_id).rank())
  make_edit(edit after)
  saved_state.run_rules(before, after, edit tx)
  tx.broken_rule is none
}

test "only a manager can set someone else's name" {
  expect is_allowed("hugo", db => db.names.put("hugo", "Hugo"))
  expect not is_allowed("hugo", db => db.names.put("mora", "Mora"))
  expect is_allowed("mora", db => db.names.put("hugo", "Hugo"))
}

test "only an owner can change the menu" {
  wine = Gesture { name: "Wine", cost: 30 }
  expect is_allowed("olga", db => db.gestures.put("wine", wine))
  expect not is_allowed("mora", db => db.gestures.put("wine", wine))
}

test "only a manager can correct a guest" {
  renamed = Guest { name: "Martha", last_four: "5678" }
  expect is_allowed("mora", db => db.guests.put("marta", renamed))
  expect not is_allowed("hugo", db => db.guests.put("marta", renamed))
  expect not is_allowed("hugo", db => db.contacts.remove("marta"))
}

test "an evening stays in the book, under its guest and whoever recorded it" {
  expect is_allowed("hugo", db => db.evenings.put("new", evening(5)))
  expect not is_allowed("mora", db => db.evenings.put("new", evening(5)))
  expect not is_allowed("olga", db => db.evenings.remove("calling"))
  expect not is_allowed("olga", db => _ =
    db.evenings.update("calling", it => { it.guest_id = "x" }))
  expect not is_allowed("olga", db => db.evenings.put("calling", evening(1, by: "olga")))
}

test "an evening isn't recorded before it happens" {
  expect is_allowed("hugo", db => db.evenings.put("new", evening(10)))
  expect not is_allowed("hugo", db => db.evenings.put(each("new", "calling"), evening(11)))
}

test "only managers handle calls, each in their own name" {
  taken = evening(1, call: :taken(signed("mateo")))
  expect is_allowed("mateo", db => db.evenings.put("calling", taken))
  expect not is_allowed("mora", db => db.evenings.put("calling", taken))
  expect not is_allowed("hugo", db => db.evenings.put("calling", evening(1)))
  expect not is_allowed("hugo", db => db.evenings.put("new", evening(5, call: :closed(:apology))))
}

test "the history is only added to, in one's own name" {
  line = Line { stamp: signed("olga"), event: :no_answer }
  expect is_allowed("olga", db => db.history.put(("calling", "2"), line))
  expect not is_allowed("mora", db => db.history.put(("calling", "2"), line))
  expect not is_allowed("olga", db => db.history.put(("calling", "1"), line))
  expect not is_allowed("olga", db => db.history.remove(("calling", "1")))
}

test "a visit is recorded once it has happened, and removed by its recorder or a manager" {
  visit = Visit { bill: 90, recorded: signed("hugo") }
  expect is_allowed("hugo", db => db.visits.put(("marta", march(10)), visit))
  expect not is_allowed("hugo", db => db.visits.put(("marta", march(each(4, 11))), visit))
  expect not is_allowed("hana", db => db.visits.put(("marta", march(10)), visit))
  expect is_allowed(each("hugo", "mora"), db => db.visits.remove(("marta", march(4))))
  expect not is_allowed("hana", db => db.visits.remove(("marta", march(4))))
}

// ## Promises

fn may_save(user_id: Str, evening_id: Str, promise: Promise?) -> Bool {
  is_allowed(user_id, db => force_promise(edit db, evening_id, promise))
}

test "only the manager who has the call promises" {
  expect may_save("mora", "calling", dessert())
  other = each("hugo", "mateo", "olga")
  expect not may_save(other, "calling", dessert(by: other))
  expect not may_save("mora", "calling", dessert(by: "mateo"))
  expect not may_save("mora", "no such evening", dessert())
}

test "a promise is made at the menu's cost, from this month's budget" {
  wrong = each(
    Promise { ..dessert(), cost: 9 },
    Promise { ..dessert(), gesture_id: "retired" },
    Promise { ..dessert(), month: YearMonth { year: 2027, month: 4 } },
    honored("mora"),
  )

  expect not may_save("mora", "calling", wrong)
}

// Beto has had a gesture for his evening, and now Mora promises one for Marta's, of 1 March at
// table 4.
fn may_promise_beside(
  beto: Guest = Guest { name: "Beto", last_four: "0002" },
  contact: Contact = Contact { phone: "4000-0002" },
  other: Evening = betos(1),
  set_apart: List<Text> = [],
  line_under: Text? = none,
) -> Bool {
  var before = sample()
  before.guests.put("beto", beto)
  before.contacts.put("beto", Private("managers", contact))
  before.evenings.put("beto's", other)
  force_promise(edit before, "beto's", dessert())
  is_allowed_on(before, "mora", db => {
    force_promise(edit db, "calling", Promise { ..dessert(), set_apart })
    if line_under is some(id) {
      db.history.put((id, "2"), Line { stamp: signed("mora"), event: :set_apart })
    }
  })
}

fn betos(day: Int, table_number: TableNumber = 5) -> Evening {
  complaint = Complaint { ..evening(day).complaint, table_number }
  Evening { ..evening(day), guest_id: "beto", complaint }
}

test "a promise sets apart each similar evening that has a gesture" {
  expect may_promise_beside()
  expect not may_promise_beside(other: betos(1, table_number: 4))
  expect may_promise_beside(other: betos(2, table_number: 4))
  expect not may_promise_beside(other: evening(7))

  renamed = Guest { name: "Beto", last_four: "0002", former_names: ["MARTA"] }
  expect not may_promise_beside(beto: each(renamed, Guest { name: "marta", last_four: "0002" }))
  expect may_promise_beside(beto: renamed, other: betos(2))

  renumbered = Contact { phone: "4000-0002", former_phones: ["15 4321 5678"] }
  expect not may_promise_beside(contact: renumbered, other: betos(each(1, 7)))
  expect may_promise_beside(contact: renumbered, other: betos(8))

  expect may_promise_beside(other: evening(7), set_apart: ["beto's"], line_under: "calling")
  expect not may_promise_beside(other: evening(7), set_apart: ["promised"], line_under: "calling")
}

test "two similar evenings can't get their gestures in one change" {
  var before = sample()
  before.evenings.put("again", Evening {
    ..betos(1, table_number: 4),
    call: :taken(signed("mora")),
  })

  expect is_allowed_on(before, "mora", db => force_promise(edit db, "again", dessert()))
  expect not is_allowed_on(before, "mora", db => {
    for id in ["calling", "again"] { force_promise(edit db, id, dessert()) }
  })
}

test "the history says who set a similar evening apart" {
  expect not may_promise_beside(other: evening(7), set_apart: ["beto's"])
  expect not may_promise_beside(other: evening(7), set_apart: ["beto's"], line_under: "beto's")
}

test "a promise is never replaced, and is honored only once" {
  expect not may_save("mateo", "promised", dessert(by: "mateo"))
  expect may_save("hana", "promised", honored("hana"))
  expect not may_save("hana", "promised", Promise { ..honored("hana"), name: "Dinner" })
  expect not may_save("hana", "promised", honored("hana", day: each(9, 11)))
  expect not may_save("hana", "promised", honored("hugo"))
  expect not may_save("hana", "honored", honored("hana"))
  expect not may_save("olga", "honored", dessert())
}

test "only its manager or an owner takes a promise back, and never once it's honored" {
  expect may_save(each("mora", "olga"), "promised", none)
  expect not may_save(each("mateo", "hugo"), "promised", none)
  expect not may_save("olga", "honored", none)
}

test "an evening that has a gesture can't be changed" {
  moved = evening(5, call: :taken(signed("mora")))
  expect is_allowed("mora", db => db.evenings.put("calling", moved))
  expect not is_allowed("mora", db => db.evenings.put("promised", moved))
}

test "only an owner sets a budget, and not for a month that's over" {
  (february, april) = (YearMonth { year: 2027, month: 2 }, YearMonth { year: 2027, month: 4 })
  raised = Month { budget: 500, promised: 0 }
  expect is_allowed("olga", db => db.months.put(april, raised))
  expect not is_allowed("mora", db => db.months.put(april, raised))
  expect not is_allowed("olga", db => db.months.put(february, raised))
}

test "a month's total is the sum of its promises" {
  expect not is_allowed("mora", db => db.promises.put("calling", dessert()))
}

test "a budget carries on to later months, and what was promised doesn't" {
  expect sample().month(YearMonth { year: 2028, month: 1 }) == Month { budget: 100, promised: 0 }
  expect sample().month(YearMonth { year: 2027, month: 2 }) == Month { budget: 0, promised: 0 }
}
