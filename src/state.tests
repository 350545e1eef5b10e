// These tests break each rule on purpose. The mutations never do, so nothing else would notice if a
// rule were weakened or removed.
import time { Date }
import ../share/complaints { Complaint }
import ./rows { Call, Stamp }

fn march(day: Int) -> Date { Date.of(2027, 3, day) else panic("March has no such day") }

// Every change here is made on the 10th of March.
fn now() -> Moment { march(10).start_of_day() + 23h }

fn stamp(by: Str) -> Stamp { Stamp { by, at: now() } }

fn evening(day: Int, by: Str = "hugo", call: Call = :waiting) -> Evening {
  complaint = Complaint { day: march(day), table_number: 4, problem: :steak, story: "Burnt." }
  Evening { guest_id: "marta", complaint, recorded: stamp(by), call }
}

// Marta has had a bad evening, and Mora has taken the call.
fn sample() -> State {
  var db = State {}
  db.guests.put("marta", Guest { name: "Marta", last_four: "5678" })
  db.contacts.put("marta", Private("managers", Contact { phone: "4321-5678" }))
  db.evenings.put("calling", evening(1, call: :taken(stamp("mora"))))
  db.history.put(("calling", "1"), Line { stamp: stamp("hugo"), event: :recorded })
  db
}

table role_of(user_id: Str) -> Role {
  "olga"            => :owner
  "mora" or "mateo" => :manager
  else              => :host
}

// Returns whether the rules let this person make the edit.
fn is_allowed(user_id: Str, make_edit: fn(edit State)) -> Bool {
  before = sample()
  var after = copy before, tx = saved_state.fake_tx(user_id, now(), role_of(user_id).rank())
  make_edit(edit after)
  saved_state.run_rules(before, after, edit tx)
  tx.broken_rule is none
}

test "only a manager can set someone else's name" {
  expect is_allowed("hugo", db => db.names.put("hugo", "Hugo"))
  expect not is_allowed("hugo", db => db.names.put("mora", "Mora"))
  expect is_allowed("mora", db => db.names.put("hugo", "Hugo"))
}

test "only an owner can change the menu" {
  wine = Gesture { name: "Wine", cost: 30 }
  expect is_allowed("olga", db => db.gestures.put("wine", wine))
  expect not is_allowed("mora", db => db.gestures.put("wine", wine))
}

test "only a manager can correct a guest" {
  renamed = Guest { name: "Martha", last_four: "5678" }
  expect is_allowed("mora", db => db.guests.put("marta", renamed))
  expect not is_allowed("hugo", db => db.guests.put("marta", renamed))
  expect not is_allowed("hugo", db => db.contacts.remove("marta"))
}

test "an evening stays in the book, under its guest and whoever recorded it" {
  expect is_allowed("hugo", db => db.evenings.put("new", evening(9)))
  expect not is_allowed("mora", db => db.evenings.put("new", evening(9)))
  expect not is_allowed("olga", db => db.evenings.remove("calling"))
  expect not is_allowed("olga", db => _ =
    db.evenings.update("calling", it => { it.guest_id = "x" }))
  expect not is_allowed("olga", db => db.evenings.put("calling", evening(1, by: "olga")))
}

test "an evening isn't recorded before it happens" {
  expect is_allowed("hugo", db => db.evenings.put("new", evening(10)))
  expect not is_allowed("hugo", db => db.evenings.put(each("new", "calling"), evening(11)))
}

test "only managers handle calls, each in their own name" {
  taken = evening(1, call: :taken(stamp("mateo")))
  expect is_allowed("mateo", db => db.evenings.put("calling", taken))
  expect not is_allowed("mora", db => db.evenings.put("calling", taken))
  expect not is_allowed("hugo", db => db.evenings.put("calling", evening(1)))
  expect not is_allowed("hugo", db => db.evenings.put("new", evening(9, call: :closed(:apology))))
}

test "the history is only added to, in one's own name" {
  line = Line { stamp: stamp("olga"), event: :no_answer }
  expect is_allowed("olga", db => db.history.put(("calling", "2"), line))
  expect not is_allowed("mora", db => db.history.put(("calling", "2"), line))
  expect not is_allowed("olga", db => db.history.put(("calling", "1"), line))
  expect not is_allowed("olga", db => db.history.remove(("calling", "1")))
}
