// A small book that's built row by row, for tests that need what no mutation would save.
import time { Date }
import server/private_rows { Private }
import ../share/complaints { Complaint }
import ../share/phones { Phone }
import ./rows { Call, Contact, Evening, Gesture, Guest, Honor, Line, Month, Promise, Stamp, Visit }
import ./state { State }

pub fn march(day: Int) -> Date { Date.of(2027, 3, day) else panic("March has no such day") }

// Every change to it is made on the 10th of March.
pub fn now() -> Moment { march(10).start_of_day() + 23h }

pub fn in_days(count: Int) -> Date {
  march(10).plus_days(count) else panic("that's in the calendar")
}

pub fn signed(by: Str) -> Stamp { Stamp { by, at: now() } }

pub fn evening(day: Int, by: Str = "hugo", call: Call = :waiting) -> Evening {
  complaint = Complaint { day: march(day), table_number: 4, problem: :steak, story: "Burnt." }
  Evening { guest_id: "marta", complaint, recorded: signed(by), call }
}

pub fn sealed(phone: Phone, former_phones: List<Phone> = []) -> Private<Contact> {
  Private("managers", Contact { phone, former_phones })
}

pub fn dessert(by: Str = "mora") -> Promise {
  month = march(1).year_month()
  Promise {
    gesture_id: "dessert",
    name: "Dessert",
    cost: 10,
    month,
    made: signed(by),
    last_day: in_days(60),
  }
}

pub fn honored(by: Str, day: Int = 10) -> Promise {
  Promise { ..dessert(), honored: Honor { day: march(day), recorded: signed(by) } }
}

// Saves a promise and keeps its month's total right, with none of a mutation's checks.
pub fn force_promise(edit db: State, id: Str, promise: Promise?) {
  if db.promises.get(id) is some(previous) {
    _ = db.months.update(previous.month, it => { it.promised -= previous.cost })
    db.promises.remove(id)
  }

  next = promise else return
  month = db.month(next.month)
  db.months.put(next.month, Month { ..month, promised: month.promised + next.cost })
  db.promises.put(id, next)
}

// Marta has had three bad evenings, and Mora has taken each call. The first has no gesture yet. A
// week later, one has a promise, and the next one's promise has set it apart and been honored.
pub fn sample() -> State {
  var db = State {}
  db.guests.put("marta", Guest { name: "Marta", last_four: "5678" })
  db.contacts.put("marta", sealed("4321-5678"))
  db.evenings.put("calling", evening(1, call: :taken(signed("mora"))))
  db.history.put(("calling", "1"), Line { stamp: signed("hugo"), event: :recorded })
  db.gestures.put("dessert", Gesture { name: "Dessert", cost: 10 })
  db.gestures.put("retired", Gesture { name: "Cigar", cost: 10, is_offered: false })
  db.months.put(march(1).year_month(), Month { budget: 100, promised: 0 })
  db.evenings.put("promised", evening(8, call: :taken(signed("mora"))))
  force_promise(edit db, "promised", dessert())
  db.evenings.put("honored", evening(9, call: :taken(signed("mora"))))
  force_promise(edit db, "honored", Promise { ..honored("hugo"), set_apart: ["promised"] })
  db.visits.put(("marta", march(4)), Visit { bill: none, recorded: signed("hugo") })
  db
}
