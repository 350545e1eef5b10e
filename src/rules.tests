// The tests in rules/ break each rule on purpose. The mutations never do, so nothing else would
// notice if a rule were weakened or removed. Each refusal names its rule, so that another can't
// stand in for it. This file has what several of them use.
import time { Date, YearMonth }
import ../share/complaints { Complaint, TableNumber }
import ./rows { Honor, Month, Reminder }
import ./sample_book {
  dessert, evening, force_promise, honored, in_days, march, now, sample, signed,
}

table role_of(user_id: Str) -> Role {
  "olga"            => :owner
  "mora" or "mateo" => :manager
  else              => :host
}

// Returns the name of the first rule that this person would break by making the edit, and adding
// `lines` to the evenings' histories.
fn verdict(user_id: Str, make_edit: fn(edit State), lines: List<(Text, Event)> = []) -> Text? {
  verdict_on(sample(), user_id, make_edit, lines: lines)
}

fn verdict_on(
  before: State,
  user_id: Str,
  make_edit: fn(edit State),
  lines: List<(Text, Event)> = [],
) -> Text? {
  var after = copy before, tx = saved_state.fake_tx(user_id, now(), role_of(user_id).rank())
  make_edit(edit after)
  for (id, event) in lines { after.log(edit tx, id, event) }
  saved_state.run_rules(before, after, edit tx)
  tx.broken_rule.map(rule => Text(rule.text()))
}

const corrections: List<(Text, Event)> = [
  ("calling", :guest_corrected), ("promised", :guest_corrected), ("honored", :guest_corrected),
]

// The entry of 1 March whose call Mora has, once its date is corrected, and the line that says so.
fn moved() -> Evening {
  Evening { ..evening(5, call: :taken(signed("mora"))), former_seatings: [evening(1).seating()] }
}

fn moving() -> Event { :corrected_from(evening(1).complaint, evening(5).complaint) }

fn betos(day: Int, table_number: TableNumber = 5) -> Evening {
  complaint = Complaint { ..evening(day).complaint, table_number }
  Evening { ..evening(day), guest_id: "beto", complaint }
}

fn saving(user_id: Str, evening_id: Str, promise: Promise?) -> Text? {
  event: Event = match promise {
    none => :taken_back("Dessert")
    some(saved) => if saved.honored is some(honor) {
      :honored(honor.day)
    } else {
      :promised(saved.name)
    }
  }

  verdict(user_id, db => force_promise(edit db, evening_id, promise), lines: [(evening_id, event)])
}

// This person saves `promise` for an entry that's similar to one that has had its gesture. Nobody
// has set the two apart, as in a book that an earlier release saved.
fn saving_held(user_id: Str, promise: Promise, event: Event) -> Text? {
  var before = sample()
  force_promise(edit before, "honored", honored("hugo"))
  verdict_on(before, user_id, db => force_promise(edit db, "promised", promise), lines: [
    ("promised", event),
  ])
}

// Mora promised this in February, and its last day was the 9th of March.
fn lapsed() -> Promise {
  made = Stamp { by: "mora", at: now() - 24h * 22 }
  Promise { ..dessert(), month: YearMonth { year: 2027, month: 2 }, made, last_day: march(9) }
}

fn renewed(by: Str = "mateo") -> Promise {
  Promise { ..dessert(), made: lapsed().made, renewed: signed(by) }
}

// Mora promised this in February, and Hugo marked it as honored on the 8th of March.
fn served(day: Date = march(8)) -> Promise {
  Promise { ..lapsed(), last_day: none, honored: Honor { day, recorded: signed("hugo") } }
}

fn reminding(reminder: Reminder, last_day: Date? = some(in_days(5))) -> Promise {
  Promise { ..dessert(), reminder, last_day }
}

// This person changes a promise from `was` to `promise`, and writes `event` in its history.
fn editing(user_id: Str, was: Promise, promise: Promise, event: Event) -> Text? {
  var before = sample()
  before.months.put(lapsed().month, Month { budget: 100, promised: 0 })
  force_promise(edit before, "promised", was)
  verdict_on(before, user_id, db => force_promise(edit db, "promised", promise), lines: [
    ("promised", event),
  ])
}

fn closed_naming(named: List<Text>, day: Int = 1) -> Evening {
  Evening { ..evening(day, call: :closed(:duplicate)), named }
}
