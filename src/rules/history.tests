import ../rows { Guest, Line, Reminder }
import ../sample_book { dessert, evening, force_promise, honored, in_days, march, sealed, signed }

test "the history is only added to, in one's own name" {
  rule = "the history is only added to, in one's own name"
  line = Line { stamp: signed("olga"), event: :no_answer }
  expect verdict("olga", db => db.history.put(("calling", "2"), line)) is none
  expect verdict("mora", db => db.history.put(("calling", "2"), line)) == rule
  expect verdict("olga", db => db.history.put(("calling", "1"), line)) == rule
  expect verdict("olga", db => db.history.remove(("calling", "1"))) == rule
}

// Whether the edit needs just this line, so that no other event and no other evening will do.
fn needs_line(rule: Str, id: Str, event: Event, make_edit: fn(edit State)) -> Bool {
  verdict("mora", make_edit, lines: [(id, event)]) is none
    and verdict("mora", make_edit, lines: [(id, :noted("Hm.")), ("honored", event)]) == rule
}

test "the history shows each step of an entry and its call" {
  rule = "the history shows each step of an entry and its call"
  expect needs_line(rule, "new", :recorded, db => db.evenings.put("new", evening(5, by: "mora")))
  edits: List<(Evening, Event)> = [
    (moved(), moving()),
    (evening(1), :no_answer),
    (evening(1, call: :closed(:apology)), :closed(:apology)),
  ]
  for (edited, event) in edits {
    expect needs_line(rule, "calling", event, db => db.evenings.put("calling", edited))
  }

  expect verdict(
    "mateo",
    db => db.evenings.put("calling", evening(1, call: :taken(signed("mateo")))),
  ) == rule
}

test "the history shows each promise that's made, renewed, honored or taken back" {
  rule = "the history shows each promise that's made, renewed, honored or taken back"
  steps: List<(Text, Promise?, Event)> = [
    ("calling", dessert(), :promised("Dessert")),
    ("promised", honored("mora"), :honored(march(10))),
    ("promised", none, :taken_back("Dessert")),
  ]
  for (id, promise, event) in steps {
    expect needs_line(rule, id, event, db => force_promise(edit db, id, promise))
  }

  expect editing("mateo", lapsed(), renewed(), :renewed(in_days(59))) == rule
}

test "the history shows each correction of a gesture's day, from what and to what" {
  wrong: Event =
    each(:honored(march(6)), :day_corrected(march(7), march(6)), :day_corrected(march(8), march(7)))
  expect editing("hugo", served(), served(day: march(6)), wrong)
    == "the history shows each correction of a gesture's day, from what and to what"
}

test "the history shows each step of a reminder" {
  rule = "the history shows each step of a reminder"
  moras = reminding(:taken(signed("mora")))
  expect editing("mora", reminding(:waiting), moras, :call_taken) == rule
  ended: Reminder = each(:waiting, :unanswered(march(10)), :reached)
  expect editing("mora", moras, reminding(ended), :no_answer) == rule
}

test "a guest's correction shows in the history of each of their evenings" {
  rule = "a guest's correction shows in the history of each of their evenings"
  var lines = copy corrections
  lines.remove(each(0..3))
  renamed = Guest { name: "Martha", last_four: "5678", former_names: ["Marta"] }
  renumbered = sealed("5000-5678", ["4321-5678"])
  expect verdict("mora", db => db.guests.put("marta", renamed), lines: lines) == rule
  expect verdict("mora", db => db.contacts.put("marta", renumbered), lines: lines) == rule
}
