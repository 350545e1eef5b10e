// These tests break each rule on purpose. The mutations never do, so nothing else would notice if a
// rule were weakened or removed. Each refusal names its rule, so that another can't stand in for
// it.
import time { Date }
import server/private_rows { Private }
import ../share/complaints { Complaint, TableNumber }
import ./rows { Call, Contact, Honor, Reminder, Seating }
import ./sample_book {
  dessert, evening, force_promise, honored, in_days, march, now, sample, sealed, signed,
}

// The entry of 1 March whose call Mora has, once its date is corrected, and the line that says so.
fn moved() -> Evening {
  Evening { ..evening(5, call: :taken(signed("mora"))), former_seatings: [evening(1).seating()] }
}

fn moving() -> Event { :corrected_from(evening(1).complaint, evening(5).complaint) }

table role_of(user_id: Str) -> Role {
  "olga"            => :owner
  "mora" or "mateo" => :manager
  else              => :host
}

// Returns the name of the first rule that this person would break by making the edit, and adding
// `lines` to the evenings' histories.
fn verdict(user_id: Str, make_edit: fn(edit State), lines: List<(Text, Event)> = []) -> Text? {
  verdict_on(sample(), user_id, make_edit, lines: lines)
}

fn verdict_on(
  before: State,
  user_id: Str,
  make_edit: fn(edit State),
  lines: List<(Text, Event)> = [],
) -> Text? {
  var after = copy before, tx = saved_state.fake_tx(user_id, now(), role_of(user_id).rank())
  make_edit(edit after)
  for (id, event) in lines { after.log(edit tx, id, event) }
  saved_state.run_rules(before, after, edit tx)
  tx.broken_rule.map(rule => Text(rule.text()))
}

const corrections: List<(Text, Event)> = [
  ("calling", :guest_corrected), ("promised", :guest_corrected), ("honored", :guest_corrected),
]

test "only a manager can set someone else's name" {
  rule = "only a manager can set someone else's name"
  expect verdict("hugo", db => db.names.put("hugo", "Hugo")) is none
  expect verdict("hugo", db => db.names.put("mora", "Mora")) == rule
  expect verdict("mora", db => db.names.put("hugo", "Hugo")) is none
}

test "an invitation is saved in its sender's name" {
  rule = "an invitation is saved in its sender's name, which stays as long as the account"
  expect verdict("mora", db => db.inviters.put("ines", "mora")) is none
  expect verdict("mora", db => db.inviters.put("ines", "olga")) == rule
  expect verdict("hugo", db => db.inviters.put("ines", "hugo")) == rule
}

test "an invitation's sender isn't forgotten while its account is there" {
  var before = sample(), tx = saved_state.fake_tx("olga", now(), Role.owner.rank())
  ines = members.add_account(edit tx, "ines", members.no_password(), database)
  before.inviters.put(ines.id, "mora")
  expect not rules.invitations_keep_their_senders(before, sample(), tx)
}

test "only an owner can change the menu" {
  rule = "only an owner can change the menu"
  wine = Gesture { name: "Wine", cost: 30 }
  expect verdict("olga", db => db.gestures.put("wine", wine)) is none
  expect verdict("mora", db => db.gestures.put("wine", wine)) == rule
}

test "only an owner can change how long promises last" {
  rule = "only an owner can change how long promises last"
  expect verdict("olga", db => { db.lifetime = 21 }) is none
  expect verdict("mora", db => { db.lifetime = 21 }) == rule
}

test "only a manager can correct a guest" {
  rule = "only a manager can correct a guest"
  renamed = Guest { name: "Martha", last_four: "5678", former_names: ["Marta"] }
  expect verdict("mora", db => db.guests.put("marta", renamed), lines: corrections) is none
  expect verdict("hugo", db => db.guests.put("marta", renamed)) == rule
  expect verdict("hugo", db => db.contacts.remove("marta")) == rule
}

test "a guest stays in the book, with every name that they've had" {
  rule = "a guest stays in the book, with every name and number that they've had"
  var before = sample()
  before.guests.put("marta", Guest { name: "B", last_four: "5678", former_names: ["A"] })
  renamed = Guest { name: "C", last_four: "5678", former_names: ["A", "B"] }
  expect verdict_on(before, "mora", db => db.guests.put("marta", renamed), lines: corrections)
    is none
  forgetful = Guest { ..renamed, former_names: [each("A", "B")] }
  expect verdict_on(before, "olga", db => db.guests.put("marta", forgetful)) == rule
  expect verdict("olga", db => db.guests.remove("marta")) == rule
}

test "a guest stays in the book, with every number that they've had" {
  rule = "a guest stays in the book, with every name and number that they've had"
  var before = sample()
  before.contacts.put("marta", sealed("4000-0002", ["4000-0001"]))
  renumbered = sealed("4000-0003", ["4000-0001", "4000-0002"])
  expect verdict_on(before, "mora", db => db.contacts.put("marta", renumbered), lines: corrections)
    is none
  forgetful = sealed("4000-0003", [each("4000-0001", "4000-0002")])
  expect verdict_on(before, "olga", db => db.contacts.put("marta", forgetful)) == rule
  expect verdict("olga", db => db.contacts.remove("marta")) == rule
}

test "every evening has a guest, whose number is sealed for the managers" {
  rule = "every evening has a guest, whose number is sealed for the managers"
  expect verdict("hugo", db => db.evenings.put("new", betos(5)), lines: [("new", :recorded)])
    == rule
  expect verdict("hugo", db => db.contacts.put("beto", sealed("4000-0002"))) == rule
  owner = each("managers", "hugo")
  adding = verdict("hugo", db => {
    db.guests.put("beto", Guest { name: "Beto", last_four: "0002" })
    db.contacts.put("beto", Private(owner, Contact { phone: "4000-0002" }))
  })

  expect adding == if owner == "managers" { none } else { rule }
}

test "an evening stays in the book, under its guest and whoever recorded it" {
  rule = "an evening stays in the book, under its guest and whoever recorded it"
  expect verdict("hugo", db => db.evenings.put("new", evening(5)), lines: [("new", :recorded)])
    is none
  expect verdict("mora", db => db.evenings.put("new", evening(5))) == rule
  expect verdict("olga", db => db.evenings.remove("calling")) == rule
  expect verdict("olga", db => _ = db.evenings.update("calling", it => { it.guest_id = "x" }))
    == rule
  expect verdict("olga", db => db.evenings.put("calling", evening(1, by: "olga"))) == rule
}

test "an evening isn't recorded before it happens" {
  rule = "an evening isn't recorded before it happens"
  expect verdict("hugo", db => db.evenings.put("new", evening(10)), lines: [("new", :recorded)])
    is none
  tomorrow = Evening { ..evening(11), former_seatings: moved().former_seatings }
  expect verdict("hugo", db => db.evenings.put(each("new", "calling"), tomorrow)) == rule
}

test "an entry keeps each date that it has had, with its tables" {
  rule = "an entry keeps all that it has been compared by"
  var before = sample()
  before.evenings.put("calling", moved())
  again = Evening {
    ..moved(),
    complaint: evening(6).complaint,
    former_seatings: moved().seatings(),
  }

  line = Event.corrected_from(moved().complaint, again.complaint)
  expect verdict_on(before, "hugo", db => db.evenings.put("calling", again), lines: [
    ("calling", line),
  ]) is none
  var forgetful = copy again
  forgetful.former_seatings[each(0, 1)].table_number = 9
  expect verdict_on(before, "olga", db => db.evenings.put("calling", forgetful)) == rule
}

test "only managers handle calls, each in their own name" {
  rule = "only managers handle calls, each in their own name"
  taken = evening(1, call: :taken(signed("mateo")))
  expect verdict("mateo", db => db.evenings.put("calling", taken), lines: [
    ("calling", :call_taken),
  ]) is none
  expect verdict("mora", db => db.evenings.put("calling", taken)) == rule
  expect verdict("hugo", db => db.evenings.put("calling", evening(1))) == rule
  expect verdict("hugo", db => db.evenings.put("new", evening(5, call: :closed(:apology)))) == rule
}

test "the history is only added to, in one's own name" {
  rule = "the history is only added to, in one's own name"
  line = Line { stamp: signed("olga"), event: :no_answer }
  expect verdict("olga", db => db.history.put(("calling", "2"), line)) is none
  expect verdict("mora", db => db.history.put(("calling", "2"), line)) == rule
  expect verdict("olga", db => db.history.put(("calling", "1"), line)) == rule
  expect verdict("olga", db => db.history.remove(("calling", "1"))) == rule
}

test "a visit is recorded once it has happened, and removed by its recorder or a manager" {
  rule = "a visit is recorded once it has happened, and removed by its recorder or a manager"
  visit = Visit { bill: 90, recorded: signed("hugo") }
  expect verdict("hugo", db => db.visits.put(("marta", march(10)), visit)) is none
  expect verdict("hugo", db => db.visits.put(("marta", march(each(4, 11))), visit)) == rule
  expect verdict("hana", db => db.visits.put(("marta", march(10)), visit)) == rule
  expect verdict(each("hugo", "mora"), db => db.visits.remove(("marta", march(4)))) is none
  expect verdict("hana", db => db.visits.remove(("marta", march(4)))) == rule
}

// ## Parties

fn closed_naming(named: List<Text>, day: Int = 1) -> Evening {
  Evening { ..evening(day, call: :closed(:duplicate)), named }
}

// Mora saves this as the entry of 1 March, beside another that's under "other".
fn closing_beside(other: Evening, closed: Evening) -> Text? {
  :closed(closing) = closed.call else panic("it has to be closed")
  var before = sample()
  before.evenings.put("other", other)
  verdict_on(before, "mora", db => db.evenings.put("calling", closed), lines: [
    ("calling", :closed(closing)),
  ])
}

test "closing as the same party names another entry, less than a week away" {
  rule = "closing as the same party names another entry, less than a week away"
  expect closing_beside(evening(7), closed_naming(["other"])) is none
  expect closing_beside(evening(7), closed_naming([])) == rule
  expect closing_beside(evening(7), closed_naming([each("calling", "promised", "nothing")])) == rule
  expect closing_beside(evening(7), Evening { ..closed_naming(["other"]), call: :closed(:apology) })
    == rule
  expect verdict("hugo", db => db.evenings.put("new", Evening { ..evening(5), named: ["calling"] }))
    == rule
}

test "an entry that's named as the same party stays in the results" {
  rule = "an entry that's named as the same party stays in the results"
  left_out = evening(7, call: :closed(each(:duplicate, :mistake)))
  expect closing_beside(left_out, closed_naming(["other"])) == rule
  naming = closed_naming(["calling"], day: 7)
  expect closing_beside(naming, closed_naming(["other"])) == rule
  expect closing_beside(naming, evening(1, call: :closed(:mistake))) == rule
  expect closing_beside(naming, evening(1, call: :closed(:apology))) is none
  expect closing_beside(Evening { ..naming, call: :waiting }, evening(1, call: :closed(:mistake)))
    is none
}

test "a reopened entry keeps the one that it named, and an earlier release's needs none" {
  var before = sample()
  before.evenings.put("named", closed_naming(["calling"], day: 2))
  before.evenings.put("unnamed", closed_naming([], day: 3))
  expect verdict_on(before, "mora", db => db.evenings.put("named", evening(2)))
    == "an entry keeps all that it has been compared by"
  expect verdict_on(before, "mora", db => db.evenings.put("unnamed", evening(3)), lines: [
    ("unnamed", :reopened),
  ]) is none
}

// ## Promises

fn saving(user_id: Str, evening_id: Str, promise: Promise?) -> Text? {
  event: Event = match promise {
    none => :taken_back("Dessert")
    some(saved) => if saved.honored is some(honor) {
      :honored(honor.day)
    } else {
      :promised(saved.name)
    }
  }

  verdict(user_id, db => force_promise(edit db, evening_id, promise), lines: [(evening_id, event)])
}

test "only the manager who has the call promises" {
  rule = "only the manager who has the call promises, and on today's terms"
  expect saving("mora", "calling", dessert()) is none
  other = each("hugo", "mateo", "olga")
  expect saving(other, "calling", dessert(by: other)) == rule
  expect saving("mora", "calling", dessert(by: "mateo")) == rule
  expect saving("mora", "no such evening", dessert()) == rule
}

test "a promise is made at the menu's cost, from this month's budget" {
  rule = "only the manager who has the call promises, and on today's terms"
  wrong = each(
    Promise { ..dessert(), cost: 9 },
    Promise { ..dessert(), name: "Dinner" },
    Promise { ..dessert(), gesture_id: "retired" },
    Promise { ..dessert(), month: YearMonth { year: 2027, month: 4 } },
    honored("mora"),
  )

  expect saving("mora", "calling", wrong) == rule
}

test "a new promise lasts as long as the owner has set" {
  rule = "only the manager who has the call promises, and on today's terms"
  last_day = each(none, some(in_days(59)), some(in_days(61)))
  expect saving("mora", "calling", Promise { ..dessert(), last_day }) == rule
  expect saving("mora", "calling", Promise { ..dessert(), renewed: signed("mora") }) == rule
  expect saving("mora", "calling", Promise { ..dessert(), reminder: :reached }) == rule
}

// Beto has had a gesture for his evening, and now Mora promises one for Marta's, of 1 March at
// table 4.
fn promising_beside(
  beto: Guest = Guest { name: "Beto", last_four: "0002" },
  contact: Contact = Contact { phone: "4000-0002" },
  other: Evening = betos(1),
  set_apart: List<Text> = [],
  line_under: Text? = none,
) -> Text? {
  var before = sample()
  before.guests.put("beto", beto)
  before.contacts.put("beto", Private("managers", contact))
  before.evenings.put("beto's", other)
  force_promise(edit before, "beto's", dessert())
  var lines: List<(Text, Event)> = [("calling", :promised("Dessert"))]
  if line_under is some(id) { lines.push((id, :set_apart)) }
  promise = Promise { ..dessert(), set_apart }
  verdict_on(before, "mora", db => force_promise(edit db, "calling", promise), lines: lines)
}

fn betos(day: Int, table_number: TableNumber = 5) -> Evening {
  complaint = Complaint { ..evening(day).complaint, table_number }
  Evening { ..evening(day), guest_id: "beto", complaint }
}

test "a promise sets apart each similar evening that has a gesture" {
  rule = "a promise sets apart each similar evening that has a gesture"
  expect promising_beside() is none
  expect promising_beside(other: betos(1, table_number: 4)) == rule
  expect promising_beside(other: betos(2, table_number: 4)) is none
  expect promising_beside(other: evening(7)) == rule

  renamed = Guest { name: "Beto", last_four: "0002", former_names: ["MARTA"] }
  expect promising_beside(beto: each(renamed, Guest { name: "marta", last_four: "0002" })) == rule
  expect promising_beside(beto: renamed, other: betos(2)) is none

  renumbered = Contact { phone: "4000-0002", former_phones: ["15 4321 5678"] }
  expect promising_beside(contact: renumbered, other: betos(each(1, 7))) == rule
  expect promising_beside(contact: renumbered, other: betos(8)) is none

  expect promising_beside(other: evening(7), set_apart: ["beto's"], line_under: "calling") is none
  expect promising_beside(other: evening(7), set_apart: ["promised"], line_under: "calling") == rule
}

test "two similar evenings can't get their gestures in one change" {
  rule = "a promise sets apart each similar evening that has a gesture"
  var before = sample()
  before.guests.put("beto", Guest { name: "Beto", last_four: "0002" })
  before.contacts.put("beto", sealed("4000-0002"))
  before.evenings.put("again", Evening {
    ..betos(1, table_number: 4),
    call: :taken(signed("mora")),
  })

  expect verdict_on(before, "mora", db => force_promise(edit db, "again", dessert()), lines: [
    ("again", :promised("Dessert")),
  ]) is none
  expect verdict_on(before, "mora", db => {
    for id in ["calling", "again"] { force_promise(edit db, id, dessert()) }
  }) == rule
}

test "the history says who set a similar evening apart" {
  rule = "the history says who set a similar evening apart"
  expect promising_beside(other: evening(7), set_apart: ["beto's"]) == rule
  expect promising_beside(other: evening(7), set_apart: ["beto's"], line_under: "beto's") == rule
}

test "a promise is never replaced" {
  expect saving("mateo", "promised", dessert(by: "mateo"))
    == "a promise is never replaced, and until it's honored only a manager edits it"
}

test "a gesture is honored in one's own name, which changes nothing else of it" {
  rule = "a gesture is honored in one's own name, which changes nothing else of it"
  expect saving("hana", "promised", honored("hana")) is none
  expect saving("hana", "promised", Promise { ..honored("hana"), name: "Dinner" }) == rule
  expect saving("hana", "promised", honored("hugo")) == rule
  freed_too = Promise { ..honored("hugo"), set_apart: ["honored"] }
  expect saving_held("hugo", freed_too, :set_apart) == rule
}

test "a gesture is honored only once" {
  rule = "a gesture is honored only once, and then only its day can change"
  expect saving("hana", "honored", Promise { ..honored("hana"), set_apart: ["promised"] }) == rule
  expect saving("olga", "honored", Promise { ..dessert(), set_apart: ["promised"] }) == rule
}

test "a gesture is honored for a day from its promise until today" {
  expect saving("hana", "promised", honored("hana", day: each(9, 11)))
    == "a gesture is honored for a day from its promise until today"
}

// This person saves `promise` for an entry that's similar to one that has had its gesture. Nobody
// has set the two apart, as in a book that an earlier release saved.
fn saving_held(user_id: Str, promise: Promise, event: Event) -> Text? {
  var before = sample()
  force_promise(edit before, "honored", honored("hugo"))
  verdict_on(before, user_id, db => force_promise(edit db, "promised", promise), lines: [
    ("promised", event),
  ])
}

test "no gesture is honored after a similar entry's, unless they've been set apart" {
  rule = "no gesture is honored after a similar entry's, unless they've been set apart"
  expect saving("hana", "promised", honored("hana")) is none
  expect saving_held("hana", honored("hana"), :honored(march(10))) == rule
}

test "only a manager frees a promise, which changes nothing else of it, and the history says who" {
  rule = "a promise is never replaced, and until it's honored only a manager edits it"
  freed = Promise { ..dessert(), set_apart: ["honored"] }
  expect saving_held("mateo", freed, :set_apart) is none
  expect saving_held("hugo", freed, :set_apart) == rule
  expect saving_held("mateo", Promise { ..freed, name: "Dinner" }, :set_apart) == rule
  expect saving_held("mateo", freed, :no_answer)
    == "the history says who set a similar evening apart"
}

// Mora promised this in February, and its last day was the 9th of March.
fn lapsed() -> Promise {
  made = Stamp { by: "mora", at: now() - 24h * 22 }
  Promise { ..dessert(), month: YearMonth { year: 2027, month: 2 }, made, last_day: march(9) }
}

// This person changes a promise from `was` to `promise`, and writes `event` in its history.
fn editing(user_id: Str, was: Promise, promise: Promise, event: Event) -> Text? {
  var before = sample()
  before.months.put(lapsed().month, Month { budget: 100, promised: 0 })
  force_promise(edit before, "promised", was)
  verdict_on(before, user_id, db => force_promise(edit db, "promised", promise), lines: [
    ("promised", event),
  ])
}

fn honoring(user_id: Str, was: Promise, day: Int) -> Text? {
  promise = Promise { ..was, honored: honored(user_id, day: day).honored }
  editing(user_id, was, promise, :honored(march(day)))
}

test "only a manager honors a lapsed promise" {
  expect honoring("mateo", lapsed(), 9) is none
  expect honoring("hugo", lapsed(), 9) == "only a manager honors a lapsed promise"
  expect honoring("hugo", Promise { ..lapsed(), last_day: each(none, some(march(10))) }, 10) is none
}

test "no gesture is honored for a day after its last, or before its latest renewal" {
  rule = "no gesture is honored for a day after its last, or before its latest renewal"
  expect honoring("olga", lapsed(), 10) == rule
  expect honoring("olga", renewed(), 9) == rule
  expect honoring("hugo", renewed(), 10) is none
}

// Mora promised this in February, and Hugo marked it as honored on the 8th of March.
fn served(day: Date = march(8)) -> Promise {
  Promise { ..lapsed(), last_day: none, honored: Honor { day, recorded: signed("hugo") } }
}

fn correcting(user_id: Str, was: Promise, promise: Promise) -> Text? {
  editing(user_id, was, promise, :day_corrected(march(8), promise.honored?.day else march(8)))
}

test "only whoever honored a gesture, or a manager, corrects its day" {
  expect correcting(each("hugo", "mateo", "olga"), served(), served(day: march(6))) is none
  expect correcting("hana", served(), served(day: march(6)))
    == "only whoever honored a gesture, or a manager, corrects its day"
}

test "correcting a gesture's day changes nothing else of it" {
  corrected = served(day: march(6))
  wrong = each(
    Promise { ..corrected, honored: none },
    Promise { ..corrected, honored: honored("olga", day: 6).honored },
    Promise { ..corrected, cost: 9 },
    Promise { ..corrected, month: dessert().month },
    Promise { ..corrected, last_day: march(9) },
  )
  expect correcting("olga", served(), wrong)
    == "a gesture is honored only once, and then only its day can change"
}

test "a corrected day is one that the gesture could have been honored for" {
  for day in [in_days(-23), in_days(1)] {
    expect correcting("olga", served(), served(day: day))
      == "a gesture is honored for a day from its promise until today"
  }

  rule = "no gesture is honored for a day after its last, or before its latest renewal"
  renewal = Stamp { by: "mateo", at: now() - 24h * 3 }
  was = Promise { ..served(), renewed: renewal, last_day: march(9) }
  for day in 6..=10 {
    expect correcting("olga", was, Promise { ..was, honored: served(day: march(day)).honored })
      == if 7 <= day <= 9 { none } else { rule }
  }
}

test "the history shows each correction of a gesture's day, from what and to what" {
  wrong: Event =
    each(:honored(march(6)), :day_corrected(march(7), march(6)), :day_corrected(march(8), march(7)))
  expect editing("hugo", served(), served(day: march(6)), wrong)
    == "the history shows each correction of a gesture's day, from what and to what"
}

fn renewed(by: Str = "mateo") -> Promise {
  Promise { ..dessert(), made: lapsed().made, renewed: signed(by) }
}

test "a promise's cost, month or last day is replaced only by renewing it, on today's terms" {
  rule = "a promise's cost, month or last day is replaced only by renewing it, on today's terms"
  line = Event.renewed(in_days(60))
  expect editing("mateo", lapsed(), renewed(), line) is none
  for last_day in [none, some(march(10))] {
    expect editing("mateo", Promise { ..lapsed(), last_day }, renewed(), line) == rule
  }

  wrong: List<Promise> = [
    renewed(by: "mora"),
    Promise { ..renewed(), cost: 9 },
    Promise { ..renewed(), reminder: :reached },
    Promise { ..renewed(), month: lapsed().month },
    Promise { ..renewed(), last_day: in_days(61) },
    Promise { ..lapsed(), cost: 9 },
    Promise { ..lapsed(), month: dessert().month },
    Promise { ..lapsed(), last_day: in_days(60) },
  ]
  for promise in wrong { expect editing("mateo", lapsed(), promise, line) == rule }
  expect editing("mateo", lapsed(), Promise { ..renewed(), set_apart: ["honored"] }, :set_apart)
    == rule
  (was, promise) =
    (Promise { ..lapsed(), gesture_id: "retired" }, Promise { ..renewed(), gesture_id: "retired" })
  expect editing("mateo", was, promise, line) == rule
}

test "only a manager renews a promise, which stays the same one, and the history says until when" {
  rule = "a promise is never replaced, and until it's honored only a manager edits it"
  line = Event.renewed(in_days(60))
  expect editing("hugo", lapsed(), renewed(by: "hugo"), line) == rule
  expect editing("mateo", lapsed(), Promise { ..renewed(), made: signed("mateo") }, line) == rule
  expect editing("mateo", Promise { ..lapsed(), gesture_id: "retired" }, renewed(), line) == rule
  expect editing("mateo", lapsed(), renewed(), :renewed(in_days(59)))
    == "the history shows each promise that's made, renewed, honored or taken back"
}

fn reminding(reminder: Reminder, last_day: Date? = some(in_days(5))) -> Promise {
  Promise { ..dessert(), reminder, last_day }
}

test "a reminder is taken in one's own name, and only whoever has it ends it" {
  rule = "a reminder is taken in one's own name, and only whoever has it ends it"
  (waiting, moras) = (reminding(:waiting), reminding(:taken(signed("mora"))))
  expect editing("mora", waiting, moras, :reminder_taken) is none
  expect editing("mateo", waiting, moras, :reminder_taken) == rule
  expect editing("hugo", waiting, reminding(:taken(signed("hugo"))), :reminder_taken)
    == "a promise is never replaced, and until it's honored only a manager edits it"
  endings: List<(Reminder, Event)> = [
    (:waiting, :reminder_put_back),
    (:unanswered(march(10)), :reminder_unanswered),
    (:reached, :reminded(in_days(5))),
  ]
  for (ended, line) in endings {
    expect editing("mora", moras, reminding(ended), line) is none
    expect editing("olga", moras, reminding(ended), line) == rule
    expect editing("mora", moras, reminding(ended), :no_answer)
      == "the history shows each step of a reminder"
  }

  expect editing("mora", waiting, moras, :call_taken) == "the history shows each step of a reminder"
}

test "only whoever has its reminder gives a last day to a promise that has none" {
  rule = "a promise's cost, month or last day is replaced only by renewing it, on today's terms"
  (undated, line) = (reminding(:taken(signed("mora")), last_day: none), Event.reminded(in_days(60)))
  expect editing("mora", undated, dessert(), line) is none
  expect editing("mateo", undated, dessert(), line) == rule
  expect editing("mora", undated, reminding(:waiting), line) == rule
  expect editing("mora", undated, Promise { ..dessert(), reminder: :reached }, line) == rule
  expect editing("mora", reminding(:taken(signed("mora"))), dessert(), line) == rule
}

test "only its manager or an owner takes a promise back, and never once it's honored" {
  rule = "only its manager or an owner takes a promise back, and never once it's honored"
  expect saving(each("mora", "olga"), "promised", none) is none
  expect saving(each("mateo", "hugo"), "promised", none) == rule
  expect saving("olga", "honored", none) == rule
}

test "an evening that has a gesture can't be changed" {
  rule = "an evening that has a gesture can't be changed"
  expect verdict("mora", db => db.evenings.put("calling", moved()), lines: [("calling", moving())])
    is none
  expect verdict("mora", db => db.evenings.put("promised", Evening {
    ..moved(),
    former_seatings: [evening(8).seating()],
  })) == rule
}

test "only an owner sets a budget, and not for a month that's over" {
  rule = "only an owner sets a budget, and not for a month that's over"
  (february, april) = (YearMonth { year: 2027, month: 2 }, YearMonth { year: 2027, month: 4 })
  raised = Month { budget: 500, promised: 0 }
  expect verdict("olga", db => db.months.put(april, raised)) is none
  expect verdict("mora", db => db.months.put(april, raised)) == rule
  expect verdict("olga", db => db.months.put(february, raised)) == rule
}

test "a month's total is the sum of its promises" {
  rule = "a month's total is the sum of its promises"
  lines: List<(Text, Event)> = [("calling", :promised("Dessert"))]
  expect verdict("mora", db => db.promises.put("calling", dessert()), lines: lines) == rule
}

test "a budget carries on to later months, and what was promised doesn't" {
  expect sample().month(YearMonth { year: 2028, month: 1 }) == Month { budget: 100, promised: 0 }
  expect sample().month(YearMonth { year: 2027, month: 2 }) == Month { budget: 0, promised: 0 }
}

// ## The history

// Whether the edit needs just this line, so that no other event and no other evening will do.
fn needs_line(rule: Str, id: Str, event: Event, make_edit: fn(edit State)) -> Bool {
  verdict("mora", make_edit, lines: [(id, event)]) is none
    and verdict("mora", make_edit, lines: [(id, :noted("Hm.")), ("honored", event)]) == rule
}

test "the history shows each step of an entry and its call" {
  rule = "the history shows each step of an entry and its call"
  expect needs_line(rule, "new", :recorded, db => db.evenings.put("new", evening(5, by: "mora")))
  edits: List<(Evening, Event)> = [
    (moved(), moving()),
    (evening(1), :no_answer),
    (evening(1, call: :closed(:apology)), :closed(:apology)),
  ]
  for (edited, event) in edits {
    expect needs_line(rule, "calling", event, db => db.evenings.put("calling", edited))
  }

  expect verdict(
    "mateo",
    db => db.evenings.put("calling", evening(1, call: :taken(signed("mateo")))),
  ) == rule
}

test "the history shows each promise that's made, renewed, honored or taken back" {
  rule = "the history shows each promise that's made, renewed, honored or taken back"
  steps: List<(Text, Promise?, Event)> = [
    ("calling", dessert(), :promised("Dessert")),
    ("promised", honored("mora"), :honored(march(10))),
    ("promised", none, :taken_back("Dessert")),
  ]
  for (id, promise, event) in steps {
    expect needs_line(rule, id, event, db => force_promise(edit db, id, promise))
  }
}

test "a guest's correction shows in the history of each of their evenings" {
  rule = "a guest's correction shows in the history of each of their evenings"
  var lines = copy corrections
  lines.remove(each(0..3))
  renamed = Guest { name: "Martha", last_four: "5678", former_names: ["Marta"] }
  renumbered = sealed("5000-5678", ["4321-5678"])
  expect verdict("mora", db => db.guests.put("marta", renamed), lines: lines) == rule
  expect verdict("mora", db => db.contacts.put("marta", renumbered), lines: lines) == rule
}
