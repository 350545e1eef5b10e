import ../sample_book { evening, sample, signed }

test "an evening stays in the book, under its guest and whoever recorded it" {
  rule = "an evening stays in the book, under its guest and whoever recorded it"
  expect verdict("hugo", db => db.evenings.put("new", evening(5)), lines: [("new", :recorded)])
    is none
  expect verdict("mora", db => db.evenings.put("new", evening(5))) == rule
  expect verdict("olga", db => db.evenings.remove("calling")) == rule
  expect verdict("olga", db => _ = db.evenings.update("calling", it => { it.guest_id = "x" }))
    == rule
  expect verdict("olga", db => db.evenings.put("calling", evening(1, by: "olga"))) == rule
}

test "an entry keeps each date that it has had, with its tables" {
  rule = "an entry keeps all that it has been compared by"
  var before = sample()
  before.evenings.put("calling", moved())
  again = Evening {
    ..moved(),
    complaint: evening(6).complaint,
    former_seatings: moved().seatings(),
  }

  line = Event.corrected_from(moved().complaint, again.complaint)
  expect verdict_on(before, "hugo", db => db.evenings.put("calling", again), lines: [
    ("calling", line),
  ]) is none
  var forgetful = copy again
  forgetful.former_seatings[each(0, 1)].table_number = 9
  expect verdict_on(before, "olga", db => db.evenings.put("calling", forgetful)) == rule
}

test "a reopened entry keeps the one that it named, and an earlier release's needs none" {
  var before = sample()
  before.evenings.put("named", closed_naming(["calling"], day: 2))
  before.evenings.put("unnamed", closed_naming([], day: 3))
  expect verdict_on(before, "mora", db => db.evenings.put("named", evening(2)))
    == "an entry keeps all that it has been compared by"
  expect verdict_on(before, "mora", db => db.evenings.put("unnamed", evening(3)), lines: [
    ("unnamed", :reopened),
  ]) is none
}

test "an evening isn't recorded before it happens" {
  rule = "an evening isn't recorded before it happens"
  expect verdict("hugo", db => db.evenings.put("new", evening(10)), lines: [("new", :recorded)])
    is none
  tomorrow = Evening { ..evening(11), former_seatings: moved().former_seatings }
  expect verdict("hugo", db => db.evenings.put(each("new", "calling"), tomorrow)) == rule
}

test "only managers handle calls, each in their own name" {
  rule = "only managers handle calls, each in their own name"
  taken = evening(1, call: :taken(signed("mateo")))
  expect verdict("mateo", db => db.evenings.put("calling", taken), lines: [
    ("calling", :call_taken),
  ]) is none
  expect verdict("mora", db => db.evenings.put("calling", taken)) == rule
  expect verdict("hugo", db => db.evenings.put("calling", evening(1))) == rule
  expect verdict("hugo", db => db.evenings.put("new", evening(5, call: :closed(:apology)))) == rule
}

test "an evening that has a gesture can't be changed" {
  rule = "an evening that has a gesture can't be changed"
  expect verdict("mora", db => db.evenings.put("calling", moved()), lines: [("calling", moving())])
    is none
  expect verdict("mora", db => db.evenings.put("promised", Evening {
    ..moved(),
    former_seatings: [evening(8).seating()],
  })) == rule
}
