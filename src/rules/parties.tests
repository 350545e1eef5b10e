import ../sample_book { evening, sample }

// Mora saves this as the entry of 1 March, beside another that's under "other".
fn closing_beside(other: Evening, closed: Evening) -> Text? {
  :closed(closing) = closed.call else panic("it has to be closed")
  var before = sample()
  before.evenings.put("other", other)
  verdict_on(before, "mora", db => db.evenings.put("calling", closed), lines: [
    ("calling", :closed(closing)),
  ])
}

test "closing as the same party names another entry, less than a week away" {
  rule = "closing as the same party names another entry, less than a week away"
  expect closing_beside(evening(7), closed_naming(["other"])) is none
  expect closing_beside(evening(7), closed_naming([])) == rule
  expect closing_beside(evening(7), closed_naming([each("calling", "promised", "nothing")])) == rule
  expect closing_beside(evening(7), Evening { ..closed_naming(["other"]), call: :closed(:apology) })
    == rule
  expect verdict("hugo", db => db.evenings.put("new", Evening { ..evening(5), named: ["calling"] }))
    == rule
}

test "an entry that's named as the same party stays in the results" {
  rule = "an entry that's named as the same party stays in the results"
  left_out = evening(7, call: :closed(each(:duplicate, :mistake)))
  expect closing_beside(left_out, closed_naming(["other"])) == rule
  naming = closed_naming(["calling"], day: 7)
  expect closing_beside(naming, closed_naming(["other"])) == rule
  expect closing_beside(naming, evening(1, call: :closed(:mistake))) == rule
  expect closing_beside(naming, evening(1, call: :closed(:apology))) is none
  expect closing_beside(Evening { ..naming, call: :waiting }, evening(1, call: :closed(:mistake)))
    is none
}
