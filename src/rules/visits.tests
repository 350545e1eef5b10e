import ../rows { Visit }
import ../sample_book { march, signed }

test "a visit is recorded once it has happened, and removed by its recorder or a manager" {
  rule = "a visit is recorded once it has happened, and removed by its recorder or a manager"
  visit = Visit { bill: 90, recorded: signed("hugo") }
  expect verdict("hugo", db => db.visits.put(("marta", march(10)), visit)) is none
  expect verdict("hugo", db => db.visits.put(("marta", march(each(4, 11))), visit)) == rule
  expect verdict("hana", db => db.visits.put(("marta", march(10)), visit)) == rule
  expect verdict(each("hugo", "mora"), db => db.visits.remove(("marta", march(4)))) is none
  expect verdict("hana", db => db.visits.remove(("marta", march(4)))) == rule
}
