import server/private_rows { Private }
import ../rows { Contact, Guest }
import ../sample_book { dessert, evening, force_promise, honored, march, sample, sealed, signed }

// Beto has had a gesture for his evening, and now Mora promises one for Marta's, of 1 March at
// table 4.
fn promising_beside(
  beto: Guest = Guest { name: "Beto", last_four: "0002" },
  contact: Contact = Contact { phone: "4000-0002" },
  other: Evening = betos(1),
  set_apart: List<Text> = [],
  line_under: Text? = none,
) -> Text? {
  var before = sample()
  before.guests.put("beto", beto)
  before.contacts.put("beto", Private("managers", contact))
  before.evenings.put("beto's", other)
  force_promise(edit before, "beto's", dessert())
  var lines: List<(Text, Event)> = [("calling", :promised("Dessert"))]
  if line_under is some(id) { lines.push((id, :set_apart)) }
  promise = Promise { ..dessert(), set_apart }
  verdict_on(before, "mora", db => force_promise(edit db, "calling", promise), lines: lines)
}

test "a promise sets apart each similar evening that has a gesture" {
  rule = "a promise sets apart each similar evening that has a gesture"
  expect promising_beside() is none
  expect promising_beside(other: betos(1, table_number: 4)) == rule
  expect promising_beside(other: betos(2, table_number: 4)) is none
  expect promising_beside(other: evening(7)) == rule

  renamed = Guest { name: "Beto", last_four: "0002", former_names: ["MARTA"] }
  expect promising_beside(beto: each(renamed, Guest { name: "marta", last_four: "0002" })) == rule
  expect promising_beside(beto: renamed, other: betos(2)) is none

  renumbered = Contact { phone: "4000-0002", former_phones: ["15 4321 5678"] }
  expect promising_beside(contact: renumbered, other: betos(each(1, 7))) == rule
  expect promising_beside(contact: renumbered, other: betos(8)) is none

  expect promising_beside(other: evening(7), set_apart: ["beto's"], line_under: "calling") is none
  expect promising_beside(other: evening(7), set_apart: ["promised"], line_under: "calling") == rule
}

test "two similar evenings can't get their gestures in one change" {
  rule = "a promise sets apart each similar evening that has a gesture"
  var before = sample()
  before.guests.put("beto", Guest { name: "Beto", last_four: "0002" })
  before.contacts.put("beto", sealed("4000-0002"))
  before.evenings.put("again", Evening {
    ..betos(1, table_number: 4),
    call: :taken(signed("mora")),
  })

  expect verdict_on(before, "mora", db => force_promise(edit db, "again", dessert()), lines: [
    ("again", :promised("Dessert")),
  ]) is none
  expect verdict_on(before, "mora", db => {
    for id in ["calling", "again"] { force_promise(edit db, id, dessert()) }
  }) == rule
}

test "the history says who set a similar evening apart" {
  rule = "the history says who set a similar evening apart"
  expect promising_beside(other: evening(7), set_apart: ["beto's"]) == rule
  expect promising_beside(other: evening(7), set_apart: ["beto's"], line_under: "beto's") == rule
  expect saving_held("mateo", Promise { ..dessert(), set_apart: ["honored"] }, :no_answer) == rule
}

test "no gesture is honored after a similar entry's, unless they've been set apart" {
  rule = "no gesture is honored after a similar entry's, unless they've been set apart"
  expect saving("hana", "promised", honored("hana")) is none
  expect saving_held("hana", honored("hana"), :honored(march(10))) == rule
}
