import server/private_rows { Private }
import ../rows { Contact, Guest }
import ../sample_book { sample, sealed }

test "only a manager can correct a guest" {
  rule = "only a manager can correct a guest"
  renamed = Guest { name: "Martha", last_four: "5678", former_names: ["Marta"] }
  expect verdict("mora", db => db.guests.put("marta", renamed), lines: corrections) is none
  expect verdict("hugo", db => db.guests.put("marta", renamed)) == rule
  expect verdict("hugo", db => db.contacts.remove("marta")) == rule
}

test "a guest stays in the book, with every name that they've had" {
  rule = "a guest stays in the book, with every name and number that they've had"
  var before = sample()
  before.guests.put("marta", Guest { name: "B", last_four: "5678", former_names: ["A"] })
  renamed = Guest { name: "C", last_four: "5678", former_names: ["A", "B"] }
  expect verdict_on(before, "mora", db => db.guests.put("marta", renamed), lines: corrections)
    is none
  forgetful = Guest { ..renamed, former_names: [each("A", "B")] }
  expect verdict_on(before, "olga", db => db.guests.put("marta", forgetful)) == rule
  expect verdict("olga", db => db.guests.remove("marta")) == rule
}

test "a guest stays in the book, with every number that they've had" {
  rule = "a guest stays in the book, with every name and number that they've had"
  var before = sample()
  before.contacts.put("marta", sealed("4000-0002", ["4000-0001"]))
  renumbered = sealed("4000-0003", ["4000-0001", "4000-0002"])
  expect verdict_on(before, "mora", db => db.contacts.put("marta", renumbered), lines: corrections)
    is none
  forgetful = sealed("4000-0003", [each("4000-0001", "4000-0002")])
  expect verdict_on(before, "olga", db => db.contacts.put("marta", forgetful)) == rule
  expect verdict("olga", db => db.contacts.remove("marta")) == rule
}

test "every evening has a guest, whose number is sealed for the managers" {
  rule = "every evening has a guest, whose number is sealed for the managers"
  expect verdict("hugo", db => db.evenings.put("new", betos(5)), lines: [("new", :recorded)])
    == rule
  expect verdict("hugo", db => db.contacts.put("beto", sealed("4000-0002"))) == rule
  owner = each("managers", "hugo")
  adding = verdict("hugo", db => {
    db.guests.put("beto", Guest { name: "Beto", last_four: "0002" })
    db.contacts.put("beto", Private(owner, Contact { phone: "4000-0002" }))
  })

  expect adding == if owner == "managers" { none } else { rule }
}
