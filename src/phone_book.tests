import ./comparing
import ./rows { Guest }
import ./sample_book { evening, sample, sealed }

// An earlier release could save these.
test "two guests whose numbers differ by a foreign prefix each keep theirs, and count as similar" {
  var db = sample()
  db.contacts.put("marta", sealed("+598 99 123 456"))
  db.guests.put("twin", Guest { name: "Sra. Paz", last_four: "3456" })
  db.contacts.put("twin", sealed("+598 099 123 456"))
  db.evenings.put("twin's", Evening { ..evening(7), guest_id: "twin" })
  expect comparing.why_similar(db, "twin's", "promised") is some(:same_number)
  expect comparing.why_similar(db, "promised", "twin's") is some(:same_number)
  expect guest_with(db, "+598 99 123 456") == "marta"
  expect guest_with(db, "+598 099 123 456") == "twin"
}
