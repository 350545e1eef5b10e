// Opening a book from the release before invitations kept who sent them. In the folder of this
// name, which that release wrote, Mora has invited Ines. She has also promised six guests a
// dessert, in three pairs which that release didn't take for similar.
import test_tabs
import extra/data_table { Query }
import server/scenarios { anonymous }
import ../share/phones { Phone }
import ./house { House, OldBook, date, play_upgraded, read, says }
import ./people { id_of }
import ./reset
import ./book
import ./evenings
import ./desk

const spare_journal: [u8] = embed "release_before_inviters/state.0"
const journal: [u8] = embed "release_before_inviters/state.1"
const journal_end: [u8] = embed "release_before_inviters/state.end"

const code_for_ines = "c83b7694c5da59cdc08d8a6120bdd8dn"

fn play_with_pairs(scene: fn(House)) {
  // Scenes number their requests alike, so the store has to forget the ones that wrote this.
  play_upgraded(OldBook { spare_journal, journal, journal_end }, scene, idle: 48h)
}

fn entry_of(house: House, name: Str) -> Text {
  rows = house.hugo.send(Server.book.page(Query {})).rows
  copy (rows.first_where(it => it.guest.name == name) else panic("{name} isn't in the book")).id
}

fn expect_later_is_held(house: House, earlier_name: Str, later_name: Str) {
  (earlier, later) = (entry_of(house, earlier_name), entry_of(house, later_name))
  expect house.mora.send(Server.evenings.one(later)).held_by == [copy earlier]
  expect house.honor(later) fails e and says(e, "is on hold")
  house.honor(earlier)
  expect house.honor(later) fails e and says(e, "is on hold")
}

test "a promise that was saved under the same name with other marks is held" with scenarios {
  play_with_pairs(
    house => expect_later_is_held(house, "Alberto Tito Pérez", "Alberto «Tito» Pérez")
  )
}

test "a promise that was saved under the same number with a 0 is held" with scenarios {
  play_with_pairs(house => expect_later_is_held(house, "Ana Ruiz", "Sra. Ruiz"))
}

test "a promise that was saved for a second entry of one party is held" with scenarios {
  play_with_pairs(house => expect_later_is_held(house, "Juan Gómez", "Ana Díaz"))
}

test "the book opens with every guest and promise, and Calls lists the three that are held"
    with scenarios, test_tabs {
  play_with_pairs(house => {
    guests = house.hugo.send(Server.book.page(Query {})).rows.map(it => copy it.guest.id)
    expect Set.of(guests).size == 7 and house.promised_in(3) == 60_000
    expect read(house.mora.open_tab("/calls"), "#held h3")
      == ["Alberto «Tito» Pérez", "Sra. Ruiz", "Ana Díaz"]
  })
}

test "two guests who were saved with one number stay two, and any way of writing it finds both"
    with scenarios {
  play_with_pairs(house => {
    (plain, with_zero, third): (Phone, Phone, Phone) =
      ("+52 55 1234 5678", "+52 (0)55 1234 5678", "+52 01 55 1234 5678")
    for search in [plain, with_zero, third] {
      found = house.hugo.send(Server.desk.look_up(search)).promised.newest
      expect found.map(it => copy it.guest.name) == ["Sra. Ruiz", "Ana Ruiz"]
    }

    for (phone, day, name) in [
      (plain, date(2, 1), "Ana Ruiz"),
      (with_zero, date(2, 2), "Sra. Ruiz"),
      (third, date(2, 3), "Ana Ruiz"),
    ] {
      expect house.summary(house.record("Ruiz", phone, day: day)).guest.name == name
      expect house.record("Ruiz", third, day: day) fails e and says(e, "already recorded {name}'s")
    }

    later = entry_of(house, "Sra. Ruiz")
    expect house.correct_guest(later, "Sra. Ruiz", plain) fails e and says(e, "as Ana Ruiz's")
    for phone in [with_zero, third] { house.correct_guest(later, "Señora Ruiz", phone) }
    expect house.correct_guest(
      entry_of(house, "Ana Díaz"),
      "Ana Díaz",
      "+52 1 55 1234 5678",
    ) fails e and says(e, "already in the book")
  })
}

test "an earlier release's invitation outlasts its sender, unless they send it again"
    with scenarios {
  is_sent_again = each(true, false)
  play_with_pairs(house => {
    if is_sent_again {
      house.mora.send(Server.people.invite("Ines", "ines@example.com", :host))
    }

    house.owner.send(Server.people.set_disabled(id_of(house.owner, "Mora"), true))
    expect house.owner.send(Server.people.list()).any(it => it.name == "Ines") != is_sent_again
    joining = anonymous().post_call(Server.reset.set_password(code_for_ines, "a-password"))
    expect joining.status() == if is_sent_again { 400 } else { 200 }
  })
}
