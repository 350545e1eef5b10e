import calls { Seen }
import test_tabs
import server/scenarios
import ./house { date, open_house, read, says, shows }
import ./main { play }
import ./people { invited }
import ./evenings

test "a guest's page has their evenings and visits, and a visit can be removed"
    with scenarios, test_tabs {
  play(() => {
    var house = open_house()
    (id, _) = (house.record(), house.record(day: date(2, 10), problem: :bill))
    house.visit(house.record("Beto", "4000-0002", day: date(2, 10)), date(2, 20))
    house.promise(id, "Wine")
    house.skip_to(date(3, 9))
    house.visit(id, date(3, 5))
    house.honor(id, day: date(3, 5))
    house.visit(id, date(3, 8), bill: 88_000)

    tab = house.hugo.open_tab("/evenings/{id}")
    tab.click("Guest's page")
    expect read(tab, "hgroup p") == ["Phone ends in 5678"] and not tab.is_visible("Correct")
    expect read(tab, "#evenings h3, #evenings .badge")
      == ["Steak not as ordered", "Won back", "Wrong bill", "To call"]
    expect read(tab, "#visits small")
      == ["Recorded by Hugo", "They had a gesture that day, so it doesn't count"]
    expect read(tab, "#visits .number") == ["$ 88.000"]
    tab.click("Remove the visit of Mar 8, 2027")
    tab.click("Remove")
    expect read(tab, "#evenings .badge") == ["Honored", "To call"]
  })
}

test "a host can't remove a colleague's visit, and a manager can" with scenarios {
  play(() => {
    (house, (hana, _)) = (open_house(), invited("Hana"))
    id = house.record(day: date(2, 10))
    house.visit(id, date(2, 20))
    reading = Server.guests.one(house.summary(id).guest.id)
    listed = copy hana.send(reading).visits[0]
    removing = Server.visits.remove(Seen.of(listed.visit))
    expect not listed.may_remove
    expect hana.send(removing) fails e and says(e, "Only a manager, or whoever recorded this")
    house.mora.send(removing)
    expect hana.send(reading).visits.is_empty()

    // A late repeat leaves alone the visit that has been recorded in its place.
    house.visit(id, date(2, 20), bill: 5)
    expect house.mateo.send(removing) fails e and says(e, "changed since")
  })
}

test "a manager corrects a number, but not to another guest's" with scenarios, test_tabs {
  play(() => {
    house = open_house()
    (id, _) = (house.record(), house.record("Beto", "4000-0002"))
    guest_id = copy house.summary(id).guest.id
    tab = house.mora.open_tab("/guests/{guest_id}")
    tab.click("Correct")
    tab.type("Phone", "15 4000 0002")
    tab.click("Save")
    expect shows(tab, "That number is already in the book, as Beto's.")
    tab.type("Phone", "11 4321-9999")
    tab.click("Save")
    expect house.hugo.send(Server.evenings.guest_with("4321-9999"))?.last_four == "9999"
    expect house.hugo.send(Server.evenings.guest_with("4321-5678")) is none
    tab.visit("/evenings/{id}")
    expect shows(tab, "corrected the guest's details")

    details = Details { name: "Marta", phone: "11 4321-9999" }
    renaming =
      Server.guests.correct(guest_id, Edit.of(details, Details { ..details, name: "Hugo's aunt" }))
    expect house.hugo.send(renaming) fails e and says(e, "Only a manager")
  })
}
