// Opening a book from the release before promises had last days. In the folder of this name, which
// that release wrote, Mora has promised Marta the wine.
import test_tabs
import server/scenarios
import ./desk
import ./evenings
import ./house { House, OldBook, date, play_upgraded, read, says }

const spare_journal: [u8] = embed "release_before_last_days/state.0"
const journal: [u8] = embed "release_before_last_days/state.1"
const journal_end: [u8] = embed "release_before_last_days/state.end"

// The scene is also given the id of Marta's evening.
pub fn play_with_undated_promise(scene: fn(House, Text)) {
  play_upgraded(OldBook { spare_journal, journal, journal_end }, house => {
    scene(house, house.hugo.send(Server.desk.look_up("Marta")).promised.newest[0].id)
  })
}

test "an earlier release's promise has no last day until its guest is reached"
    with scenarios, test_tabs {
  play_with_undated_promise((opened, id) => {
    var house = opened
    expect read(house.hugo.open_tab("/"), ".last-day") == ["No last day yet"]
    for day in [30, 31] {
      house.skip_to(date(3, day))
      expect house.to_remind().has(id) == (day == 31)
    }

    house.skip_to(date(6, 10))
    expect house.summary(id).stage is :promised and house.owed() == (1, 30_000)
    expect house.mateo.send(house.renewing(id)) fails e and says(e, "Only a lapsed promise")
    tab = house.mateo.open_tab("/evenings/{id}")
    tab.click("Take this reminder")
    expect read(tab, "#reminder b") == ["Last day: Aug 9, 2027"] and house.last_day(id) is none
    tab.click("Reached")
    expect house.last_day(id) == date(8, 9) and house.to_remind().is_empty()
    for day in [25, 26] {
      house.skip_to(date(7, day))
      expect house.to_remind().has(id) == (day == 26)
    }

    expect (house.promised_in(3), house.promised_in(6)) == (30_000, 0)
  })
}

test "while it has no last day, its day can be corrected to any since it was made" with scenarios {
  play_with_undated_promise((opened, id) => {
    var house = opened
    house.skip_to(date(6, 10))
    house.honor(id, day: date(6, 1))
    for day in [date(3, 1), date(6, 10)] {
      house.hugo.send(house.correcting_day(id, day))
      expect house.honored_on(id) == day
    }
  })
}

test "it holds a similar promise that's made just after the upgrade" with scenarios {
  play_with_undated_promise((house, marta) => {
    again = house.record("Martha", "4000-0002", day: date(2, 27))
    house.promise(again, "Dessert")
    house.correct_guest(again, "Marta Pérez", "4000-0002")
    expect house.mora.send(Server.evenings.one(again)).held_by == [marta]
  })
}

test "it's listed after those that have a last day, and gets none that wasn't shown"
    with scenarios {
  play_with_undated_promise((opened, marta) => {
    var house = opened
    house.skip_to(date(3, 2))
    juan = house.record("Juan Gómez", "11 5555-0002")
    house.promise(juan, "Dessert")
    house.skip_to(date(4, 17))
    expect house.to_remind() == [copy juan, copy marta]
    house.set_lifetime(21)
    expect house.remind(marta, date(6, 16)) fails e and says(e, "would now be 8 May 2027")
    expect house.last_day(marta) is none
    house.honor(marta)
  })
}
