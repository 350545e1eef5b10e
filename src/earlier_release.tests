// Promises that were saved before any had a last day. earlier_release/ is the data folder that the
// release of that time wrote, in a scene that opened the house and had Mora promise Marta the wine.
import calls { Seen }
import test_tabs
import server/scenarios
import ./account { signed_in }
import ./desk
import ./house { House, date, read, says, shows }
import ./main { play_on }
import ./evenings

const spare_journal: [u8] = embed "earlier_release/state.0"
const journal: [u8] = embed "earlier_release/state.1"
const journal_end: [u8] = embed "earlier_release/state.end"

pub fn play_upgraded(scene: fn()) {
  play_on(
    [("data/state.0", spare_journal), ("data/state.1", journal), ("data/state.end", journal_end)],
    scene,
  )
}

// Returns the house, and the id of Marta's evening.
pub fn reopen_house() -> (House, Text) {
  // The data was written in a scene's first second, and what's done now has to come after it.
  scenarios.move_clock(1m)
  house = House {
    owner: signed_in("owner"),
    mora: signed_in("Mora"),
    mateo: signed_in("Mateo"),
    hugo: signed_in("Hugo"),
  }

  id = copy house.hugo.send(Server.desk.look_up("Marta")).promised.newest[0].id
  (house, id)
}

test "an earlier release's promise has no last day until its guest is reached"
    with scenarios, test_tabs {
  play_upgraded(() => {
    (opened, id) = reopen_house()
    var house = opened
    expect read(house.hugo.open_tab("/"), ".last-day") == ["No last day yet"]
    for day in [30, 31] {
      house.skip_to(date(3, day))
      expect house.to_remind().has(id) == (day == 31)
    }

    house.skip_to(date(6, 10))
    expect house.summary(id).stage is :promised and house.owed() == (1, 30_000)
    expect house.mateo.send(house.renewing(id)) fails e and says(e, "Only a lapsed promise")
    tab = house.mateo.open_tab("/evenings/{id}")
    tab.click("Take this reminder")
    expect read(tab, "#reminder b") == ["Last day: Aug 9, 2027"] and house.last_day(id) is none
    tab.click("Reached")
    expect house.last_day(id) == date(8, 9) and house.to_remind().is_empty()
    for day in [25, 26] {
      house.skip_to(date(7, day))
      expect house.to_remind().has(id) == (day == 26)
    }

    expect (house.promised_in(3), house.promised_in(6)) == (30_000, 0)
  })
}

test "while it has no last day, its day can be corrected to any since it was made" with scenarios {
  play_upgraded(() => {
    (opened, id) = reopen_house()
    var house = opened
    house.skip_to(date(6, 10))
    house.honor(id, day: date(6, 1))
    for day in [date(3, 1), date(6, 10)] {
      house.hugo.send(house.correcting_day(id, day))
      expect house.honored_on(id) == day
    }
  })
}

test "it holds a similar promise that's made just after the upgrade" with scenarios {
  play_upgraded(() => {
    (house, marta) = reopen_house()
    again = house.record("Martha", "4000-0002", day: date(2, 27))
    house.promise(again, "Dessert")
    house.correct_guest(again, "Marta Pérez", "4000-0002")
    expect house.mora.send(Server.evenings.one(again)).held_by == [marta]
  })
}

test "it's listed after those that have a last day, and gets none that wasn't shown"
    with scenarios {
  play_upgraded(() => {
    (opened, marta) = reopen_house()
    var house = opened
    house.skip_to(date(3, 2))
    juan = house.record("Juan Gómez", "11 5555-0002")
    house.promise(juan, "Dessert")
    house.skip_to(date(4, 17))
    expect house.to_remind() == [copy juan, copy marta]
    house.set_lifetime(21)
    expect house.remind(marta, date(6, 16)) fails e and says(e, "would now be 8 May 2027")
    expect house.last_day(marta) is none
    house.honor(marta)
  })
}
