import test_tabs { css }
import server/scenarios { wait }
import ./house { date, open_house, read, says, shows }
import ./main { play }
import ./rows { Stamp }
import ./promises

test "a guest is to be reminded from 14 days before the last, until they're reached"
    with scenarios, test_tabs {
  play(() => {
    var house = open_house()
    id = house.promise_wine()
    house.skip_to(date(4, 15))
    expect read(house.mora.open_tab("/calls"), "#reminders h2, #reminders p")
      == ["To remind", "There's nobody to remind."]
    expect house.remind(id, date(4, 30)) fails e and says(e, "isn't to be reminded now")

    house.skip_to(date(4, 16))
    tab = house.mora.open_tab("/calls")
    expect read(tab, "#reminders h3, #reminders p")
      == ["Marta Pérez", "Wine", "Last day: Apr 30, 2027"]
    expect read(tab, "nav .badge") == ["1"]
    tab.click("Marta Pérez")
    tab.click("Take this reminder")
    expect read(tab, "nav .badge").is_empty()
    expect tab.attribute(css("#dial"), "href") == "tel:1143215678"
    tab.click("No answer")
    expect house.to_remind().is_empty() and house.calls_count() == 0
    expect house.remind(id, date(4, 30)) fails e and says(e, "isn't to be reminded now")

    house.skip_to(date(4, 17))
    expect house.to_remind() == [copy id] and house.calls_count() == 1
    next_day = house.mateo.open_tab("/evenings/{id}")
    for button in ["Take this reminder", "Put it back", "Take this reminder", "Reached"] {
      next_day.click(button)
    }

    expect read(next_day, ".history p")[3..] == [
      "Mora took the reminder",
      "Mora called to remind them, and got no answer",
      "Mateo took the reminder",
      "Mateo put the reminder back",
      "Mateo took the reminder",
      "Mateo reminded them that the last day is Apr 30, 2027",
    ]

    for day in [17, 18, 30] {
      house.skip_to(date(4, day))
      expect house.to_remind().is_empty() and house.last_day(id) == date(4, 30)
    }
  })
}

test "only the manager who has a reminder ends it, and another takes it over on purpose"
    with scenarios, test_tabs {
  play(() => {
    var house = open_house()
    id = house.promise_wine()
    house.skip_to(date(4, 16))
    endings = [
      Server.reminders.put_back(id, false),
      Server.reminders.put_back(id, true),
      Server.reminders.reach(id, Seen.of(date(4, 30))),
    ]
    expect house.mora.send(endings[2]) fails e and says(e, "Take the reminder first.")
    expect house.hugo.send(house.taking_reminder(house.mora, id)) fails e
      and says(e, "Only a manager")
    expect read(house.hugo.open_tab("/evenings/{id}"), "#reminder").is_empty()
    stale = house.taking_reminder(house.mateo, id)
    house.mora.send(house.taking_reminder(house.mora, id))
    expect house.mateo.send(stale) fails e and says(e, "Mora has just taken this reminder.")
    for ending in endings {
      expect house.owner.send(ending) fails e and says(e, "Mora has this reminder")
    }

    (moras, tab) = (house.mora.open_tab("/calls"), house.mateo.open_tab("/evenings/{id}"))
    expect shows(moras, "You have it")
    tab.click("Take over")
    tab.click("Take it over")
    wait(3s)
    expect shows(tab, "Your reminder") and shows(moras, "Mateo has it")
    expect house.mora.send(endings[2]) fails e and says(e, "Mateo has this reminder")
  })
}

test "the soonest last day comes first, and what's honored or lapsed isn't listed" with scenarios {
  play(() => {
    var house = open_house()
    ids = [
      house.record("Ana", "4000-0001"),
      house.record("Beto", "4000-0002"),
      house.record("Cora", "4000-0003"),
      house.record("Dani", "4000-0004"),
    ]
    for (at, days) in [(0, 30), (1, 22), (2, 21), (3, 25)] {
      house.set_lifetime(days)
      house.promise(ids[at], "Dessert")
    }

    house.skip_to(date(3, 22))
    expect house.to_remind() == [2, 1, 3, 0].map(at => copy ids[at])

    // Taking a reminder doesn't spoil the dialog that a host has open.
    honoring = house.honoring(ids[3], date(3, 22))
    house.mora.send(house.taking_reminder(house.mora, ids[3]))
    house.hugo.send(honoring)
    house.skip_to(date(3, 23))
    expect house.to_remind() == [1, 0].map(at => copy ids[at])
  })
}

test "of the promises that have no last day, the oldest comes first" {
  var db = State {}
  for (id, day) in [("a", 3), ("b", 1), ("c", 2)] {
    made = Stamp { by: "mora", at: date(3, day).start_of_day() }
    month = date(3, day).year_month()
    db.promises.put(id, Promise { gesture_id: "wine", name: "Wine", cost: 1, month, made })
  }

  expect due(db, date(6, 10)).map(it => copy it.0) == ["b", "c", "a"]
}

test "a reminder whose promise is held during the call is still its taker's once that's freed"
    with scenarios {
  play(() => {
    var house = open_house()
    (wine, dessert) =
      (house.promise_wine(), house.record("Marta Peres", "4000-0002", day: date(2, 27)))
    house.promise(dessert, "Dessert")
    house.skip_to(date(4, 16))
    house.mateo.send(house.taking_reminder(house.mateo, dessert))
    house.correct_guest(dessert, "Marta Pérez", "4000-0002")
    reaching = Server.reminders.reach(dessert, Seen.of(date(4, 30)))
    expect house.to_remind() == [copy wine] and house.calls_count() == 2
    expect house.mateo.send(reaching) fails e and says(e, "isn't to be reminded now")

    house.mora.send(Server.promises.free(dessert, [wine]))
    expect house.calls_count() == 1
    expect house.mora.send(reaching) fails e and says(e, "Mateo has this reminder")
    house.mateo.send(reaching)
  })
}
