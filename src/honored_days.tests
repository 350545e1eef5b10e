import test_tabs { BrowserTab }
import server/scenarios { wait }
import ./evenings
import ./house { House, date, open_house, read, says, shows }
import ./main { play }
import ./people { invited }
import ./results
import ./visits

// Mora promises Marta the wine on 1 March, and on the 8th Hugo marks it honored for that day.
fn honor_wine() -> (House, Text) {
  var house = open_house()
  id = house.promise_wine()
  house.skip_to(date(3, 8))
  house.honor(id)
  (house, id)
}

fn won_back_on(house: House, id: Str) -> Date? { house.summary(id).gesture?.won_back_on }

fn billed(house: House) -> Int { house.mora.send(Server.results.report(:ever)).takings.billed }

fn correct_on(tab: BrowserTab, day: Str) {
  tab.click("Correct the gesture's day")
  tab.type("The gesture's day", day)
  tab.click("Save")
}

test "a host who marked a gesture two days late corrects it, and the guest is won back"
    with scenarios, test_tabs {
  play(() => {
    (house, id) = honor_wine()
    expect house.visit(id, date(3, 8)) fails e and says(e, "They had a gesture on 8 March 2027")
    tab = house.hugo.open_tab("/evenings/{id}")
    tab.click("Correct the gesture's day")
    expect tab.value("The gesture's day") == "2027-03-08"
    tab.type("The gesture's day", "2027-03-06")
    tab.click("Save")
    expect not tab.is_visible("Save")
    expect read(tab, ".track small") == ["Feb 27", "Mar 1", "Mar 6", "—"]
    expect read(tab, ".history p")[3..] == [
      "Hugo marked it honored on Mar 8",
      "Hugo corrected the day from Mar 8, 2027 to Mar 6, 2027",
    ]

    house.visit(id, date(3, 8), bill: 90_000)
    expect won_back_on(house, id) == date(3, 8)
    total = house.all_time()
    expect (total.honored, total.won_back, total.spent, billed(house)) == (1, 1, 30_000, 90_000)
    wait(3s)
    expect read(tab, "main > header .badge") == ["Won back"]
      and tab.is_visible("Correct the gesture's day")
  })
}

test "only whoever honored a gesture, or a manager, corrects its day, and it stays honored"
    with scenarios, test_tabs {
  play(() => {
    (house, id) = honor_wine()
    (ines, _) = invited("Ines")
    tab = ines.open_tab("/evenings/{id}")
    expect shows(tab, "Wine") and not tab.is_visible("Correct the gesture's day")
    expect ines.send(house.correcting_day(id, date(3, 6))) fails e and e.kind is :forbidden
    correct_on(house.mateo.open_tab("/evenings/{id}", browser: "office"), "2027-03-06")
    wait(3s)
    expect read(tab, ".history p").last()
      == "Mateo corrected the day from Mar 8, 2027 to Mar 6, 2027"
    house.hugo.send(house.correcting_day(id, date(3, 5)))
    for person in [ines, house.hugo, house.mora, house.owner] {
      expect person.send(house.honoring(id, date(3, 8))) fails e
        and says(e, "already honored on 5 March 2027, by Hugo")
    }

    for manager in [house.mora, house.owner] {
      expect manager.send(house.taking_back(id)) fails e and says(e, "has been honored")
    }
  })
}

test "an evening whose gesture hasn't been honored has no day to correct"
    with scenarios, test_tabs {
  play(() => {
    (house, _) = honor_wine()
    juan = house.record("Juan Gómez", "11 5555-0002")
    expect house.mora.send(house.correcting_day(juan, date(3, 8))) fails e and says(e, "no promise")
    house.promise(juan, "Dessert")
    expect not house.mora.open_tab("/evenings/{juan}").is_visible("Correct the gesture's day")
    expect house.mora.send(house.correcting_day(juan, date(3, 8))) fails e
      and says(e, "hasn't been honored")
    expect house.summary(juan).stage is :promised
  })
}

test "a form that was open during another correction is refused, and told the day"
    with scenarios, test_tabs {
  (meanwhile, typed) = (each([6], [6, 8]), each("2027-03-05", "2027-03-06", "2027-03-08"))
  play(() => {
    (house, id) = honor_wine()
    tab = house.hugo.open_tab("/evenings/{id}")
    tab.click("Correct the gesture's day")
    tab.type("The gesture's day", typed)
    for day in meanwhile { house.mateo.send(house.correcting_day(id, date(3, day))) }
    saved = meanwhile[meanwhile.size - 1]
    wait(3s)
    for _ in 0..2 {
      tab.click("Save")
      expect shows(tab, "it's now {saved} March 2027") and house.honored_on(id) == date(3, saved)
    }

    tab.click("Cancel")
    tab.click("Correct the gesture's day")
    expect tab.value("The gesture's day") == "2027-03-0{saved}"
    tab.type("The gesture's day", "2027-03-04")
    tab.click("Save")
    expect house.honored_on(id) == date(3, 4)
  })
}

test "a note or a paid visit doesn't stop a form that's open" with scenarios {
  play(() => {
    (house, id) = honor_wine()
    correcting = house.correcting_day(id, date(3, 6))
    house.mora.send(Server.evenings.add_note(id, "She came on Saturday."))
    house.visit(id, date(3, 7))
    house.hugo.send(correcting)
    expect won_back_on(house, id) == date(3, 7)
  })
}

test "a day is taken from the promise until today, and the same one adds no line" with scenarios {
  play(() => {
    (house, id) = honor_wine()
    before = house.mora.send(Server.evenings.one(id))
    expect house.mora.send(house.correcting_day(id, date(2, 28))) fails e
      and says(e, "It was only promised on 1 March 2027.")
    expect house.mora.send(house.correcting_day(id, date(3, 9))) fails e
      and says(e, "hasn't come yet")
    house.mora.send(house.correcting_day(id, date(3, 8)))
    expect house.mora.send(Server.evenings.one(id)) == before
    house.mora.send(house.correcting_day(id, date(3, 1)))
    expect house.honored_on(id) == date(3, 1)
  })
}

test "a day is never corrected to after the last day, or to before a renewal" with scenarios {
  play(() => {
    var house = open_house()
    id = house.promise_wine()
    house.skip_to(date(5, 10))
    house.mateo.send(house.renewing(id))
    house.skip_to(date(5, 12))
    house.honor(id)
    house.skip_to(date(7, 20))
    for day in [date(4, 30), date(5, 9)] {
      expect house.owner.send(house.correcting_day(id, day)) fails e
        and says(e, "It was only renewed on 10 May 2027.")
    }

    expect house.owner.send(house.correcting_day(id, date(7, 10))) fails e
      and says(e, "Its last day was 9 July 2027.")
    for day in [date(5, 10), date(7, 9)] {
      house.hugo.send(house.correcting_day(id, day))
      expect house.honored_on(id) == day
    }
  })
}

test "paid visits stay, and count as if the corrected day had been the first"
    with scenarios, test_tabs {
  play(() => {
    (opened, id) = honor_wine()
    var house = opened
    house.skip_to(date(3, 10))
    house.visit(id, date(3, 7), bill: 50_000)
    house.visit(id, date(3, 10), bill: 80_000)
    expect (won_back_on(house, id), billed(house)) == (some(date(3, 10)), 80_000)
    house.mora.send(house.correcting_day(id, date(3, 6)))
    expect (won_back_on(house, id), billed(house)) == (some(date(3, 7)), 130_000)

    house.mora.send(house.correcting_day(id, date(3, 10)))
    expect house.summary(id).stage is :honored and billed(house) == 0
    tab = house.hugo.open_tab("/guests/{house.summary(id).guest.id}")
    expect read(tab, "#visits .number") == ["$ 80.000", "$ 50.000"]
    expect read(tab, "#visits small")
      == ["They had a gesture that day, so it doesn't count", "Recorded by Hugo"]
    expect read(tab, ".track small") == ["Feb 27", "Mar 1", "Mar 10", "—"]
    tab.visit("/")
    expect shows(tab, "Honored on Mar 10")
    tab.visit("/book")
    expect read(tab, "td .badge") == ["Honored"]

    house.mora.send(house.correcting_day(id, date(3, 8)))
    expect (won_back_on(house, id), billed(house)) == (some(date(3, 10)), 80_000)
  })
}

test "correcting the day into another month moves no money" with scenarios {
  play(() => {
    (opened, id) = honor_wine()
    var house = opened
    house.skip_to(date(4, 5))
    house.change_gesture("Wine", 40_000, is_offered: false)
    house.mora.send(house.correcting_day(id, date(4, 2)))
    expect house.honored_on(id) == date(4, 2)
    expect (house.promised_in(3), house.promised_in(4)) == (30_000, 0)
    expect house.owed() == (0, 0) and house.all_time().spent == 30_000
  })
}

test "one gesture's day decides whether a visit counts for the guest's other" with scenarios {
  play(() => {
    (opened, wine) = honor_wine()
    var house = opened
    house.skip_to(date(3, 16))
    dessert = house.record("Marta Pérez", day: date(3, 15))
    house.promise(dessert, "Dessert")
    house.skip_to(date(3, 20))
    house.honor(dessert)
    house.skip_to(date(3, 22))
    house.mora.send(house.correcting_day(dessert, date(3, 18)))
    house.mora.send(Server.visits.record(house.summary(wine).guest.id, date(3, 20), 60_000))
    expect [wine, dessert].all(id => won_back_on(house, id) == date(3, 20))
    expect house.mora.send(Server.results.report(:ever)).guests_won_back == 1
    expect billed(house) == 60_000

    house.mora.send(house.correcting_day(dessert, date(3, 20)))
    expect [wine, dessert].all(id => house.summary(id).stage is :honored)
    expect house.all_time().won_back == 0 and billed(house) == 0
  })
}

test "a won-back guest's card has the button beside the gesture's day, and not the visit's"
    with scenarios, test_tabs {
  play(() => {
    var house = open_house()
    id = house.promise_wine()
    house.skip_to(date(3, 8))
    house.honor(id, day: date(3, 6))
    house.visit(id, date(3, 8))
    tab = house.hugo.open_tab("/evenings/{id}")
    expect read(tab, ".honored-day > *")
      == ["“Wine” was honored on Mar 6.", "Correct the gesture's day"]
    expect read(tab, "#gesture .success") == ["They came back on Mar 8 and paid in full."]
    tab.click("Correct the gesture's day")
    expect tab.value("The gesture's day") == "2027-03-06"
  })
}

test "whoever reads the card, at any stage, the day beside the button is the one that it corrects"
    with scenarios, test_tabs {
  (day, is_won_back) = (each(1, 6), each(true, false))
  play(() => {
    (house, id) = honor_wine()
    house.hugo.send(house.correcting_day(id, date(3, day)))
    if is_won_back { house.visit(id, date(3, 8)) }
    sentence = "“Wine” was honored on Mar {day}."
    expect read(invited("Ines").0.open_tab("/evenings/{id}"), ".honored-day > *") == [copy sentence]
    for person in [house.hugo, house.mora, house.owner] {
      tab = person.open_tab("/evenings/{id}")
      expect read(tab, ".honored-day > *") == [copy sentence, "Correct the gesture's day"]
      tab.click("Correct the gesture's day")
      expect tab.value("The gesture's day") == "2027-03-0{day}"
    }
  })
}
