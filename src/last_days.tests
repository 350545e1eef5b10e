import test_tabs
import server/scenarios { move_clock, wait }
import ./house { date, open_house, read, says, shows }
import ./main { play }

test "a promise lasts 60 days, which the manager sees first and a host sees after"
    with scenarios, test_tabs {
  play(() => {
    house = open_house()
    id = house.record("Marta Pérez", day: date(2, 27))
    tab = house.mora.open_tab("/evenings/{id}")
    tab.click("Take this call")
    expect read(tab, ".last-day") == ["Last day: Apr 30, 2027. Tell the guest."]
    tab.click("Wine")
    tab.click("Promise it")
    for address in ["/", "/evenings/{id}"] {
      expect read(house.hugo.open_tab(address), ".last-day") == ["Last day: Apr 30, 2027"]
    }
  })
}

test "only an owner sets how long promises last, from 21 to 365 days" with scenarios, test_tabs {
  play(() => {
    house = open_house()
    expect not house.mora.open_tab("/budget").is_visible("Change how long promises last")
    expect house.mora.send(Server.last_days.set(Edit.of(60, 30))) fails e
      and says(e, "Only an owner")
    for (days, status) in [(20, 400), (366, 400), (21, 200)] {
      body = `{"change":{"was":60,"now":` + "{days}" + "}}"
      expect house.owner.post("/_calls/last_days/set", body).status() == status
    }

    tab = house.owner.open_tab("/budget")
    tab.click("Change how long promises last")
    tab.type("Days", "366")
    tab.click("Save")
    expect read(tab, ".field-error") == ["Enter from 21 to 365 days."]
    tab.type("Days", "365")
    tab.click("Save")
    expect read(tab, "#lifetime b") == ["365 days"]
    expect house.last_day(house.promise_wine()) == Date.of(2028, 2, 29)
  })
}

test "a new setting stops a promise that's under way, and leaves earlier ones alone"
    with scenarios, test_tabs {
  play(() => {
    house = open_house()
    (marta, juan) = (house.promise_wine(), house.record("Juan Gómez", "11 5555-0002"))
    tab = house.mateo.open_tab("/evenings/{juan}")
    tab.click("Take this call")
    tab.click("Dessert")
    as_shown = house.promising(juan, "Dessert")
    house.set_lifetime(21)
    expect house.mateo.send(as_shown) fails e and says(e, "would now be 22 March 2027")
    wait(3s)
    tab.click("Promise it")
    expect house.summary(juan).gesture is none and shows(tab, "Last day: Mar 22, 2027")
    tab.click("Promise it")
    expect house.last_day(juan) == date(3, 22) and house.last_day(marta) == date(4, 30)
  })
}

test "a promise is refused if the day has turned since its last day was shown" with scenarios {
  play(() => {
    house = open_house()
    id = house.record()
    house.take_call(house.mora, id)
    as_shown = house.promising(id, "Wine")
    move_clock(23h)
    expect house.mora.send(as_shown) fails e and says(e, "would now be 1 May 2027")
  })
}

// ## Lapsing

test "a promise lapses at five on the morning after its last day" with scenarios, test_tabs {
  play(() => {
    var house = open_house()
    id = house.promise_wine()
    house.skip_to(date(4, 30))
    move_clock(22h + 58m)
    desk = house.hugo.open_tab("/")
    desk.click("Honor Marta Pérez's gesture")
    wait(1m)
    expect house.summary(id).stage is :promised and house.owed() == (1, 30_000)
    wait(1m)
    expect house.summary(id).stage is :lapsed and house.promised_in(3) == 30_000
    expect house.owed() == (0, 0) and (house.all_time().promised, house.all_time().lapsed) == (1, 1)

    desk.click("Mark it honored")
    expect shows(desk, "“Wine” has lapsed. Ask a manager.")
    desk.click("Cancel")
    wait(1m)
    expect read(desk, "h3").is_empty() and shows(desk, "No guest is owed anything.")
    desk.type("Find a guest", "marta")
    wait(1s)
    expect read(desk, "h3, .last-day, .ticket .badge, .ticket button")
      == ["Marta Pérez", "Last day: Apr 30, 2027", "Lapsed. Ask a manager."]
    expect not shows(desk, "Nobody in the book")
    desk.visit("/evenings/{id}")
    expect read(desk, "#gesture .badge, #gesture button") == ["Lapsed. Ask a manager."]
    desk.visit("/book?filter=stage:lapsed")
    expect read(desk, "tbody .badge") == ["Lapsed"]
  })
}

test "only a manager honors a lapsed promise, and only for a day up to its last"
    with scenarios, test_tabs {
  play(() => {
    var house = open_house()
    id = house.promise_wine()
    house.skip_to(date(5, 1))
    for day in [date(3, 1), date(4, 30), date(5, 1)] {
      expect house.honor(id, day: day) fails e and says(e, "Ask a manager")
    }

    tab = house.mateo.open_tab("/evenings/{id}")
    tab.click("Honor Marta Pérez's gesture")
    expect tab.value("Day of the visit") == "" and shows(tab, "only if it was served by Apr 30")
    tab.type("Day of the visit", "2027-05-01")
    tab.click("Mark it honored")
    expect read(tab, ".field-error") == ["Its last day was 30 April 2027."]
    tab.type("Day of the visit", "2027-04-30")
    tab.click("Mark it honored")
    expect house.summary(id).stage is :honored and house.all_time().lapsed == 0
  })
}

test "a lapsed promise is still its evening's one gesture, until it's taken back" with scenarios {
  play(() => {
    var house = open_house()
    id = house.promise_wine()
    house.skip_to(date(5, 1))
    for manager in [copy house.mora, copy house.mateo, copy house.owner] {
      expect house.take_call(manager, id) fails e and says(e, "an evening gets one gesture")
      expect manager.send(house.promising(id, "Dessert")) fails e and says(e, "gets one gesture")
    }

    again = house.record("Marta Pérez", day: date(2, 28))
    expect house.promise(again, "Dessert") fails e and says(e, "Confirm that it isn't")
    taking_back = house.taking_back(id)
    expect house.mateo.send(taking_back) fails e and says(e, "Only the manager who made")
    house.mora.send(taking_back)
    expect house.promised_in(3) == 0
  })
}
