import test_tabs
import server/scenarios { move_clock, wait }
import ./house { date, open_house, read, says, shows }
import ./main { play }

test "a promise lasts 60 days, which the manager sees first and a host sees after"
    with scenarios, test_tabs {
  play(() => {
    house = open_house()
    id = house.record("Marta Pérez", day: date(2, 27))
    tab = house.mora.open_tab("/evenings/{id}")
    tab.click("Take this call")
    expect read(tab, ".last-day") == ["Last day: Apr 30, 2027. Tell the guest."]
    tab.click("Wine")
    tab.click("Promise it")
    for address in ["/", "/evenings/{id}"] {
      expect read(house.hugo.open_tab(address), ".last-day") == ["Last day: Apr 30, 2027"]
    }
  })
}

test "only an owner sets how long promises last, from 21 to 365 days" with scenarios, test_tabs {
  play(() => {
    house = open_house()
    expect not house.mora.open_tab("/budget").is_visible("Change how long promises last")
    expect house.mora.send(Server.last_days.set(Edit.of(60, 30))) fails e
      and says(e, "Only an owner")
    for (days, status) in [(20, 400), (366, 400), (21, 200)] {
      body = `{"change":{"was":60,"now":` + "{days}" + "}}"
      expect house.owner.post("/_calls/last_days/set", body).status() == status
    }

    tab = house.owner.open_tab("/budget")
    tab.click("Change how long promises last")
    tab.type("Days", "366")
    tab.click("Save")
    expect read(tab, ".field-error") == ["Enter from 21 to 365 days."]
    tab.type("Days", "365")
    tab.click("Save")
    expect read(tab, "#lifetime b") == ["365 days"]
    expect house.last_day(house.promise_wine()) == Date.of(2028, 2, 29)
  })
}

test "a new setting stops a promise that's under way, and leaves earlier ones alone"
    with scenarios, test_tabs {
  play(() => {
    house = open_house()
    (marta, juan) = (house.promise_wine(), house.record("Juan Gómez", "11 5555-0002"))
    tab = house.mateo.open_tab("/evenings/{juan}")
    tab.click("Take this call")
    tab.click("Dessert")
    as_shown = house.promising(juan, "Dessert")
    house.set_lifetime(21)
    expect house.mateo.send(as_shown) fails e and says(e, "would now be 22 March 2027")
    wait(3s)
    tab.click("Promise it")
    expect house.summary(juan).gesture is none and shows(tab, "Last day: Mar 22, 2027")
    tab.click("Promise it")
    expect house.last_day(juan) == date(3, 22) and house.last_day(marta) == date(4, 30)
  })
}

test "a promise is refused if the day has turned since its last day was shown" with scenarios {
  play(() => {
    house = open_house()
    id = house.record()
    house.take_call(house.mora, id)
    as_shown = house.promising(id, "Wine")
    move_clock(23h)
    expect house.mora.send(as_shown) fails e and says(e, "would now be 1 May 2027")
  })
}
