import calls { Edit }
import test_tabs
import server/scenarios { move_clock }
import ./house { date, open_house, read, says, shows }
import ./main { play }
import ./evenings
import ./menu { Terms }

test "renewing moves a promise to this month, at today's cost, if the budget allows"
    with scenarios, test_tabs {
  play(() => {
    var house = open_house()
    id = house.promise_wine()
    house.skip_to(date(4, 30))
    expect house.mora.send(house.renewing(id)) fails e and says(e, "Only a lapsed promise")

    house.skip_to(date(5, 10))
    house.change_gesture("Wine", 40_000)
    juan = house.record("Juan Gómez", "11 5555-0002")
    house.take_call(house.mateo, juan)
    house.mateo.send(house.promising(juan, "Dinner"))
    tab = house.mateo.open_tab("/evenings/{id}")
    expect read(tab, "#renewal b") == ["$ 40.000", "New last day: Jul 9, 2027"]
    tab.click("Renew it")
    expect shows(tab, "only $ 30.000 is left")
    expect house.summary(id).stage is :lapsed and house.promised_in(3) == 30_000

    house.set_budget(110_000)
    expect house.hugo.send(house.renewing(id)) fails e and says(e, "Only a manager")
    expect house.hugo.send(Server.evenings.one(id)).renewal is none
    tab.click("Renew it")
    expect (house.promised_in(3), house.promised_in(5)) == (0, 110_000)
    expect read(tab, "#gesture p") == [
      "Promised by Mora on Mar 1, and renewed on May 10, at a cost of $ 40.000",
      "Last day: Jul 9, 2027",
    ]

    expect read(tab, ".history p").last() == "Mateo renewed it until Jul 9, 2027"
    tab.visit("/budget")
    expect shows(tab, "May 10, renewed") and read(tab, "#owed b") == ["2 promises, at $ 110.000"]

    for day in [date(4, 30), date(5, 9)] {
      expect house.mateo.send(house.honoring(id, day)) fails e and says(e, "renewed on 10 May")
    }

    house.honor(id, day: date(5, 10))
    total = house.all_time()
    expect (total.promised, total.honored, total.lapsed, total.spent) == (2, 1, 0, 40_000)
  })
}

test "a promise can be renewed within a month that's used up, but not while it's retired"
    with scenarios, test_tabs {
  play(() => {
    var house = open_house()
    house.set_lifetime(21)
    id = house.promise_wine()
    house.skip_to(date(3, 10))
    house.promise(house.record("Juan Gómez", "11 5555-0002"), "Dinner")
    house.skip_to(date(3, 12))
    house.remind(id, date(3, 22))
    house.skip_to(date(3, 23))
    expect house.summary(id).stage is :lapsed
    house.change_gesture("Wine", 30_000, is_offered: false)
    expect house.mateo.send(house.renewing(id)) fails e and says(e, "no longer offered")
    expect read(house.mateo.open_tab("/evenings/{id}"), "#renewal p, #renewal button")
      == ["This gesture is no longer offered, so it can't be renewed."]
    house.change_gesture("Wine", 30_001)
    expect house.mateo.send(house.renewing(id)) fails e and says(e, "only $ 30.000 is left")
    house.change_gesture("Wine", 30_000)
    house.mateo.send(house.renewing(id))
    expect house.promised_in(3) == 100_000 and house.last_day(id) == date(4, 13)

    for day in [29, 30] {
      house.skip_to(date(3, day))
      expect house.to_remind().has(id) == (day == 30)
    }

    house.skip_to(date(4, 2))
    taking_back = house.taking_back(id)
    expect house.mateo.send(taking_back) fails e and says(e, "Only the manager who made")
    house.mora.send(taking_back)
    expect (house.promised_in(3), house.promised_in(4)) == (70_000, 0)
  })
}

test "renewing is refused if its cost or its last day isn't the one that was shown" with scenarios {
  change = each("cost", "setting", "day")
  play(() => {
    var house = open_house()
    id = house.promise_wine()
    house.skip_to(date(5, 1))
    as_shown = house.renewing(id)
    match change {
      "cost" => house.change_gesture("Wine", 29_000)
      "setting" => house.set_lifetime(61)
      else => move_clock(23h)
    }

    expect house.mora.send(as_shown) fails e and says(e, "This has changed.")
    expect house.last_day(id) == date(4, 30)
    expect (house.promised_in(3), house.promised_in(5)) == (30_000, 0)
  })
}

test "a promise that's renewed twice counts against the latest month alone" with scenarios {
  play(() => {
    var house = open_house()
    id = house.promise_wine()
    for day in [date(5, 1), date(7, 1)] {
      house.skip_to(day)
      house.mateo.send(house.renewing(id))
    }

    expect [3, 5, 7].map(month => house.promised_in(month)) == [0, 0, 30_000]
    expect house.honor(id, day: date(6, 30)) fails e and says(e, "renewed on 1 July")
    house.take_back(id)
    expect [3, 5, 7].map(month => house.promised_in(month)) == [0, 0, 0]
  })
}

test "a renewed promise keeps the name that the guest was promised, except in the results"
    with scenarios, test_tabs {
  play(() => {
    var house = open_house()
    (id, wine) = (house.promise_wine(), house.gesture("Wine"))
    malbec = Terms { ..wine.terms, name: "Malbec", cost: 35_000 }
    _ = house.owner.send(Server.menu.update(wine.id, Edit.of(wine.terms, malbec)))
    house.skip_to(date(5, 1))
    house.mateo.send(house.renewing(id))
    tab = house.mora.open_tab("/evenings/{id}")
    expect read(tab, "#gesture h2, #gesture p") == [
      "Wine",
      "Promised by Mora on Mar 1, and renewed on May 1, at a cost of $ 35.000",
      "Last day: Jun 30, 2027",
    ]

    tab.visit("/budget")
    expect read(tab, "#ledger tbody tr > *")
      == ["Marta Pérez", "May 1, renewed", "Mateo", "Wine", "Promised", "$ 35.000"]
    expect (house.promised_in(3), house.promised_in(5)) == (0, 35_000)
    tab.visit("/results")
    expect read(tab, "#gestures tbody tr > :first-child") == ["Malbec"]
  })
}
