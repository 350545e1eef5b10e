import calls { Edit }
import test_tabs
import server/scenarios
import ../share/complaints { Complaint }
import ./house { date, open_house, read, says, shows }
import ./main { play }
import ./menu { Terms }
import ./evenings

test "a manager promises a gesture, which counts against the budget at once"
    with scenarios, test_tabs {
  play(() => {
    house = open_house()
    tab = house.mora.open_tab("/evenings/{house.record(day: date(2, 26))}")
    tab.click("Take this call")
    expect read(tab, ".offers small") == ["$ 10.000", "$ 30.000", "$ 70.000"]
    tab.click("Wine")
    tab.click("Promise it")
    expect read(tab, "#gesture hgroup > *")
      == ["Wine", "Promised by Mora on Mar 1, at a cost of $ 30.000"]
    tab.visit("/calls")
    expect shows(tab, "$ 70.000 of this month's $ 100.000 is left")
      and shows(tab, "Nobody is waiting")
    tab.visit("/budget")
    expect read(tab, ".stats dd") == ["$ 100.000", "$ 30.000", "$ 70.000"]
  })
}

test "an evening gets one gesture, from the manager who has its call" with scenarios {
  play(() => {
    house = open_house()
    id = house.record()
    expect house.mora.send(house.promising(id, "Wine")) fails e and says(e, "Take the call first.")
    house.take_call(house.mora, id)
    expect house.owner.send(house.promising(id, "Wine")) fails e and says(e, "Mora has this call")
    expect house.hugo.send(house.promising(id, "Wine")) fails e and e.kind is :forbidden
    house.mora.send(house.promising(id, "Wine"))
    for manager in [copy house.mora, copy house.mateo] {
      expect manager.send(house.promising(id, "Dessert")) fails e
        and says(e, "Mora has already promised “Wine”")
      expect house.take_call(manager, id) fails e and says(e, "an evening gets one gesture")
    }

    expect house.promised_in(3) == 30_000
  })
}

test "the budget can be spent to the last peso, and no further" with scenarios, test_tabs {
  play(() => {
    house = open_house()
    house.promise(house.record("Ana", "4000-0001"), "Dinner")
    id = house.record("Beto", "4000-0002")
    expect house.promise(id, "Dinner") fails e
      and says(e, "That costs $ 70.000, and only $ 30.000 is left")
    tab = house.mora.open_tab("/evenings/{id}")
    expect tab.is_disabled("Dinner") and not tab.is_disabled("Wine")
    house.promise(id, "Wine")
    expect house.promised_in(3) == 100_000
    expect house.set_budget(99_999) fails e and says(e, "$ 100.000 has already been promised")
  })
}

test "a promise is paid for by the month that it's made in, not the evening's" with scenarios {
  play(() => {
    house = open_house()
    house.promise(house.record(day: date(2, 27)), "Wine")
    expect (house.promised_in(2), house.promised_in(3)) == (0, 30_000)
  })
}

test "a change of cost stops a promise that's under way, and leaves earlier ones alone"
    with scenarios {
  play(() => {
    house = open_house()
    house.promise(house.record("Ana", "4000-0001"), "Wine")
    (id, wine) = (house.record("Beto", "4000-0002"), house.gesture("Wine"))
    house.take_call(house.mora, id)
    at_old_cost = house.promising(id, "Wine")
    dearer = Terms { ..wine.terms, cost: 45_000, is_offered: false }
    _ = house.owner.send(Server.menu.update(wine.id, Edit.of(wine.terms, dearer)))
    expect house.mora.send(at_old_cost) fails e and says(e, "changed the menu")
    expect house.promise(id, "Wine") fails e and says(e, "no longer offered")
    expect house.promised_in(3) == 30_000
  })
}

test "an entry is final once it has its gesture" with scenarios {
  play(() => {
    house = open_house()
    id = house.record()
    house.promise(id, "Wine")
    was = copy house.summary(id).complaint
    moving = Server.evenings.correct(id, Edit.of(was, Complaint { ..was, day: date(2, 20) }))
    expect not house.mora.send(Server.evenings.one(id)).may_correct
    expect house.mora.send(moving) fails e and says(e, "the entry is final")
  })
}

test "a manager takes back their own slip, and a colleague can't" with scenarios, test_tabs {
  play(() => {
    house = open_house()
    id = house.record()
    house.promise(id, "Dinner")
    expect not house.mateo.open_tab("/evenings/{id}").is_visible("Take back")
    expect house.mateo.send(house.taking_back(id)) fails e and says(e, "Only the manager who made")

    tab = house.mora.open_tab("/evenings/{id}")
    tab.click("Take back")
    tab.click("Take it back")
    tab.click("Dessert")
    tab.click("Promise it")
    expect house.promised_in(3) == 10_000
    expect read(tab, ".history p")[2..]
      == ["Mora promised “Dinner”", "Mora took back “Dinner”", "Mora promised “Dessert”"]
  })
}

test "taking back last month's promise adds nothing to this month's budget" with scenarios {
  play(() => {
    var house = open_house()
    march = house.record("Ana", "4000-0001")
    house.promise(march, "Dinner")
    house.skip_to(date(4, 2))
    house.promise(house.record("Beto", "4000-0002"), "Dinner")
    house.owner.send(house.taking_back(march))
    expect (house.promised_in(3), house.promised_in(4)) == (0, 70_000)
  })
}

test "a gesture that has been retired isn't offered on a call" with scenarios, test_tabs {
  play(() => {
    house = open_house()
    wine = house.gesture("Wine")
    retired = Terms { ..wine.terms, is_offered: false }
    _ = house.owner.send(Server.menu.update(wine.id, Edit.of(wine.terms, retired)))
    tab = house.mora.open_tab("/evenings/{house.record()}")
    tab.click("Take this call")
    expect read(tab, ".offers small") == ["$ 10.000", "$ 70.000"]
  })
}
