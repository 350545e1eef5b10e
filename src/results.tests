import calls { Edit }
import test_tabs { css }
import server/scenarios
import ./house { House, date, open_house, read, shows }
import ./main { play }
import ./menu { Terms }

// By 20 April:
// - Ana has had two gestures, and then paid 50,000 once, which follows both.
// - Beto paid before his wine and on its day, and hasn't been back since.
// - Cora has paid twice since her dessert, once with no amount given.
// - Dani hasn't come for her dinner, and Eva was content with an apology.
// - Fede's entry was a mistake.
fn busy_spring() -> House {
  var house = open_house()
  house.set_budget(500_000)
  (ana, ana_again) =
    (house.record("Ana", "4000-0001", day: date(1, 31)), house.record("Ana", "4000-0001"))
  beto = house.record("Beto", "4000-0002", day: date(2, 1), problem: :slow)
  cora = house.record("Cora", "4000-0003", problem: :slow)
  for (id, gesture) in [
    (copy ana, "Wine"),
    (copy ana_again, "Dessert"),
    (copy beto, "Wine"),
    (copy cora, "Dessert"),
  ] {
    house.promise(id, gesture)
  }

  house.skip_to(date(4, 20))
  house.honor(ana, day: date(3, 5))
  house.honor(ana_again, day: date(3, 12))
  house.visit(ana, date(3, 13), bill: 50_000)
  for day in [3, 8] { house.visit(beto, date(3, day), bill: 900_000) }
  house.honor(beto, day: date(3, 8))
  house.visit(cora, date(3, 2), bill: 900_000)
  house.honor(cora, day: date(3, 20))
  house.visit(cora, date(4, 2), bill: 81_000)
  house.visit(cora, date(4, 9))

  house.promise(house.record("Dani", "4000-0004", problem: :slow), "Dinner")
  house.close(house.record("Eva", "4000-0005", problem: :slow), :apology)
  house.close(house.record("Fede", "4000-0006", problem: :bill), :mistake)
  house
}

test "the results count returns at full price, and each bill once" with scenarios, test_tabs {
  play(() => {
    tab = busy_spring().owner.open_tab("/results")
    expect read(tab, ".stats dd:first-of-type") == ["2", "75%", "$ 80.000", "$ 131.000"]
    expect shows(tab, "after 6 bad evenings") and shows(tab, "3 of 4 honored")
    expect shows(tab, "from 3 full-price visits, 1 with no amount")
    expect read(tab, "#funnel b") == ["6", "5", "4", "3"]
    expect tab.attribute(css("#funnel .bar-row:last-child .bar span"), "style")?.contains("50%")
      == true
    expect read(tab, "#problems .bar-row > span, #problems small, #problems b")
      == ["Slow service", "1 won back", "4", "Steak not as ordered", "2 won back", "2"]

    expect read(tab, "#gestures tbody tr > *").chunks(7).map(row => row.join(" | ")) == [
      "Dessert | 2 | 0 | 2 | 2 | 100% | $ 10.000",
      "Wine | 2 | 0 | 2 | 1 | 50% | $ 60.000",
      "Dinner | 1 | 0 | 0 | 0 | — | —",
    ]

    expect read(tab, "#outcomes tbody tr > *").chunks(4).map(row => row.join(" | ")) == [
      "Cora | Dessert | Mar 20, 2027 | Apr 2, 2027, 13 days later",
      "Ana | Dessert | Mar 12, 2027 | Mar 13, 2027, 1 day later",
      "Beto | Wine | Mar 8, 2027 | Not yet",
      "Ana | Wine | Mar 5, 2027 | Mar 13, 2027, 8 days later",
    ]
  })
}

test "the results count the lapsed promises, in all and for each gesture"
    with scenarios, test_tabs {
  play(() => {
    var house = busy_spring()
    house.promise(house.record("Gala", "4000-0007"), "Wine")
    house.skip_to(date(4, 21))
    house.promise(house.record("Hilda", "4000-0008"), "Wine")
    house.skip_to(date(6, 20))
    tab = house.owner.open_tab("/results")
    expect read(tab, "#funnel .bar-row:nth-of-type(2) > :is(small, b)") == ["2 lapsed", "7"]
    expect read(tab, "#gestures tbody tr > *").chunks(7).map(row => row[..4].join(" | "))
      == ["Dessert | 2 | 0 | 2", "Wine | 4 | 1 | 2", "Dinner | 1 | 1 | 0"]
  })
}

test "a period goes by the date of the bad evening" with scenarios, test_tabs {
  play(() => {
    tab = busy_spring().mateo.open_tab("/results")
    tab.click("3 months")
    expect shows(tab, "since February 1, 2027") and read(tab, "#funnel b") == ["5", "4", "3", "2"]
    tab.click("This month")
    expect read(tab, "#funnel b") == ["2", "1", "0", "0"]
    expect read(tab, ".stats dd:first-of-type") == ["0", "—", "$ 0", "$ 0"]
  })
}

test "an empty book has no results, and a host sees none" with scenarios, test_tabs {
  play(() => {
    house = open_house()
    expect shows(house.mora.open_tab("/results"), "There were no bad evenings in this time.")
    expect shows(house.hugo.open_tab("/results"), "Only managers and owners can see the money.")
  })
}

test "a gesture keeps its results, at its old cost, when it's renamed and repriced" with scenarios {
  play(() => {
    house = busy_spring()
    wine = house.gesture("Wine")
    malbec = Terms { name: "Malbec", cost: 99_000, is_offered: false }
    _ = house.owner.send(Server.menu.update(wine.id, Edit.of(wine.terms, malbec)))
    gestures = house.owner.send(Server.results.report(:ever)).gestures
    expect gestures.first_where(it => it.name == "Malbec")?.tally
      == Tally { evenings: 2, promised: 2, lapsed: 0, honored: 2, won_back: 1, spent: 60_000 }
  })
}

test "both of the results' tables call a renamed gesture by its new name"
    with scenarios, test_tabs {
  play(() => {
    house = busy_spring()
    wine = house.gesture("Wine")
    malbec = Terms { ..wine.terms, name: "Malbec" }
    _ = house.owner.send(Server.menu.update(wine.id, Edit.of(wine.terms, malbec)))
    tab = house.owner.open_tab("/results")
    expect read(tab, "#gestures tbody tr > *").chunks(7).map(row => copy row[0])
      == ["Dessert", "Malbec", "Dinner"]
    expect read(tab, "#outcomes tbody tr > *").chunks(4).map(row => copy row[1])
      == ["Dessert", "Dessert", "Malbec", "Malbec"]
  })
}
