import test_tabs { css }
import server/scenarios
import ./account { signed_in }
import ./house { date, open_house, read, says, shows }
import ./main { play }

test "the owner sets a budget, which carries on until it's changed" with scenarios, test_tabs {
  play(() => {
    tab = signed_in("owner").open_tab("/budget")
    expect read(tab, "h1") == ["Budget for March 2027"]
    tab.click("Set the budget")
    tab.type("Pesos a month", "450000")
    tab.click("Save")
    expect read(tab, ".stats dd") == ["$ 450.000", "$ 0", "$ 450.000"]

    tab.click("Later month")
    expect read(tab, ".stats dd")[0] == "$ 450.000"
    tab.click("Set the budget")
    tab.type("Pesos a month", "600000")
    tab.click("Save")
    tab.click("Later month")
    expect read(tab, "h1") == ["Budget for May 2027"] and read(tab, ".stats dd")[0] == "$ 600.000"
    expect not tab.is_visible("Set the budget")
    tab.visit("/budget")
    expect read(tab, ".stats dd")[0] == "$ 450.000"
  })
}

test "an amount that's written with a dot is never taken for a thousandth of itself"
    with scenarios, test_tabs {
  play(() => {
    tab = signed_in("owner").open_tab("/budget")
    tab.click("Set the budget")
    tab.type("Pesos a month", "450.000")
    tab.click("Save")
    expect read(tab, ".field-error") == ["Enter a whole number."]
  })
}

test "only an owner sets a budget, and only this month's or next month's"
    with scenarios, test_tabs {
  play(() => {
    house = open_house()
    expect not house.mora.open_tab("/budget").is_visible("Set the budget")
    raising = Server.budget.set(date(3, 1).year_month(), Edit.of(100_000, 900_000))
    expect house.mora.send(raising) fails e and says(e, "Only an owner")
    expect shows(house.hugo.open_tab("/budget"), "Only managers and owners can see the money.")
    for month in [2, 5] {
      expect house.set_budget(5, month: date(month, 1).year_month()) fails e
        and says(e, "Only this month's")
    }
  })
}

test "each month lists the promises that it paid for, whenever they're honored"
    with scenarios, test_tabs {
  play(() => {
    var house = open_house()
    (ana, beto) = (house.record("Ana", "4000-0001"), house.record("Beto", "4000-0002"))
    house.promise(ana, "Dinner")
    house.skip_to(date(3, 31))
    house.promise(house.record("Cora", "4000-0003"), "Dessert")
    house.skip_to(date(4, 1))
    house.honor(ana)
    house.promise(beto, "Wine")

    tab = house.mateo.open_tab("/budget")
    expect read(tab, "#ledger tbody tr > *")
      == ["Beto", "Apr 1", "Mora", "Wine", "Promised", "$ 30.000"]
    expect read(tab, ".stats dd") == ["$ 100.000", "$ 30.000", "$ 70.000"]
    tab.click("Earlier month")
    expect read(tab, "#ledger .row-link, #ledger .badge") == ["Cora", "Promised", "Ana", "Honored"]
    expect read(tab, ".stats dd") == ["$ 100.000", "$ 80.000", "$ 20.000"]
    expect tab.attribute(css(".bar span"), "style")?.contains("80%") == true
  })
}

test "what's owed is every promise that's neither honored nor lapsed, whatever its month"
    with scenarios, test_tabs {
  play(() => {
    var house = open_house()
    expect read(house.mora.open_tab("/budget"), "#owed b") == ["0 promises, at $ 0"]
    house.promise(house.record("Ana", "4000-0001"), "Wine")
    house.skip_to(date(3, 2))
    house.promise(house.record("Beto", "4000-0002"), "Dinner")
    house.skip_to(date(5, 1))
    (cora, dani) = (house.record("Cora", "4000-0003"), house.record("Dani", "4000-0004"))
    for id in [cora, dani] { house.promise(id, "Dessert") }
    house.honor(cora)
    for address in ["/budget", "/budget?month=2027-02"] {
      expect read(house.mora.open_tab(address), "#owed b") == ["2 promises, at $ 80.000"]
    }
  })
}
