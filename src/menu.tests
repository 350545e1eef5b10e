import test_tabs
import server/scenarios
import ./account { signed_in }
import ./house { open_house, read, says, shows }
import ./main { play }

test "the owner adds gestures, which are listed by cost, and retires one"
    with scenarios, test_tabs {
  play(() => {
    tab = signed_in("owner").open_tab("/budget")
    expect shows(tab, "The menu is empty.")
    for (name, cost) in [("Dinner", "70000"), ("Flan", "9500")] {
      tab.click("Add a gesture")
      tab.type("Name", name)
      tab.type("Cost to the house", cost)
      tab.click("Add")
    }

    expect read(tab, "#menu li > div") == ["Flan", "Dinner"]
    expect read(tab, "#menu .number") == ["$ 9.500", "$ 70.000"]
    tab.click("Edit Flan")
    tab.click("Managers can offer it")
    tab.click("Save")
    expect read(tab, "#menu .number") == ["$ 70.000", "$ 9.500"] and shows(tab, "No longer offered")
  })
}

test "two gestures can't share a name" with scenarios {
  play(() => {
    house = open_house()
    expect house.owner.send(Server.menu.add(" WINE", 1)) fails e and says(e, "already has “Wine”")
    wine = house.gesture("Wine")
    renaming = Edit.of(wine.terms, Terms { ..wine.terms, name: "dessert" })
    expect house.owner.send(Server.menu.update(wine.id, renaming)) fails e
      and says(e, "already has")
  })
}

test "a manager reads the menu but can't change it, and a host can't read it"
    with scenarios, test_tabs {
  play(() => {
    house = open_house()
    (tab, wine) = (house.mora.open_tab("/budget"), house.gesture("Wine"))
    expect shows(tab, "Wine")
      and not tab.is_visible("Edit Wine")
      and not tab.is_visible("Add a gesture")
    expect house.mora.send(Server.menu.add("Cigar", 1)) fails e and says(e, "Only an owner")
    cheaper = Edit.of(wine.terms, Terms { ..wine.terms, cost: 1 })
    expect house.mora.send(Server.menu.update(wine.id, cheaper)) fails e
      and says(e, "Only an owner")
    expect house.hugo.send(Server.menu.list()) fails e and e.kind is :forbidden
  })
}
