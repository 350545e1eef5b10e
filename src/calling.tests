import test_tabs
import server/scenarios { wait }
import ./house { date, open_house, read, says, shows }
import ./main { play }

test "the queue has the longest wait first, and says who has which call" with scenarios, test_tabs {
  play(() => {
    house = open_house()
    tab = house.mora.open_tab("/calls")
    expect shows(tab, "Nobody is waiting for a call.")
    _ = house.record("Ana", "4000-0001")
    beto = house.record("Beto", "4000-0002", day: date(2, 25), at_table: 7)
    house.take_call(house.mora, house.record("Cora", "4000-0003", day: date(2, 28)))
    house.take_call(house.mateo, house.record("Dani", "4000-0004"))
    house.take_call(house.mateo, beto)
    house.mateo.send(Server.calling.put_back(beto, true))
    house.take_call(house.mateo, beto)
    house.mateo.send(Server.calling.put_back(beto, false))

    wait(3s)
    expect read(tab, "#waiting h3, #waiting .badge") == ["Beto", "4 days ago", "Ana", "Today"]
    expect read(tab, "#waiting small")[0] == "Feb 25 · Table 7 · 1 call unanswered"
    expect read(tab, "#mine h3, #mine .badge") == ["Cora", "Yesterday"]
    expect read(tab, "#others h3, #others small") == ["Dani", "Mar 1 · Mateo has it"]
    expect read(tab, ".badge.danger") == ["4 days ago"]
    expect read(tab, "nav .badge") == ["2"]
  })
}

test "each list under Calls has its heading, even when it's empty" with scenarios, test_tabs {
  play(() => {
    house = open_house()
    house.take_call(house.mora, house.record("Cora", "4000-0003"))
    house.take_call(house.mateo, house.record("Dani", "4000-0004"))
    expect read(house.mora.open_tab("/calls"), "main h2, main h3, main .shelf > p") == [
      "Yours to finish", "Cora", "Waiting for a call", "Nobody is waiting for a call.",
      "With other managers", "Dani", "To remind", "There's nobody to remind.",
    ]
  })
}

test "a manager takes a call, closes it with no gesture, and reopens it" with scenarios, test_tabs {
  play(() => {
    house = open_house()
    tab = house.mora.open_tab("/evenings/{house.record()}")
    tab.click("Take this call")
    expect tab.attribute("11 4321-5678", "href") == "tel:1143215678"
    tab.click("Close with no gesture")
    tab.click("The apology was enough")
    tab.click("Close the call")
    expect read(tab, "#call p") == ["The apology was enough."]
    expect house.mora.send(Server.calling.queue()).is_empty()
    tab.click("Reopen")
    expect house.mora.send(Server.calling.waiting_count()) == 1
  })
}

test "a screen that's out of date can't take a call that someone has taken since" with scenarios {
  play(() => {
    house = open_house()
    id = house.record()
    stale = Seen.of(house.summary(id))
    house.take_call(house.mora, id)
    expect house.mateo.send(Server.calling.take_call(stale)) fails e
      and says(e, "Mora has just taken this call.")
    expect house.mateo.send(Server.calling.close(id, :apology)) fails e
      and says(e, "Mora has this call")
    house.mora.send(Server.calling.close(id, :apology))
    expect house.mateo.send(Server.calling.take_call(stale)) fails e and says(e, "has been closed")
  })
}

test "a manager takes over a colleague's call on purpose" with scenarios, test_tabs {
  play(() => {
    house = open_house()
    id = house.record()
    house.take_call(house.mora, id)
    tab = house.mateo.open_tab("/evenings/{id}")
    expect shows(tab, "Mora has this call") and not tab.is_visible("No answer")
    tab.click("Take over")
    tab.click("Take it over")
    expect shows(tab, "Your call")
    expect house.mora.send(Server.calling.put_back(id, true)) fails e
      and says(e, "Mateo has this call")
  })
}

test "a host is offered no calls, and can't take one" with scenarios, test_tabs {
  play(() => {
    house = open_house()
    id = house.record()
    tab = house.hugo.open_tab("/evenings/{id}")
    expect not tab.is_visible("Take this call")
      and read(tab, "nav a").all(link => not link.contains("Calls"))
    expect house.take_call(house.hugo, id) fails e and says(e, "Only a manager")
  })
}

test "a number that's written with a slash can be dialed" with scenarios, test_tabs {
  play(() => {
    house = open_house()
    tab = house.mora.open_tab("/evenings/{house.record(phone: "011/4321-5678")}")
    tab.click("Take this call")
    expect tab.attribute(test_tabs.css("#dial"), "href") == "tel:01143215678"
  })
}

test "taking over a call or a reminder asks first, and cancelling leaves it with the colleague"
    with scenarios, test_tabs {
  play(() => {
    var house = open_house()
    (marta, juan) = (house.promise_wine(), house.record("Juan", "4000-0002", day: date(2, 27)))
    house.take_call(house.mora, juan)
    house.skip_to(date(4, 16))
    house.mora.send(house.taking_reminder(house.mora, marta))
    for (id, risk, holding) in [
      (juan, "offered something on the phone", "Mora has this call"),
      (marta, "rung the guest", "Mora has this reminder"),
    ] {
      tab = house.mateo.open_tab("/evenings/{id}")
      tab.click("Take over")
      expect tab.is_visible("Take over from Mora?")
      expect tab.is_visible("Check with Mora first. They may already have {risk}.")
      tab.click("Cancel")
      wait(3s)
      expect tab.is_visible(holding) and not tab.is_visible("Take over from Mora?")
    }
  })
}
