import calls { Seen }
import test_tabs
import server/scenarios { move_clock, wait }
import ./account { signed_in }
import ./house { date, open_house, read, says, shows }
import ./main { play }
import ./promises
import ./calling
import ./sample_book { evening, now, sample }

test "a host finds a promise and honors it, at no further cost" with scenarios, test_tabs {
  play(() => {
    var house = open_house()
    house.promise(house.record("Ana", "4000-0001", day: date(2, 26)), "Wine")
    house.promise(house.record("Beto", "4000-0002"), "Dessert")
    house.skip_to(date(4, 3))
    tab = house.hugo.open_tab("/")
    expect read(tab, "#promised h2, #promised h3") == ["Owed a gesture 2", "Beto", "Ana"]
    expect read(tab, "#promised .gesture") == ["Dessert", "Wine"]
    expect read(tab, "#promised .detail")[1] == "Promised by Mora on Mar 1"

    tab.click("Honor Ana's gesture")
    tab.click("Mark it honored")
    expect read(tab, "#promised h3") == ["Beto"]
    expect read(tab, "#honored h3, #honored .detail") == ["Ana", "Honored on Apr 3"]
    expect (house.promised_in(3), house.promised_in(4)) == (40_000, 0)
  })
}

test "a guest is found by name, by number or by its last four digits" with scenarios, test_tabs {
  play(() => {
    house = open_house()
    tab = house.hugo.open_tab("/")
    expect shows(tab, "No guest is owed anything.")
    house.promise(house.record("Inés Muñoz", "11 4321-5678"), "Wine")
    house.promise(house.record("Beto Paz", "11 5678-0002"), "Dessert")
    _ = house.record("Ana Paz", "4000-0003")
    for search in ["munoz INES ", "5678", "+54 9 11 4321 5678"] {
      tab.type("Find a guest", search)
      wait(3s)
      expect read(tab, "h3") == ["Inés Muñoz"]
    }

    tab.type("Find a guest", "paz")
    wait(1s)
    expect read(tab, "#promised h3") == ["Beto Paz"]
    expect read(tab, "#others h3, #others .badge") == ["Ana Paz", "To call"]
    tab.type("Find a guest", "4321")
    wait(1s)
    expect shows(tab, "Nobody in the book matches that.")
  })
}

test "a host whose colleague got there first is told who, and when" with scenarios, test_tabs {
  is_at_desk = each(true, false)
  play(() => {
    house = open_house()
    id = house.record()
    house.promise(id, "Wine")
    tab = house.mateo.open_tab(if is_at_desk { "/" } else { "/evenings/{id}" })
    tab.click("Honor Marta's gesture")
    house.honor(id)
    wait(3s)
    tab.click("Mark it honored")
    expect shows(tab, "“Wine” was already honored on 1 March 2027, by Hugo. Don't give it again.")
    expect house.owner.send(house.taking_back(id)) fails e and says(e, "has been honored")
  })
}

test "a gesture that was taken back or swapped since the host saw it isn't honored" with scenarios {
  play(() => {
    house = open_house()
    id = house.record()
    house.promise(id, "Dinner")
    dinner = Seen.of(house.summary(id))
    house.mora.send(Server.promises.take_back(dinner))
    honoring = Server.promises.honor(dinner, date(3, 1))
    expect house.hugo.send(honoring) fails e and says(e, "no promise")
    house.promise(id, "Dessert")
    expect house.hugo.send(honoring) fails e and says(e, "it's now “Dessert”")
  })
}

test "a gesture is honored on a day from its promise until today" with scenarios {
  play(() => {
    var house = open_house()
    id = house.record(day: date(2, 20))
    house.promise(id, "Wine")
    house.skip_to(date(3, 5))
    expect house.honor(id, day: date(2, 28)) fails e and says(e, "promised on 1 March 2027")
    expect house.honor(id, day: date(3, 6)) fails e and says(e, "hasn't come yet")
    house.honor(id, day: date(3, 4))
    expect house.summary(id).gesture?.honored_on == date(3, 4)
  })
}

test "a desk that's left open turns to the new day at five" with scenarios, test_tabs {
  play(() => {
    house = open_house()
    move_clock(22h + 57m)
    tab = house.hugo.open_tab("/")
    expect shows(tab, "Monday, March 1")
    wait(5m)
    expect shows(tab, "Tuesday, March 2")
  })
}

test "a new owner is told what managers need, until it's done" with scenarios, test_tabs {
  play(() => {
    tab = signed_in("owner").open_tab("/")
    expect read(tab, "#first-steps a") == ["Set this month's budget", "Put a gesture on the menu"]
    _ = open_house()
    wait(3s)
    expect read(tab, "#first-steps").is_empty()
  })
}

test "the desk shows the latest twelve promises, and a search finds an older one"
    with scenarios, test_tabs {
  play(() => {
    house = open_house()
    house.set_budget(500_000)
    house.promise(house.record("Ana", "4000-0001", day: date(3, 1).plus_days(-200)), "Dessert")
    for week in 0..12 {
      house.promise(house.record(day: date(3, 1).plus_days(-7 * week)), "Dessert")
    }

    tab = house.hugo.open_tab("/")
    expect read(tab, "#promised h2") == ["Owed a gesture 13"] and read(tab, "h3").size == 12
    expect shows(tab, "These are the latest 12.") and not tab.is_visible("Ana")
    tab.type("Find a guest", "ana")
    wait(1s)
    expect read(tab, "h3") == ["Ana"]
  })
}

test "a promise is found by a name that's typed with other marks" with scenarios, test_tabs {
  play(() => {
    house = open_house()
    house.promise(house.record("José Díaz", "4000-0001"), "Wine")
    house.promise(house.record("Luz D'Angelo", "4000-0002"), "Dessert")
    tab = house.hugo.open_tab("/")
    for (search, name) in [("Diaz, Jose", "José Díaz"), ("D´Angelo", "Luz D'Angelo")] {
      tab.type("Find a guest", search)
      wait(1s)
      expect read(tab, "#promised h3") == [Text(name)]
    }
  })
}

test "a host is told if a promise is taken back while they're honoring it from its evening's page"
    with scenarios, test_tabs {
  play(() => {
    house = open_house()
    id = house.record()
    house.promise(id, "Wine")
    tab = house.hugo.open_tab("/evenings/{id}")
    tab.click("Honor Marta's gesture")
    house.take_back(id)
    wait(3s)
    tab.click("Mark it honored")
    expect shows(tab, "There's no promise for this evening now.")
  })
}

type Meanwhile = nothing | honored | taken_back | swapped | closed | renamed

test "the dialog for honoring closes only when it's the host's own press that honored the gesture"
    with scenarios, test_tabs {
  is_at_desk = each(true, false)
  meanwhile = Meanwhile.all[each(0..Meanwhile.all.size)]
  play(() => {
    house = open_house()
    id = house.record()
    house.promise(id, "Wine")
    tab = house.mateo.open_tab(if is_at_desk { "/" } else { "/evenings/{id}" })
    tab.click("Honor Marta's gesture")
    if meanwhile is :taken_back | :swapped | :closed {
      house.take_back(id)
      wait(3s)
    }

    match meanwhile {
      :nothing | :taken_back => {}
      :honored => house.honor(id)
      :swapped => house.promise(id, "Dessert")
      :closed => house.mora.send(Server.calling.close(id, :mistake))
      :renamed => house.correct_guest(id, "Ana", "4000-0001")
    }

    wait(3s)
    tab.click("Mark it honored")
    is_refused = meanwhile is not :nothing
    expect tab.is_visible("Mark it honored") == is_refused
    expect read(tab, "dialog .form-error").size == if is_refused { 1 } else { 0 }
    expect (house.summary(id).stage is :honored) == (meanwhile is :nothing | :honored)
  })
}

test "the desk doesn't say that nobody matches while the network is down"
    with scenarios, test_tabs {
  play(() => {
    house = open_house()
    house.promise(house.record("Ana", "4000-0001"), "Wine")
    tab = house.hugo.open_tab("/")
    tab.type("Find a guest", "Anna")
    wait(1s)
    tab.set_network(:offline)
    tab.type("Find a guest", "Ana")
    wait(1s)
    expect not shows(tab, "Nobody in the book matches that.")
  })
}

test "the desk says that there's nobody only if that's so for what's typed now"
    with scenarios, test_tabs {
  (earlier, search) = (each("", "Ana", "Cora"), each("", "Ana", "Beto", "Dani"))
  (is_owed, is_down) = (each(true, false), each(true, false))
  set_time_limit(5m)
  play(() => {
    house = open_house()
    (ana, _) = (house.record("Ana", "4000-0001"), house.record("Beto", "4000-0002"))
    if is_owed { house.promise(ana, "Wine") }
    tab = house.hugo.open_tab("/")
    tab.type("Find a guest", earlier)
    wait(1s)
    if is_down { tab.set_network(:offline) }
    tab.type("Find a guest", search)
    wait(1s)
    expect shows(tab, "No guest is owed anything.") == (search == "" and not is_owed)
    expect shows(tab, "Nobody in the book matches that.") == (search == "Dani" and not is_down)
  })
}

// An earlier release could save this.
test "the desk shows an entry that's closed as the same party as none under its own name" {
  var db = sample()
  db.evenings.put("calling", evening(1, call: :closed(:duplicate)))
  shown = look_up(backend.fake_user("hugo"), db, now(), "Marta").others
  expect shown.newest.map(it => copy it.id) == ["calling"] and shown.companions.is_empty()
}
