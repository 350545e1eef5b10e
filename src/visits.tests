import test_tabs
import server/scenarios
import ./house { date, open_house, read, says, shows }
import ./main { play }

test "a guest is won back by a paid visit after the one with the gesture"
    with scenarios, test_tabs {
  play(() => {
    var house = open_house()
    id = house.record(day: date(2, 27))
    house.promise(id, "Wine")
    house.skip_to(date(3, 6))
    house.honor(id)
    desk = house.hugo.open_tab("/")
    desk.click("Record a full-price visit by Marta")
    desk.click("Record the visit")
    expect shows(desk, "They had a gesture on 6 March 2027, so that visit wasn't at full price.")

    house.skip_to(date(3, 13))
    tab = house.hugo.open_tab("/evenings/{id}", browser: "phone")
    expect read(tab, ".track small") == ["Feb 27", "Mar 1", "Mar 6", "—"]
    tab.click("Record a full-price visit by Marta")
    tab.type("Bill (if known)", "120000")
    tab.click("Record the visit")
    expect read(tab, ".track small") == ["Feb 27", "Mar 1", "Mar 6", "Mar 13"]
    expect read(tab, "main > header .badge") == ["Won back"]
    tab.visit("/")
    expect read(tab, "h3").is_empty()
  })
}

test "a paid visit before the gesture, or earlier on its day, wins nobody back" with scenarios {
  play(() => {
    var house = open_house()
    id = house.record()
    house.promise(id, "Wine")
    house.skip_to(date(3, 6))
    house.visit(id, date(3, 4))
    house.visit(id, date(3, 6))
    expect house.summary(id).stage is :promised
    house.honor(id)
    expect house.summary(id).stage is :honored
  })
}

test "a visit with a second gesture doesn't win a guest back for the first" with scenarios {
  play(() => {
    var house = open_house()
    (first, second) = (house.record(day: date(2, 10)), house.record())
    for id in [copy first, copy second] { house.promise(id, "Wine") }
    house.skip_to(date(3, 20))
    house.honor(first, day: date(3, 5))
    house.visit(first, date(3, 12))
    house.honor(second, day: date(3, 12))
    expect house.summary(first).stage is :honored
    house.visit(first, date(3, 19))
    expect [first, second].all(id => house.summary(id).gesture?.won_back_on == date(3, 19))
  })
}

test "one guest's visit doesn't win back another" with scenarios {
  play(() => {
    var house = open_house()
    (ana, beto) = (house.record("Ana", "4000-0001"), house.record("Beto", "4000-0002"))
    house.promise(ana, "Wine")
    house.honor(ana)
    house.skip_to(date(3, 2))
    house.visit(beto, date(3, 2))
    expect (house.summary(ana).stage, house.summary(beto).stage) == (:honored, :to_call)
  })
}

test "a visit is recorded once, after the bad evening and no later than today" with scenarios {
  play(() => {
    house = open_house()
    id = house.record(day: date(2, 27))
    expect house.visit(id, date(2, 27)) fails e and says(e, "later than the bad evening")
    expect house.visit(id, date(3, 2)) fails e and says(e, "hasn't come yet")
    house.visit(id, date(3, 1))
    expect house.visit(id, date(3, 1)) fails e and says(e, "Hugo has already recorded their visit")
  })
}
