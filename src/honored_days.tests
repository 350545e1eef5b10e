import test_tabs
import server/scenarios
import ./evenings
import ./house { House, date, open_house, read, says, shows }
import ./main { play }
import ./results
import ./visits

// Mora promises Marta the wine on 1 March, and on the 8th Hugo marks it honored for that day.
fn honor_wine() -> (House, Text) {
  var house = open_house()
  id = house.promise_wine()
  house.skip_to(date(3, 8))
  house.honor(id)
  (house, id)
}

fn won_back_on(house: House, id: Str) -> Date? { house.summary(id).gesture?.won_back_on }

fn billed(house: House) -> Int { house.mora.send(Server.results.report(:ever)).takings.billed }

test "a day is taken from the promise until today, and the same one adds no line" with scenarios {
  play(() => {
    (house, id) = honor_wine()
    before = house.mora.send(Server.evenings.one(id))
    expect house.mora.send(house.correcting_day(id, date(2, 28))) fails e
      and says(e, "It was only promised on 1 March 2027.")
    expect house.mora.send(house.correcting_day(id, date(3, 9))) fails e
      and says(e, "hasn't come yet")
    house.mora.send(house.correcting_day(id, date(3, 8)))
    expect house.mora.send(Server.evenings.one(id)) == before
    house.mora.send(house.correcting_day(id, date(3, 1)))
    expect house.honored_on(id) == date(3, 1)
  })
}

test "a day is never corrected to after the last day, or to before a renewal" with scenarios {
  play(() => {
    var house = open_house()
    id = house.promise_wine()
    house.skip_to(date(5, 10))
    house.mateo.send(house.renewing(id))
    house.skip_to(date(5, 12))
    house.honor(id)
    house.skip_to(date(7, 20))
    for day in [date(4, 30), date(5, 9)] {
      expect house.owner.send(house.correcting_day(id, day)) fails e
        and says(e, "It was only renewed on 10 May 2027.")
    }

    expect house.owner.send(house.correcting_day(id, date(7, 10))) fails e
      and says(e, "Its last day was 9 July 2027.")
    for day in [date(5, 10), date(7, 9)] {
      house.hugo.send(house.correcting_day(id, day))
      expect house.honored_on(id) == day
    }
  })
}

test "paid visits stay, and count as if the corrected day had been the first"
    with scenarios, test_tabs {
  play(() => {
    (opened, id) = honor_wine()
    var house = opened
    house.skip_to(date(3, 10))
    house.visit(id, date(3, 7), bill: 50_000)
    house.visit(id, date(3, 10), bill: 80_000)
    expect (won_back_on(house, id), billed(house)) == (some(date(3, 10)), 80_000)
    house.mora.send(house.correcting_day(id, date(3, 6)))
    expect (won_back_on(house, id), billed(house)) == (some(date(3, 7)), 130_000)

    house.mora.send(house.correcting_day(id, date(3, 10)))
    expect house.summary(id).stage is :honored and billed(house) == 0
    tab = house.hugo.open_tab("/guests/{house.summary(id).guest.id}")
    expect read(tab, "#visits .number") == ["$ 80.000", "$ 50.000"]
    expect read(tab, "#visits small")
      == ["They had a gesture that day, so it doesn't count", "Recorded by Hugo"]
    expect read(tab, ".track small") == ["Feb 27", "Mar 1", "Mar 10", "—"]
    tab.visit("/")
    expect shows(tab, "Honored on Mar 10")
    tab.visit("/book")
    expect read(tab, "td .badge") == ["Honored"]

    house.mora.send(house.correcting_day(id, date(3, 8)))
    expect (won_back_on(house, id), billed(house)) == (some(date(3, 10)), 80_000)
  })
}

test "correcting the day into another month moves no money" with scenarios {
  play(() => {
    (opened, id) = honor_wine()
    var house = opened
    house.skip_to(date(4, 5))
    house.change_gesture("Wine", 40_000, is_offered: false)
    house.mora.send(house.correcting_day(id, date(4, 2)))
    expect house.honored_on(id) == date(4, 2)
    expect (house.promised_in(3), house.promised_in(4)) == (30_000, 0)
    expect house.owed() == (0, 0) and house.all_time().spent == 30_000
  })
}

test "one gesture's day decides whether a visit counts for the guest's other" with scenarios {
  play(() => {
    (opened, wine) = honor_wine()
    var house = opened
    house.skip_to(date(3, 16))
    dessert = house.record("Marta Pérez", day: date(3, 15))
    house.promise(dessert, "Dessert")
    house.skip_to(date(3, 20))
    house.honor(dessert)
    house.skip_to(date(3, 22))
    house.mora.send(house.correcting_day(dessert, date(3, 18)))
    house.mora.send(Server.visits.record(house.summary(wine).guest.id, date(3, 20), 60_000))
    expect [wine, dessert].all(id => won_back_on(house, id) == date(3, 20))
    expect house.mora.send(Server.results.report(:ever)).guests_won_back == 1
    expect billed(house) == 60_000

    house.mora.send(house.correcting_day(dessert, date(3, 20)))
    expect [wine, dessert].all(id => house.summary(id).stage is :honored)
    expect house.all_time().won_back == 0 and billed(house) == 0
  })
}
