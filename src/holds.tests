import test_tabs { css }
import server/scenarios { wait }
import ./calling
import ./house { House, date, open_house, read, says, shows }
import ./main { play }
import ./promises
import ./sample_book { dessert, force_promise, sample }

// Marta is in the book twice, once misspelled. Returns the entry with the wine, and then the one
// with the dinner, which was promised later.
fn two_gestures(house: House) -> (Text, Text) {
  house.set_budget(200_000)
  wine = house.record("Marta Pérez", "11 4321-5678", day: date(2, 27))
  dinner = house.record("Marta Peres", "11 5555-0001", day: date(2, 27))
  house.promise(wine, "Wine")
  house.promise(dinner, "Dinner")
  (wine, dinner)
}

fn correct_spelling(house: House, id: Str) {
  house.correct_guest(id, "Marta Pérez", "11 5555-0001")
}

fn held(house: House) -> List<Text> {
  house.mateo.send(Server.calling.held()).map(it => copy it.id)
}

test "two gestures that a correction makes alike aren't both honored" with scenarios {
  play(() => {
    house = open_house()
    (wine, dinner) = two_gestures(house)
    correct_spelling(house, dinner)
    expect held(house) == [copy dinner] and house.promised_in(3) == 100_000
    expect house.honor(dinner) fails e and says(e, "Ask a manager")
    house.honor(wine)
    expect house.honor(dinner) fails e and says(e, "Ask a manager")
    freeing = Server.promises.free(dinner, [wine])
    expect house.hugo.send(freeing) fails e and says(e, "Only a manager")
    house.mateo.send(freeing)
    expect house.mora.send(freeing) fails e and says(e, "no longer on hold")
    house.honor(dinner)
  })
}

test "the desk says to ask a manager, who finds the promise under Calls and frees it"
    with scenarios, test_tabs {
  play(() => {
    house = open_house()
    (wine, dinner) = two_gestures(house)
    desk = house.hugo.open_tab("/")
    desk.click("Honor Marta Peres's gesture")
    correct_spelling(house, dinner)
    wait(3s)
    desk.click("Mark it honored")
    expect shows(desk, "“Dinner” is on hold")
    desk.click("Cancel")
    expect read(desk, "#promised .gesture, #promised .badge, #promised button")
      == ["Dinner", "On hold. Ask a manager.", "Wine", "Honor it"]
    desk.visit("/evenings/{dinner}")
    expect read(desk, "#gesture .badge, #gesture button") == ["On hold. Ask a manager."]

    tab = house.mateo.open_tab("/calls")
    expect read(tab, "#held h3, #held .gesture") == ["Marta Pérez", "Dinner"]
    tab.click("Marta Pérez")
    expect read(tab, "#lookalikes p")
      == ["Marta Pérez, Feb 27 has had the same name, with another number. Mora promised “Wine”."]
    expect tab.attribute(css("#lookalikes a"), "href") == "/evenings/{wine}"
    tab.click("Free the promise")
    expect shows(tab, "Confirm that it isn't")
    tab.click("This isn't the same occasion as Marta Pérez's on Feb 27")
    tab.click("Free the promise")
    expect read(tab, ".history p").last()
      == "Mateo confirmed that a similar entry was another occasion"
    wait(3s)
    expect read(desk, "#gesture .badge, #gesture button") == ["Honor it"] and held(house).is_empty()
  })
}

test "taking back the other promise frees a held one, with no confirming" with scenarios {
  play(() => {
    house = open_house()
    (wine, dinner) = two_gestures(house)
    correct_spelling(house, dinner)
    house.take_back(wine)
    house.honor(dinner)
  })
}

test "if the later promise has been honored, the earlier one is held" with scenarios {
  play(() => {
    house = open_house()
    (wine, dinner) = two_gestures(house)
    house.honor(dinner)
    correct_spelling(house, dinner)
    expect held(house) == [copy wine]
    expect house.honor(wine) fails e and says(e, "Ask a manager")
    house.take_back(wine)
    expect held(house).is_empty() and house.promised_in(3) == 70_000
  })
}

test "it's the later promise that's held, and each entry that holds it has to be confirmed"
    with scenarios {
  play(() => {
    house = open_house()
    first = house.record("Sra. Pérez", "4000-0003", day: date(2, 27))
    (wine, dinner) = two_gestures(house)
    house.promise(first, "Dessert")
    correct_spelling(house, dinner)
    house.correct_guest(first, "Marta Pérez", "4000-0003")
    expect held(house) == [copy first, copy dinner]
    expect house.mateo.send(Server.promises.free(first, [wine])) fails e and says(e, "“Dinner”")
    house.mateo.send(Server.promises.free(first, [wine, dinner]))
    expect held(house) == [copy dinner]
  })
}

test "a closing that ties two gestures together is accepted, and holds the later" with scenarios {
  play(() => {
    house = open_house()
    (wine, dinner) = two_gestures(house)
    between = house.record("Marta Peres", "11 5555-0001", day: date(2, 28))
    house.close(between, :duplicate, naming: wine)
    expect held(house) == [copy dinner]
    house.reopen(between)
    expect held(house).is_empty()
  })
}

test "a held promise is counted and owed, and lapsing and renewing leave its hold alone"
    with scenarios {
  play(() => {
    var house = open_house()
    wine = house.promise_wine()
    house.skip_to(date(3, 2))
    dinner = house.record("Marta Peres", "11 5555-0001", day: date(2, 27))
    house.promise(dinner, "Dinner")
    correct_spelling(house, dinner)
    expect house.calls_count() == 1

    house.skip_to(date(4, 20))
    expect house.to_remind() == [copy wine] and house.calls_count() == 2
    expect house.owed() == (2, 100_000)
    expect house.remind(dinner, date(5, 1)) fails e and says(e, "isn't to be reminded now")

    house.skip_to(date(5, 1))
    expect house.summary(wine).stage is :lapsed and house.summary(dinner).stage is :promised
    expect held(house) == [copy dinner]
    house.mateo.send(house.renewing(wine))
    expect held(house) == [copy dinner]

    house.skip_to(date(5, 2))
    expect house.summary(dinner).stage is :lapsed and house.calls_count() == 1
    expect house.mateo.send(house.honoring(dinner, date(5, 1))) fails e and says(e, "on hold")
    house.mateo.send(house.renewing(dinner))
    expect held(house) == [copy dinner]
  })
}

test "a confirmation outlasts a lapse and a renewal" with scenarios {
  play(() => {
    var house = open_house()
    (wine, dinner) = two_gestures(house)
    correct_spelling(house, dinner)
    house.mateo.send(Server.promises.free(dinner, [wine]))
    house.skip_to(date(5, 1))
    for id in [dinner, wine] { house.mateo.send(house.renewing(id)) }
    for id in [dinner, wine] { house.honor(id) }
  })
}

test "of two promises that were made at the very same time, just one is held" {
  var db = sample()
  force_promise(edit db, "honored", dessert())
  expect is_held(db, "promised") != is_held(db, "honored")
}
