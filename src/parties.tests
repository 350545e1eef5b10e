import calls { Seen }
import test_tabs { BrowserTab, css }
import extra/data_table { Query }
import server/scenarios { wait }
import ./house { House, date, open_house, read, says, shows }
import ./main { play }
import ./results
import ./book
import ./desk
import ./promises

// Marta has her wine, and Juan's entry is closed as her party's. Returns hers, and then his.
fn one_party(house: House) -> (Text, Text) {
  marta = house.record("Marta Pérez", "11 4321-5678", day: date(2, 27), at_table: 7)
  house.promise(marta, "Wine")
  juan = house.record("Juan Gómez", "11 5555-0002", day: date(2, 27))
  house.close(juan, :duplicate, naming: marta)
  (marta, juan)
}

test "a guest who is closed as another's party gets no gesture unconfirmed for the next day"
    with scenarios {
  play(() => {
    house = open_house()
    (marta, _) = one_party(house)
    again = house.record("Juan Gómez", "11 5555-0002", day: date(2, 28))
    expect house.promise(again, "Wine") fails e and says(e, "promised Marta Pérez")
    house.mora.send(house.promising(again, "Wine", set_apart: [marta]))
  })
}

test "a reopened entry stays similar to the one that it named, and its lookalikes don't"
    with scenarios {
  play(() => {
    house = open_house()
    (marta, juan) = one_party(house)
    again = house.record("Juan Gómez", "11 5555-0002", day: date(2, 28))
    house.reopen(juan)
    expect house.promise(juan, "Wine") fails e and says(e, "promised Marta Pérez")
    for id in [marta, again] { expect house.similar_to(id) == [copy juan] }
    house.mora.send(house.promising(juan, "Wine", set_apart: [marta]))
  })
}

test "two entries can't each be closed as the other's party" with scenarios {
  play(() => {
    house = open_house()
    (ana, beto) = (house.record("Ana", "4000-0001"), house.record("Beto", "4000-0002"))
    house.close(ana, :duplicate, naming: beto)
    expect house.close(beto, :duplicate, naming: ana) fails e and e.kind is :invalid
    expect house.mora.send(Server.results.report(:ever)).total.evenings == 1
  })
}

test "a manager chooses the other entry, and each page then links to the other"
    with scenarios, test_tabs {
  play(() => {
    house = open_house()
    _ = (
      house.record("Ana", "4000-0001", day: date(2, 20)),
      house.record("Beto", "4000-0002", day: date(2, 21)),
    )
    house.close(house.record("Cora", "4000-0003"), :mistake)
    marta = house.record("Marta", "11 4321-5678", day: date(2, 27), at_table: 7)
    house.promise(marta, "Wine")
    juan = house.record("Juan", "11 5555-0002", day: date(2, 27))
    tab = house.mateo.open_tab("/evenings/{juan}")
    for button in ["Take this call", "Close with no gesture", "Same party as another entry"] {
      tab.click(button)
    }

    expect read(tab, "dialog option")
      == ["Choose one", "Marta (…5678), Feb 27, table 7", "Beto (…0002), Feb 21"]
    tab.click("Close the call")
    expect house.summary(juan).closing is none
    tab.type("Which entry?", marta)
    tab.click("Close the call")
    expect read(tab, "#call p") == ["Same party as Marta, Feb 27."]
    tab.click(css("#call a"))
    expect tab.address() == "/evenings/{marta}" and read(tab, "#party p") == ["Juan, Feb 27"]
    tab.click(css("#party a"))
    tab.click("Reopen")
    expect read(tab, "#lookalikes p")
      == ["Marta, Feb 27 was marked as the same party as this one. Mora promised “Wine”."]
    tab.visit("/evenings/{marta}")
    expect not shows(tab, "Closed as the same party")
  })
}

test "the named entry has to be another, less than a week away, that the results count"
    with scenarios {
  play(() => {
    house = open_house()
    id = house.record(day: date(2, 27))
    far = house.record("Ana", "4000-0001", day: date(2, 20))
    near = house.record("Beto", "4000-0002", day: date(2, 21))
    mistaken = house.record("Cora", "4000-0003", day: date(2, 27))
    house.close(mistaken, :mistake)
    merged = house.record("Dani", "4000-0004", day: date(2, 27))
    house.close(merged, :duplicate, naming: near)
    expect house.close(id, :duplicate) fails e and says(e, "Choose the other entry")
    for (named, reason) in [
      (id[..], "as itself"), (far[..], "a week or more"), (mistaken[..], "Recorded by mistake"),
      (merged[..], "Same party as another"), ("nothing", "isn't in the book"),
    ] {
      expect house.close(id, :duplicate, naming: Text(named)) fails e and says(e, reason)
    }

    house.close(id, :duplicate, naming: near)
  })
}

test "a named entry stays in the results until those that name it are reopened" with scenarios {
  play(() => {
    house = open_house()
    (ana, beto) = (house.record("Ana", "4000-0001"), house.record("Beto", "4000-0002"))
    cora = house.record("Cora", "4000-0003")
    for _ in 0..2 {
      house.close(beto, :duplicate, naming: ana)
      expect house.close(ana, :mistake) fails e and says(e, "Beto's entry is closed as")
      expect house.close(ana, :duplicate, naming: cora) fails e
        and says(e, "Beto's entry is closed as")
      house.reopen(beto)
    }

    house.close(ana, :mistake)
    house.close(beto, :duplicate, naming: cora)
    expect house.similar_to(ana) == [copy beto, copy cora]
  })
}

test "two entries of one party that are both reopened don't each get a gesture unconfirmed"
    with scenarios, test_tabs {
  is_reopened_first = each(true, false)
  play(() => {
    house = open_house()
    marta = house.record("Marta Pérez", "11 4321-5678", day: date(2, 27))
    juan = house.record("Juan Gómez", "11 5555-0002", day: date(2, 27))
    ana = house.record("Ana Díaz", "11 5555-0003", day: date(2, 27))
    house.close(juan, :duplicate, naming: marta)
    if is_reopened_first { house.reopen(juan) }
    house.close(ana, :duplicate, naming: marta)
    house.close(marta, :unreachable)
    if not is_reopened_first { house.reopen(juan) }
    house.promise(juan, "Wine")
    house.reopen(ana)
    expect read(house.mateo.open_tab("/evenings/{ana}"), "#lookalikes p") == [
      "Marta Pérez, Feb 27 was marked as the same party as this one. It was closed: We couldn't reach the guest.",
      "Juan Gómez, Feb 27 was marked as part of one party with this one. Mora promised “Wine”.",
    ]

    house.take_call(house.mateo, ana)
    expect house.mateo.send(house.promising(ana, "Wine")) fails e and says(e, "promised Juan Gómez")
    expect house.promised_in(3) == 30_000
    house.mateo.send(house.promising(ana, "Wine", set_apart: [juan]))
    expect house.promised_in(3) == 60_000
    for id in [juan, ana] { house.honor(id) }
  })
}

test "entries of one party stay similar however far apart, and that reaches no further"
    with scenarios {
  play(() => {
    house = open_house()
    marta = house.record("Marta", "4000-0001", day: date(2, 20))
    juan = house.record("Juan", "4000-0002", day: date(2, 26))
    ana = house.record("Ana", "4000-0003", day: date(2, 14))
    pedro = house.record("Pedro", "4000-0004", day: date(2, 27))
    luis = house.record("Luis", "4000-0005", day: date(2, 27))
    juan_again = house.record("Juan", "4000-0002", day: date(2, 28))
    for (id, named) in [(juan, marta), (ana, marta), (juan, pedro), (luis, pedro)] {
      house.close(id, :duplicate, naming: named)
      house.reopen(id)
    }

    expect house.similar_to(ana) == [copy marta, copy juan]
    expect house.similar_to(luis) == [copy juan, copy pedro]
    expect house.similar_to(juan_again) == [copy juan]
  })
}

// ## At the desk

// Returns the shelves' headings, and the names and gestures on their cards.
fn look_up(tab: BrowserTab, search: Str) -> List<Text> {
  tab.type("Find a guest", search)
  wait(3s)
  read(tab, ".shelf h2, .ticket h3, .ticket .companions, .ticket .gesture")
}

fn wine_under(heading: Str) -> List<Text> {
  ["{heading} 1", "Marta Pérez", "Same party: Juan Gómez (…0002)", "Wine"]
}

test "a guest who is closed as another's party is shown her gesture, and it's honored once"
    with scenarios, test_tabs {
  play(() => {
    house = open_house()
    (_, juan) = one_party(house)
    tab = house.hugo.open_tab("/")
    for search in ["0002", "11 5555-0002", "ez", "Juan"] {
      expect look_up(tab, search) == wine_under("Owed a gesture")
    }

    tab.click("Honor Marta Pérez's gesture")
    tab.click("Mark it honored")
    heading = "Had their gesture, not back since"
    expect look_up(tab, "Juan") == wine_under(heading)
    for search in ["Marta", ""] {
      expect look_up(tab, search) == ["{heading} 1", "Marta Pérez", "Wine"]
    }

    in_book = house.hugo.send(Server.book.page(Query { search: "Juan" })).rows
    expect in_book.map(it => copy it.id) == [juan]
  })
}

test "he's shown that it has lapsed, and only his own entry once that's reopened"
    with scenarios, test_tabs {
  play(() => {
    var house = open_house()
    (_, juan) = one_party(house)
    house.skip_to(date(5, 1))
    tab = house.hugo.open_tab("/")
    expect look_up(tab, "Juan") == wine_under("Past their last day")
    house.reopen(juan)
    expect look_up(tab, "Juan") == ["Nothing owed 1", "Juan Gómez"]
  })
}

test "a held promise can't be honored under a companion's name" with scenarios, test_tabs {
  play(() => {
    house = open_house()
    earlier = house.record("Martha", "4000-0001", day: date(2, 27))
    house.promise(earlier, "Dessert")
    _ = one_party(house)
    house.correct_guest(earlier, "Marta Pérez", "4000-0001")
    tab = house.hugo.open_tab("/")
    expect look_up(tab, "Juan") == wine_under("Owed a gesture")
    expect read(tab, ".ticket .badge, .ticket button") == ["On hold. Ask a manager."]
    found = house.hugo.send(Server.desk.look_up("Juan")).promised.newest
    expect house.hugo.send(Server.promises.honor(Seen.of(found[0]), date(3, 1))) fails e
      and says(e, "is on hold")
  })
}

test "a card names each companion who is found once, and stands only for the named entry"
    with scenarios, test_tabs {
  play(() => {
    house = open_house()
    (marta, _) = one_party(house)
    house.promise(house.record("Marta Pérez", "11 4321-5678", day: date(2, 1)), "Dessert")
    for id in [
      house.record("Juan Gómez", "11 5555-0002", day: date(2, 28)),
      house.record("Ana Gómez", "11 5555-0003", day: date(2, 26)),
      house.record("Marta Pérez", "11 4321-5678", day: date(2, 26)),
    ] {
      house.close(id, :duplicate, naming: marta)
    }

    tab = house.hugo.open_tab("/")
    both = "Same party: Juan Gómez (…0002), Ana Gómez (…0003)"
    expect look_up(tab, "gomez") == ["Owed a gesture 1", "Marta Pérez", both, "Wine"]
    expect look_up(tab, "marta")
      == ["Owed a gesture 2", "Marta Pérez", "Wine", "Marta Pérez", "Dessert"]
  })
}

test "the named entry's card goes by its own date, even if nothing is owed"
    with scenarios, test_tabs {
  play(() => {
    house = open_house()
    marta = house.record("Marta Pérez", "11 4321-5678", day: date(2, 23))
    _ = house.record("Ana Gómez", "11 5555-0003", day: date(2, 25))
    juan = house.record("Juan Gómez", "11 5555-0002", day: date(2, 28))
    house.close(juan, :duplicate, naming: marta)
    tab = house.hugo.open_tab("/")
    expect look_up(tab, "gomez")
      == ["Nothing owed 2", "Ana Gómez", "Marta Pérez", "Same party: Juan Gómez (…0002)"]
    expect read(tab, ".ticket .badge") == ["To call", "To call"]
  })
}

test "a companion's visit wins the party back only if it's recorded from the named entry's card"
    with scenarios, test_tabs {
  play(() => {
    var house = open_house()
    (marta, juan) = one_party(house)
    house.honor(marta)
    house.skip_to(date(3, 8))
    tab = house.hugo.open_tab("/guests/{house.summary(juan).guest.id}")
    tab.click("Record a full-price visit by Juan Gómez")
    tab.type("Day of the visit", "2027-03-05")
    tab.type("Bill (if known)", "50000")
    tab.click("Record the visit")
    expect read(tab, "#visits .number") == ["$ 50.000"] and house.summary(marta).stage is :honored

    tab.visit("/")
    expect look_up(tab, "Juan") == wine_under("Had their gesture, not back since")
    tab.click("Record a full-price visit by Marta Pérez")
    tab.type("Bill (if known)", "90000")
    tab.click("Record the visit")
    expect look_up(tab, "Juan") == wine_under("Nothing owed")
    expect read(tab, ".ticket .badge") == ["Won back"]
    expect house.summary(marta).gesture?.won_back_on == date(3, 8)
    expect house.mora.send(Server.results.report(:ever)).takings.billed == 90_000
  })
}
