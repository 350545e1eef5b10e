import random
import test_tabs
import unicode
import extra/data_table { Query }
import server/scenarios { wait }
import ../share/complaints { Closing }
import ../share/phones { Phone }
import ./book
import ./desk
import ./evenings
import ./house { date, open_house, read, says, shows }
import ./main { play }
import ./rows { Name }
import ./calling

test "a second guest from one table gets a gesture only if it was another party"
    with scenarios, test_tabs {
  play(() => {
    house = open_house()
    ana = house.record("Ana", "4000-0001", at_table: 7)
    tab = house.mateo.open_tab("/evenings/{house.record("Beto", "4000-0002", at_table: 7)}")
    expect read(tab, "#lookalikes p") == ["Ana, Mar 1 was at the same table. It has no gesture."]
    house.promise(ana, "Wine")
    wait(3s)
    expect read(tab, "#lookalikes p") == ["Ana, Mar 1 was at the same table. Mora promised “Wine”."]

    tab.click("Take this call")
    tab.click("Dessert")
    tab.click("Promise it")
    expect shows(tab, "This may be the evening for which Mora promised Ana “Wine”.")
    tab.click("This isn't the same occasion as Ana's on Mar 1")
    tab.click("Promise it")
    expect house.promised_in(3) == 40_000
    expect read(tab, ".history p").has("Mateo confirmed that a similar entry was another occasion")
  })
}

test "a mistyped number or a wrong date doesn't earn a second gesture" with scenarios {
  play(() => {
    house = open_house()
    house.promise(house.record("Marta Pérez", "4000-0001", day: date(2, 22)), "Dessert")
    mistyped = house.record("marta  perez", "4000-0010", day: date(2, 22))
    later = house.record("Marta", "4000-0001", day: date(2, 28))
    earlier = house.record("Marta", "4000-0001", day: date(2, 16))
    for id in [mistyped, later, earlier] {
      expect house.promise(id, "Dessert") fails e and says(e, "This may be the evening")
    }
  })
}

test "a surname that's put first, with a comma, doesn't earn a second gesture" with scenarios {
  play(() => {
    house = open_house()
    house.promise(house.record("José Díaz", "4000-0001"), "Dessert")
    again = house.record(each("Diaz, Jose", "DIAZ-JOSE", "José\tDíaz."), "4000-0002")
    expect house.promise(again, "Dessert") fails e and says(e, "This may be the evening")
  })
}

test "an apostrophe that's typed as an accent, or left out, doesn't earn a second gesture"
    with scenarios {
  play(() => {
    house = open_house()
    house.promise(house.record("Luz D'Angelo", "4000-0001"), "Dessert")
    again = house.record(each("Luz D´Angelo", "Luz Dangelo", "dangelo, luz"), "4000-0002")
    expect house.promise(again, "Dessert") fails e and says(e, "This may be the evening")
  })
}

test "a nickname in any marks doesn't earn a second gesture, or hide a guest from a search"
    with scenarios {
  marked: Name = each(
    "Alberto «Tito» Pérez",
    "Alberto ¿Tito? Pérez",
    "Alberto Tito… Pérez",
    "Alberto Tito·Pérez",
  )

  play(() => {
    house = open_house()
    plain = house.record("Alberto Tito Pérez", "4000-0001", day: date(2, 27))
    house.promise(plain, "Wine")
    search = "«Tito» Pérez"
    at_desk = house.hugo.send(Server.desk.look_up(search)).promised.newest
    in_book = house.hugo.send(Server.book.page(Query { search })).rows
    for found in [at_desk, in_book] { expect found.map(it => copy it.id) == [copy plain] }

    again = house.record(marked, "4000-0002", day: date(2, 27))
    house.take_call(house.mateo, again)
    expect house.mateo.send(house.promising(again, "Wine")) fails e
      and says(e, "promised Alberto Tito Pérez")
    house.mateo.send(house.promising(again, "Wine", set_apart: [plain]))
  })
}

test "a soft hyphen or a mark for the text's direction is ignored in a name, and a hyphen isn't"
    with scenarios {
  play(() => {
    house = open_house()
    plain = house.record("Alberto Pérez", "4000-0001", day: date(2, 27))
    house.promise(plain, "Wine")
    pasted = house.record("Al\u{ad}berto\u{200e} Pérez", "4000-0002", day: date(2, 27))
    expect house.promise(pasted, "Wine") fails e and says(e, "promised Alberto Pérez")
    house.mora.send(house.promising(pasted, "Wine", set_apart: [plain]))
    house.promise(house.record("Al-berto Pérez", "4000-0003", day: date(2, 27)), "Wine")
  })
}

test "two names in another alphabet are similar only if they're the same" with scenarios {
  play(() => {
    house = open_house()
    wang = house.record("王伟", "4000-0001")
    expect house.similar_to(house.record("李娜", "4000-0002")).is_empty()
    expect house.similar_to(house.record("「王伟」", "4000-0003")) == [wang]
  })
}

test "another table, another night or another week needs no confirming" with scenarios {
  play(() => {
    house = open_house()
    for id in [
      house.record("Ana", "4000-0001", at_table: 7),
      house.record("Beto", "4000-0002", at_table: 8),
      house.record("Cora", "4000-0003", day: date(2, 28), at_table: 7),
      house.record("Ana", "4000-0001", day: date(2, 22), at_table: 7),
      house.record("Dani", "4000-0004"),
      house.record("Eva", "4000-0005"),
    ] {
      house.promise(id, "Dessert")
    }
  })
}

test "confirming one entry doesn't cover another that has had a gesture since" with scenarios {
  play(() => {
    house = open_house()
    ids = [
      house.record("Ana", "4000-0001", at_table: 7),
      house.record("Beto", "4000-0002", at_table: 7),
      house.record("Cora", "4000-0003", at_table: 7),
    ]
    house.promise(ids[0], "Dessert")
    for id in ids[1..] { house.take_call(house.mora, id) }
    house.mora.send(house.promising(ids[1], "Dessert", set_apart: [ids[0]]))
    expect house.mora.send(house.promising(ids[2], "Dessert", set_apart: [ids[0]])) fails e
      and says(e, "promised Beto")
  })
}

test "a confirmation goes with its promise, if that's taken back" with scenarios {
  play(() => {
    house = open_house()
    marta = house.record("Marta", "4000-0001", day: date(2, 27), at_table: 7)
    juan = house.record("Juan", "4000-0002", day: date(2, 27), at_table: 7)
    house.promise(marta, "Wine")
    house.take_call(house.mateo, juan)
    house.mateo.send(house.promising(juan, "Wine", set_apart: [marta]))
    house.mateo.send(house.taking_back(juan))
    expect house.mateo.send(house.promising(juan, "Dessert")) fails e and says(e, "promised Marta")
    house.mateo.send(house.promising(juan, "Dessert", set_apart: [marta]))
    expect house.promised_in(3) == 40_000
  })
}

test "the history has no confirmation that wasn't needed" with scenarios {
  play(() => {
    house = open_house()
    (ana, beto) = (house.record("Ana", "4000-0001"), house.record("Beto", "4000-0002"))
    house.promise(ana, "Dessert")
    house.take_call(house.mora, beto)
    house.mora.send(house.promising(beto, "Dessert", set_apart: [ana, "no such evening"]))
    expect house.hugo.send(Server.evenings.one(beto)).history.all(it => it.event is not :set_apart)
  })
}

// ## Corrections

test "correcting a number doesn't hide an evening's gesture" with scenarios, test_tabs {
  play(() => {
    house = open_house()
    marta = house.record("Marta Pérez", "11 4321-5678", day: date(2, 26))
    house.promise(marta, "Wine")
    house.correct_guest(marta, "Marta Pérez", "11 5000-0000")
    again = house.record("Sra. Pérez", "11 4321-5678", day: date(2, 26))
    house.take_call(house.mateo, again)
    expect house.mateo.send(house.promising(again, "Wine")) fails e
      and says(e, "Mora promised Marta Pérez “Wine”")
    expect read(house.mateo.open_tab("/evenings/{again}"), "#lookalikes p")
      == ["Marta Pérez, Feb 26 has had the same number, within a week. Mora promised “Wine”."]

    // The number may really be someone else's.
    house.mateo.send(house.promising(again, "Wine", set_apart: [marta]))
  })
}

test "each number that either guest has had counts, for less than a week" with scenarios {
  play(() => {
    house = open_house()
    marta = house.record("Marta", "4000-0001", day: date(2, 15))
    house.correct_guest(marta, "Marta", "4000-0002")
    house.promise(marta, "Dessert")
    house.correct_guest(marta, "Marta", "4000-0003")
    house.correct_guest(marta, "Marta", "4000-0004")
    first = house.record("Ana", "+54 9 11 4000 0001", day: date(2, 9))
    moved_too = house.record("Beto", "4000-0002", day: date(2, 21))
    house.correct_guest(moved_too, "Beto", "4000-0005")
    moved_onto = house.record("Cora", "4000-0006", day: date(2, 15))
    house.correct_guest(moved_onto, "Cora", "4000-0003")
    for id in [first, moved_too, moved_onto] {
      expect house.promise(id, "Dessert") fails e and says(e, "promised Marta")
    }

    house.promise(house.record("Ana", "4000-0001", day: date(2, 8)), "Dessert")
    house.promise(house.record("Cora", "4000-0003", day: date(2, 22)), "Dessert")
  })
}

test "correcting a name doesn't hide an evening's gesture" with scenarios {
  play(() => {
    house = open_house()
    marta = house.record("Marta Pérez", "4000-0001")
    house.promise(marta, "Wine")
    house.correct_guest(marta, "Marta Paz", "4000-0001")
    house.correct_guest(marta, "Sra. Paz", "4000-0001")
    for id in [house.record("marta perez", "4000-0002"), house.record("Marta Paz", "4000-0003")] {
      expect house.promise(id, "Wine") fails e and says(e, "promised Sra. Paz")
    }
  })
}

test "an entry is compared by each date that it has had, with the tables that it had on that date"
    with scenarios, test_tabs {
  play(() => {
    house = open_house()
    marta = house.record("Marta Pérez", "11 4321-5678", day: date(2, 27), at_table: 7)
    house.promise(marta, "Wine")
    juan = house.record("Juan Gómez", "11 5555-0002", day: date(2, 27), at_table: 7)
    for day in [date(2, 27), date(2, 10)] {
      house.correct(juan, day, 9)
      expect house.promise(juan, "Wine") fails e and says(e, "promised Marta Pérez")
    }

    at_nine = house.record("Cora", "4000-0003", day: date(2, 10), at_table: 9)
    at_seven = house.record("Dani", "4000-0004", day: date(2, 10), at_table: 7)
    again = house.record("Juan Gómez", "11 5555-0002", day: date(2, 27))
    expect house.similar_to(at_seven).is_empty()
    for id in [marta, at_nine, again] { expect house.similar_to(id) == [copy juan] }
    expect house.similar_to(juan) == [copy marta, copy at_nine, copy again]
    expect read(house.mora.open_tab("/evenings/{juan}"), "#lookalikes p").has(
      "Marta Pérez, Feb 27 was similar before a date or a table was corrected. Mora promised “Wine”."
    )
    house.mora.send(house.promising(juan, "Wine", set_apart: [marta]))
  })
}

// ## However a name is written

const name_parts: List<Text> = ["José", "Muñoz", "D'Angelo", "O'Farrell", "Paz", "Οδυσσέας"]

const gaps: List<Text> = [
  " ",
  ", ",
  ".",
  "-",
  "\t",
  "\u{a0}",
  " – ",
  "/",
  " (",
  ") ",
  ";",
  " \"",
  " «",
  "» ",
  " ¿",
  "…",
  "·",
  "、",
  "\u{200b}",
  " ❤️ ",
]

const apostrophes: List<Text> = ["'", "’", "´", "`", ""]

// Writes the parts in any order and case, with any marks between them.
fn any_spelling(parts: [Text], edit dice: random.Rng) -> Name {
  var shuffled = List.filled_by(parts.size, i => copy parts[i]), typed = ""
  dice.shuffle(edit shuffled)
  for part in shuffled {
    cased = if dice.below(2) == 0 { unicode.upper(part) } else { copy part }
    typed.add(cased.replace("'", apostrophes[dice.below(apostrophes.size)]))
    typed.add(gaps[dice.below(gaps.size)])
  }

  Name.of(typed) else panic("that's a name")
}

test "the desk, the book and the warning all know a name by its words, and by nothing else" (
  seed: u32,
) with scenarios {
  set_time_limit(5m)
  play(() => {
    var dice = random.new(seed)
    house = open_house()
    for first in 0..name_parts.size - 1 {
      (parts, day) = (name_parts[first..first + 2], date(2, 1 + first))
      ids = List.filled_by(2, i => {
        phone = Phone.of("4000-00{first}{i}") else panic("that's a number")
        house.record(any_spelling(parts, edit dice), phone, day: day)
      })

      // This guest has just one of the words.
      stranger = Phone.of("5000-000{first}") else panic("that's a number")
      _ = house.record(any_spelling(parts[..1], edit dice), stranger, day: day)

      search = any_spelling(parts, edit dice)
      at_desk = house.hugo.send(Server.desk.look_up(search)).others.newest
      in_book = house.hugo.send(Server.book.page(Query { search })).rows
      alike = house.hugo.send(Server.evenings.one(ids[0])).lookalikes
      expect at_desk.map(it => copy it.id).sorted() == ids
      expect in_book.map(it => copy it.id).sorted() == ids
      expect alike.map(it => copy it.summary.id) == [copy ids[1]]
    }
  })
}

// ## What the warning says

test "the warning says that a guest's other entry was part of another party's"
    with scenarios, test_tabs {
  play(() => {
    house = open_house()
    ana = house.record("Ana", "4000-0001", day: date(2, 27), at_table: 7)
    house.promise(ana, "Wine")
    beto = house.record("Beto", "4000-0002", day: date(2, 27), at_table: 7)
    house.close(beto, :duplicate, naming: ana)
    tab = house.mateo.open_tab("/evenings/{house.record("Beto", "4000-0002")}")
    expect read(tab, "#lookalikes p") == [
      "Ana, Feb 27 is similar through an entry that's closed as the same party. Mora promised “Wine”.",
      "Beto, Feb 27 is the same guest, within a week. It was closed: Same party as another entry.",
    ]
  })
}

test "the warning says how the other entry's call ended, however it did" with scenarios, test_tabs {
  play(() => {
    house = open_house()
    other = house.record(day: date(2, 27))
    tab = house.mateo.open_tab("/evenings/{house.record()}")
    ana = house.record("Ana", "4000-0001")
    for closing in Closing.all {
      house.take_call(house.mora, other)
      wait(3s)
      expect read(tab, "#lookalikes p")[0].ends_with("Mora has that call.")
      house.mora.send(Server.calling.close(other, closing, same_party_as: ana))
      wait(3s)
      expect read(tab, "#lookalikes p")[0].ends_with("{closing.label}.")
      house.reopen(other)
    }
  })
}
