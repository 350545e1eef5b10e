import server/scenarios
import ./calling
import ./house { House, date, open_house, says }
import ./main { play }
import ./results

// Marta has her wine, and Juan's entry is closed as her party's. Returns hers, and then his.
fn one_party(house: House) -> (Text, Text) {
  marta = house.record("Marta Pérez", "11 4321-5678", day: date(2, 27), at_table: 7)
  house.promise(marta, "Wine")
  juan = house.record("Juan Gómez", "11 5555-0002", day: date(2, 27))
  house.close(juan, :duplicate, naming: marta)
  (marta, juan)
}

test "a guest who is closed as another's party gets no gesture unconfirmed for the next day"
    with scenarios {
  play(() => {
    house = open_house()
    (marta, _) = one_party(house)
    again = house.record("Juan Gómez", "11 5555-0002", day: date(2, 28))
    expect house.promise(again, "Wine") fails e and says(e, "promised Marta Pérez")
    house.mora.send(house.promising(again, "Wine", set_apart: [marta]))
  })
}

test "a reopened entry stays similar to the one that it named, and its lookalikes don't"
    with scenarios {
  play(() => {
    house = open_house()
    (marta, juan) = one_party(house)
    again = house.record("Juan Gómez", "11 5555-0002", day: date(2, 28))
    house.mora.send(Server.calling.reopen(juan))
    expect house.promise(juan, "Wine") fails e and says(e, "promised Marta Pérez")
    for id in [marta, again] { expect house.similar_to(id) == [copy juan] }
    house.mora.send(house.promising(juan, "Wine", set_apart: [marta]))
  })
}

test "two entries can't each be closed as the other's party" with scenarios {
  play(() => {
    house = open_house()
    (ana, beto) = (house.record("Ana", "4000-0001"), house.record("Beto", "4000-0002"))
    house.close(ana, :duplicate, naming: beto)
    expect house.close(beto, :duplicate, naming: ana) fails e and e.kind is :invalid
    expect house.mora.send(Server.results.report(:ever)).total.evenings == 1
  })
}
