import server/scenarios
import ./house { House, date, open_house, says }
import ./main { play }

// Marta is in the book twice, once misspelled. Returns the entry with the wine, and then the one
// with the dinner, which was promised later.
fn two_gestures(house: House) -> (Text, Text) {
  house.set_budget(200_000)
  wine = house.record("Marta Pérez", "11 4321-5678", day: date(2, 27))
  dinner = house.record("Marta Peres", "11 5555-0001", day: date(2, 27))
  house.promise(wine, "Wine")
  house.promise(dinner, "Dinner")
  (wine, dinner)
}

fn correct_spelling(house: House, id: Str) {
  house.correct_guest(id, "Marta Pérez", "11 5555-0001")
}

test "two gestures that a correction makes alike aren't both honored" with scenarios {
  play(() => {
    house = open_house()
    (wine, dinner) = two_gestures(house)
    correct_spelling(house, dinner)
    house.honor(wine)
    expect house.honor(dinner) fails e and says(e, "Ask a manager")
  })
}
