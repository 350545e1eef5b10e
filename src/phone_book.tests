import random
import server/scenarios
import ./comparing
import ./desk
import ./house { date, open_house, says }
import ./main { play }
import ./rows { Guest }
import ./sample_book { evening, sample, sealed }

// `prefixes` is what may come between the code and the number, and one of its numbers has `start`.
data Country { code: Text, start: Text, prefixes: List<Text> = ["", "0"] }

const countries: List<Country> = [
  Country { code: "598", start: "99" },
  Country { code: "595", start: "981" },
  Country { code: "55", start: "11 98" },
  Country { code: "51", start: "987" },
  Country { code: "52", start: "55 12", prefixes: ["", "0", "01", "1"] },
  Country { code: "44", start: "20 79" },
  Country { code: "33", start: "6 12" },
  Country { code: "49", start: "30" },
  Country { code: "972", start: "50 1" },
  Country { code: "353", start: "85 1" },
  Country { code: "27", start: "82 1" },
  Country { code: "61", start: "412" },
  Country { code: "1", start: "212 5" },
  Country { code: "7", start: "495 1" },
]

// Writes a number with a + or a 00, and with its prefix in brackets or not.
fn Country.write(self, prefix: Str, ending: Int, edit dice: random.Rng) -> Phone {
  exit = if dice.below(2) == 0 { "+" } else { "00" }
  middle: Text = if prefix.is_empty() or dice.below(2) == 0 { prefix } else { "({prefix})" }
  Phone.of("{exit}{@code} {middle}{@start} {ending.zero_pad(6)}") else panic("that's a number")
}

test "a foreign number finds its guest and their evening however it's written, and no other does" (
  seed: u32,
) with scenarios {
  set_time_limit(5m)
  play(() => {
    var dice = random.new(seed), ending = dice.below(900_000), turn = 0
    house = open_house()
    house.set_budget(1_000_000)
    for country in countries {
      for first in country.prefixes {
        (ending, turn) = (ending + 2 + dice.below(1_000), turn + 1)
        day = date(3, 1).plus_days(-turn)
        id = house.record("Ana", country.write(first, ending, edit dice), day: day)
        is_owed = dice.below(2) == 0
        if is_owed { house.promise(id, "Wine") }
        ways = country.prefixes.map(prefix => country.write(prefix, ending, edit dice))
        for way in ways {
          expect house.record("Beto", way, day: day) fails e and says(e, "already recorded Ana's")
          found = house.hugo.send(Server.desk.look_up(way))
          shelf = if is_owed { found.promised } else { found.others }
          expect shelf.newest.map(it => copy it.id) == [copy id]
        }

        _ = house.record("Cora", country.write(first, ending + 1, edit dice), day: day)

        // A former number counts in the same way.
        local = Phone.of("4000-00{turn.zero_pad(2)}") else panic("that's a number")
        house.correct_guest(id, "Ana", local)
        again = house.record("Beto", ways[dice.below(ways.size)], day: day)
        expect house.similar_to(again) == [copy id]
      }
    }
  })
}

test "a 0 after Italy's code is part of the number" with scenarios {
  play(() => {
    house = open_house()
    _ = house.record("Ana Ruiz", "+39 06 1234 5678")
    other = house.record("Sra. Ruiz", "+39 6 1234 5678")
    expect house.summary(other).guest.name == "Sra. Ruiz" and house.similar_to(other).is_empty()
  })
}

// An earlier release could save these.
test "two guests whose numbers differ by a foreign prefix each keep theirs, and count as similar" {
  var db = sample()
  db.contacts.put("marta", sealed("+598 99 123 456"))
  db.guests.put("twin", Guest { name: "Sra. Paz", last_four: "3456" })
  db.contacts.put("twin", sealed("+598 099 123 456"))
  db.evenings.put("twin's", Evening { ..evening(7), guest_id: "twin" })
  expect comparing.why_similar(db, "twin's", "promised") is some(:same_number)
  expect comparing.why_similar(db, "promised", "twin's") is some(:same_number)
  expect guest_with(db, "+598 99 123 456") == "marta"
  expect guest_with(db, "+598 099 123 456") == "twin"
}
