// What happens between people: acting at the same moment, lost replies and restarts.
import calls { Edit, ExportCall, Seen }
import tasks
import test_tabs
import server/scenarios { TestClient, kill, power_loss, start, wait }
import ./budget
import ./calling
import ./evenings
import ./house { date, open_house, read, says, shows }
import ./main { play }
import ./promises
import ./results
import ./rows { Event }
import ./reminders
import ./desk

// Sends the calls together, and returns how many were accepted. The rest have to be refused with a
// reason, and not by a broken rule.
fn accepted(attempts: List<(TestClient, ExportCall<()>)>) -> Int {
  statuses = tasks.map_index(attempts.size, i => attempts[i].0.post_call(attempts[i].1).status())
  expect statuses.all(status => status == 200 or status == 400)
  statuses.count(status => status == 200)
}

fn events(reader: TestClient, id: Str) -> List<Event> {
  reader.send(Server.evenings.one(id)).history.map(line => copy line.event)
}

test "of two hosts who record one evening at once, one is refused" with scenarios {
  play(() => {
    house = open_house()
    simulate(only: [], () => {
      _ = tasks.all(
        () => house.record("Marta", "4321-5678") catch e { Text(e.message) },
        () => house.record("M. Paz", "+54 9 11 4321 5678") catch e { Text(e.message) },
      )
      expect house.mora.send(Server.calling.queue()).size == 1
    })
  })
}

test "of three managers who take a call and promise at once, one does" with scenarios {
  play(() => {
    house = open_house()
    id = house.record()
    managers = [copy house.mora, copy house.mateo, copy house.owner]
    (taking, promising) =
      (Server.calling.take_call(Seen.of(house.summary(id))), house.promising(id, "Wine"))
    simulate(only: [], () => {
      expect accepted(managers.map(manager => (copy manager, copy taking))) == 1
      expect accepted(managers.map(manager => (copy manager, copy promising))) == 1
      expect house.promised_in(3) == 30_000
    })
  })
}

test "two managers can't both spend the last of the budget" with scenarios {
  play(() => {
    house = open_house()
    (ana, beto) = (house.record("Ana", "4000-0001"), house.record("Beto", "4000-0002"))
    house.take_call(house.mora, ana)
    house.take_call(house.mateo, beto)
    simulate(only: [], () => {
      expect accepted([
        (copy house.mora, house.promising(ana, "Dinner")),
        (copy house.mateo, house.promising(beto, "Dinner")),
      ]) == 1
      expect house.promised_in(3) == 70_000
    })
  })
}

test "two managers can't each compensate a guest from one table unawares" with scenarios {
  play(() => {
    house = open_house()
    (ana, beto) = (
      house.record("Ana", "4000-0001", at_table: 7),
      house.record("Beto", "4000-0002", at_table: 7),
    )
    house.take_call(house.mora, ana)
    house.take_call(house.mateo, beto)
    simulate(only: [], () => {
      expect accepted([
        (copy house.mora, house.promising(ana, "Wine")),
        (copy house.mateo, house.promising(beto, "Wine")),
      ]) == 1
    })
  })
}

test "a gesture is honored once or taken back, when all of those are tried at once" with scenarios {
  play(() => {
    house = open_house()
    id = house.record()
    house.promise(id, "Wine")
    seen = Seen.of(house.summary(id))
    honoring = Server.promises.honor(seen, date(3, 1))
    simulate(only: [], () => {
      expect accepted([
        (copy house.hugo, copy honoring),
        (copy house.mateo, copy honoring),
        (copy house.mora, Server.promises.take_back(seen)),
      ]) == 1
      is_honored = house.summary(id).stage is :honored
      expect house.promised_in(3) == if is_honored { 30_000 } else { 0 }
    })
  })
}

test "a gesture that's found under two names is honored once, when both are tried at once"
    with scenarios {
  play(() => {
    house = open_house()
    marta = house.promise_wine()
    house.close(house.record("Juan Gómez", "11 5555-0002"), :duplicate, naming: marta)
    attempts = [(house.hugo, "Juan"), (house.mateo, "Marta")].map(((person, search)) => {
      found = copy person.send(Server.desk.look_up(search)).promised.newest[0]
      (copy person, Server.promises.honor(Seen.of(found), date(3, 1)))
    })

    simulate(only: [], () => { expect accepted(attempts) == 1 })
  })
}

test "of two managers who close two entries as each other's party at once, one does"
    with scenarios {
  play(() => {
    house = open_house()
    marta = house.record("Marta Pérez", "11 4321-5678", day: date(2, 27), at_table: 7)
    juan = house.record("Juan Gómez", "11 5555-0002", day: date(2, 27), at_table: 7)
    house.take_call(house.mora, marta)
    house.take_call(house.mateo, juan)
    simulate(only: [], () => {
      expect accepted([
        (copy house.mora, Server.calling.close(marta, :duplicate, same_party_as: juan)),
        (copy house.mateo, Server.calling.close(juan, :duplicate, same_party_as: marta)),
      ]) == 1
      remaining = if house.summary(marta).closing is none { marta } else { juan }
      expect house.close(remaining, :mistake) fails e and says(e, "has to stay in the results")
      house.close(remaining, :apology)
      expect house.mora.send(Server.results.report(:ever)).total.evenings == 1
    })
  })
}

test "of two managers who free a promise at once, one does" with scenarios {
  play(() => {
    house = open_house()
    (ana, again) = (house.record("Ana", "4000-0001"), house.record("Anna", "4000-0002"))
    for id in [ana, again] { house.promise(id, "Wine") }
    house.correct_guest(again, "Ana", "4000-0002")
    freeing = Server.promises.free(again, [ana])
    simulate(only: [], () => {
      expect accepted([(copy house.mora, copy freeing), (copy house.mateo, copy freeing)]) == 1
      expect events(house.hugo, again).count(event => event is :set_apart) == 1
    })
  })
}

test "of two managers who take a reminder at once, one does, and the other can't end it"
    with scenarios {
  play(() => {
    var house = open_house()
    id = house.promise_wine()
    house.skip_to(date(4, 16))
    (managers, taking) =
      ([copy house.mora, copy house.mateo], house.taking_reminder(house.mora, id))
    simulate(only: [], () => {
      expect accepted(managers.map(manager => (copy manager, copy taking))) == 1
      expect house.calls_count() == 0
      other = if house.mora.send(Server.reminders.list())[0].is_mine { 1 } else { 0 }
      expect managers[other].send(Server.reminders.reach(id, Seen.of(date(4, 30)))) fails e
        and says(e, "has this reminder now")
    })
  })
}

test "of two managers who renew a promise at once, one does" with scenarios {
  play(() => {
    var house = open_house()
    id = house.promise_wine()
    house.skip_to(date(5, 10))
    house.change_gesture("Wine", 40_000)
    renewing = house.renewing(id)
    simulate(only: [], () => {
      expect accepted([(copy house.mora, copy renewing), (copy house.mateo, copy renewing)]) == 1
      expect (house.promised_in(3), house.promised_in(5)) == (0, 40_000)
    })
  })
}

test "a lapsed promise is renewed or honored, when both are tried at once" with scenarios {
  play(() => {
    var house = open_house()
    id = house.promise_wine()
    house.skip_to(date(5, 10))
    (renewing, honoring) = (house.renewing(id), house.honoring(id, date(4, 30)))
    simulate(only: [], () => {
      expect accepted([(copy house.mora, copy renewing), (copy house.mateo, copy honoring)]) == 1
      expect house.promised_in(3) == if house.summary(id).stage is :honored { 30_000 } else { 0 }
    })
  })
}

test "of two managers who correct a gesture's day at once, one does, and the other is told the day"
    with scenarios {
  play(() => {
    var house = open_house()
    id = house.promise_wine()
    house.skip_to(date(3, 8))
    house.honor(id)
    (managers, days) = ([copy house.mora, copy house.mateo], [date(3, 5), date(3, 6)])
    saves = days.map(day => house.correcting_day(id, day))
    simulate(only: [], () => {
      replies = tasks.map_index(2, i => managers[i].post_call(saves[i]))
      winner = if replies[0].status() == 200 { 0 } else { 1 }
      (saved, refusal) = (days[winner], replies[1 - winner])
      expect (replies[winner].status(), refusal.status()) == (200, 400)
      expect refusal.body.contains("now {saved.day} March 2027") and house.honored_on(id) == saved
      expect events(house.hugo, id)[3..]
        == [:honored(date(3, 8)), :day_corrected(date(3, 8), saved)]
    })
  })
}

test "a gesture's day is corrected once when the reply is lost, and survives a power cut"
    with scenarios, test_tabs {
  play(() => {
    var house = open_house()
    id = house.promise_wine()
    house.skip_to(date(3, 8))
    house.honor(id)
    tab = house.hugo.open_tab("/evenings/{id}")
    tab.click("Correct the gesture's day")
    tab.type("The gesture's day", "2027-03-06")
    tab.set_network(:lost_reply(1))
    tab.click("Save")
    wait(20s)
    expect not tab.is_visible("Save")
    power_loss()
    start([])
    expect house.honored_on(id) == date(3, 6)
    expect events(house.hugo, id)[4..] == [:day_corrected(date(3, 8), date(3, 6))]
  })
}

test "a budget that's set from an old screen doesn't undo a newer one" with scenarios {
  play(() => {
    house = open_house()
    house.set_budget(200_000)
    stale = Server.budget.set(date(3, 1).year_month(), Edit.of(100_000, 150_000))
    expect house.owner.send(stale) fails e and says(e, "changed")
  })
}

test "a promise and its honoring each happen once when their replies are lost"
    with scenarios, test_tabs {
  play(() => {
    house = open_house()
    id = house.record()
    tab = house.mora.open_tab("/evenings/{id}")
    tab.click("Take this call")
    tab.click("Wine")
    tab.set_network(:lost_reply(1))
    tab.click("Promise it")
    wait(20s)
    tab.click("Honor Marta's gesture")
    tab.set_network(:lost_reply(1))
    tab.click("Mark it honored")
    wait(3s)
    expect shows(tab, "“Wine” is honored.") and read(tab, ".form-error").is_empty()
    expect events(house.hugo, id)
      == [:recorded, :call_taken, :promised("Wine"), :honored(date(3, 1))]
    expect house.promised_in(3) == 30_000
  })
}

test "a restart or a power cut forgets neither a promise nor that it was honored" with scenarios {
  play(() => {
    house = open_house()
    id = house.record()
    house.promise(id, "Dinner")
    kill()
    start([])
    expect house.record(phone: "15 4321 5678") fails e and says(e, "already recorded")
    house.honor(id)
    power_loss()
    start([])
    expect house.honor(id) fails e and says(e, "already honored")
    expect house.promised_in(3) == 70_000
  })
}

test "a promise at one in the morning on the 1st is paid for by the month before" with scenarios {
  play(() => {
    var house = open_house()
    house.skip_to(date(3, 31))
    scenarios.move_clock(19h)
    house.promise(house.record("Ana", "4000-0001"), "Dinner")
    scenarios.move_clock(4h)
    house.promise(house.record("Beto", "4000-0002"), "Wine")
    expect (house.promised_in(3), house.promised_in(4)) == (70_000, 30_000)
  })
}
