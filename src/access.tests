import calls { Edit, Seen }
import test_tabs
import server/access_test { Customer }
import server/scenarios { Reply, anonymous, wait }
import server/two_worlds
import ./account { signed_in }
import ./guests
import ./house { House, date, open_house }
import ./main { play }
import ./last_days
import ./menu
import ./people { invited }
import ./promises
import ./reminders
import ./renewals
import ../share/complaints { Complaint, Problem, Story }
import ../share/phones { Phone }
import ./rows { Name }
import ./evenings
import ./calling
import ./visits
import ./desk

// The whole house shares one book, so this tests the roles, and that a visitor sees none of it. It
// finds each export by itself.
test "each role is refused what isn't for it" with scenarios {
  set_time_limit(5m)
  access_test.run(play, set_up_staff, [:shared("/*")])
}

// Each of these lists what the role may use after `except`, so that a new export is refused too.
const not_for_hosts = """
  /_calls/* except /_calls/account/* /_calls/reset/* /_calls/session /_calls/sign_out /_calls/live
  /_calls/evenings/* /_calls/desk/* /_calls/promises/honor /_calls/visits/*
  /_calls/guests/one /_calls/book/* /_calls/honored_days/correct
  """

const not_for_managers = """
  /_calls/people/* /_calls/menu/* /_calls/budget/* /_calls/last_days/* except /_calls/people/list
  /_calls/people/invite /_calls/people/withdraw /_calls/people/set_disabled /_calls/menu/list
  /_calls/budget/balance /_calls/budget/charges /_calls/budget/owed /_calls/last_days/setting
  """

const not_for_leavers = """
  /_calls/* except /_calls/account/sign_in /_calls/reset/* /_calls/session /_calls/sign_out
  /_calls/live
  """

// This is called twice, on one server.
fn set_up_staff(name: Str) -> Customer {
  (owner, (host, _), (manager, _)) =
    (signed_in("owner"), invited(name), invited("boss-{name}", :manager))
  (signed_out, _) = invited("old-{name}")
  expect signed_out.post("/_calls/sign_out", "").status() == 204
  (leaver, leaver_id) = invited("left-{name}", :manager)
  owner.send(Server.people.set_disabled(leaver_id, true))
  fill_book(
    House { owner: copy owner, mora: copy manager, mateo: copy manager, hugo: copy host },
    name,
  )
  Customer {
    people: [owner, copy manager, copy host],
    refused: [
      (host, not_for_hosts),
      (manager, not_for_managers),
      (signed_out, not_for_leavers),
      (leaver, not_for_leavers),
    ],
  }
}

// Gives the test something to try each export on.
fn fill_book(house: House, name: Str) {
  guest = Name.of("Guest of {name}") else panic("that's a name")
  phone: Phone = if name == access_test.names[0] { "4000-0001" } else { "4000-0002" }
  ids = Problem.all.map(
    problem => house.record(
      guest,
      phone,
      day: date(1, 1 + Int(problem)),
      at_table: 7,
      problem: problem,
    )
  )
  house.visit(ids[0], date(2, 1), bill: 50_000)
}

// ## Secrets
// Each of these plays a scene twice, changing only a secret, and fails if any route then sends an
// outsider something different.

// A host tries the writes that two_worlds can't make up by itself.
fn try_writes(house: House, id: Str) {
  seen = Seen.of(house.summary(id))
  details = guests.Details { name: "Marta", phone: "4000-0000" }
  (host, guest_id, complaint) = (house.hugo, seen.value.guest.id, seen.value.complaint)
  _ = host.post_call(Server.guests.correct(guest_id, Edit.of(details, details)))
  open_id = house.record("Beto", "4000-0002", day: complaint.day)
  _ = host.post_call(Server.evenings.correct(open_id, Edit.of(complaint, Complaint {
    ..complaint,
    table_number: 9,
  })))

  _ = host.post_call(Server.last_days.set(Edit.of(60, 30)))
  _ = host.post_call(Server.calling.put_back(id, true))
  _ = host.post_call(Server.calling.close(id, :apology))
  _ = host.post_call(Server.calling.reopen(id))
  _ = host.post_call(
    Server.promises.make(id, Seen.of([]), Seen.of(date(4, 30)), house.gesture("Wine").id, [])
  )
  _ = host.post_call(Server.promises.free(id, [open_id]))
  _ = host.post_call(Server.promises.take_back(seen))
  _ = host.post_call(house.taking_reminder(host, id))
  _ = host.post_call(Server.reminders.put_back(id, true))
  _ = host.post_call(Server.reminders.reach(id, Seen.of(date(4, 30))))
  _ = host.post_call(Server.renewals.renew(Seen.of(renewals.Renewal {
    summary: seen.value,
    cost: 11_111,
    last_day: date(4, 30),
  })))

  _ = host.post_call(Server.promises.honor(seen, date(3, 1)))
  _ = host.post_call(house.correcting_day(id, date(3, 1)))
  _ = host.post_call(Server.visits.record(guest_id, date(2, 28), none))
}

test "a host can't tell what a colleague's email address is" with scenarios {
  set_time_limit(5m)
  two_worlds.run(play, worlds => {
    house = open_house()
    _ = worlds.secretly_either(
      owner: house.owner,
      outsiders: [copy house.hugo, anonymous()],
      () => house.owner.post_call(Server.people.invite("Ann", "ann@example.com", :host)),
      () => house.owner.post_call(Server.people.invite("Ann", "amy@example.com", :host)),
    )
    id = house.record(day: date(2, 1))
    house.promise(id, "Wine")
    try_writes(house, id)
  })
}

test "a host can't tell what a gesture cost, or what's left of the budget" with scenarios {
  set_time_limit(5m)
  two_worlds.run(play, worlds => {
    house = open_house()
    _ = worlds.secretly_either(
      owner: house.owner,
      outsiders: [copy house.hugo, anonymous()],
      () => house.owner.post_call(Server.menu.add("Flan", 11_111)),
      () => house.owner.post_call(Server.menu.add("Flan", 22_222)),
    )
    id = house.record(day: date(2, 1))
    house.promise(id, "Flan")
    try_writes(house, id)
  })
}

test "no screen sends a host more of a number than its last four digits" with scenarios, test_tabs {
  play(() => {
    house = open_house()
    id = house.record(phone: "11 7654-5678")
    house.promise(id, "Wine")
    for (reader, may_see) in [(copy house.mora, true), (copy house.hugo, false)] {
      tab = reader.open_tab("/")
      for address in ["/book", "/evenings/{id}", "/guests/{house.summary(id).guest.id}"] {
        tab.visit(address)
      }

      expect tab.received_text().contains("7654") == may_see
    }
  })
}

// Managers and hosts share the desk's tablet.
test "a number that's typed on any screen stays out of the address and the device's storage"
    with scenarios, test_tabs {
  play(() => {
    house = open_house()
    guest_id = copy house.summary(house.record(phone: "11 7654-5678")).guest.id
    for (address, field) in [
      ("/", "Find a guest"),
      ("/book", "Search"),
      ("/record", "Phone"),
      ("/guests/{guest_id}", "Phone"),
    ] {
      tab = house.mora.open_tab(address)
      if address.starts_with("/guests") { tab.click("Correct") }
      tab.type(field, "11 7654-5679")
      wait(5s)
      expect not tab.address().contains("7654-")
      tab.reload()
      for area in test_tabs.TabStorageArea.all {
        saved = tab.stored_keys(area).filter_map(key => tab.stored(area, key))
        expect not saved.any(text => text.contains("7654-"))
      }

      expect not tab.is_visible(field) or tab.value(field) == ""
    }
  })
}

// The number is corrected, since looking up one that's in the book does tell whose it is.
test "a host can't tell what a guest's number used to be" with scenarios {
  set_time_limit(5m)
  two_worlds.run(play, worlds => {
    house = open_house()
    id = house.record(day: date(2, 1))
    house.promise(id, "Wine")
    guest_id = copy house.summary(id).guest.id
    was = guests.Details { name: "Marta", phone: "11 4321-5678" }
    _ = worlds.secretly_either(
      owner: house.mora,
      outsiders: [copy house.hugo, anonymous()],
      () => house.mora.post_call(Server.guests.correct(guest_id, Edit.of(was, guests.Details {
        ..was,
        phone: "11 7654-5678",
      }))),
      () => house.mora.post_call(Server.guests.correct(guest_id, Edit.of(was, guests.Details {
        ..was,
        phone: "11 8765-5678",
      }))),
    )
    house.correct_guest(id, "Marta", "11 5000-0000")
    try_writes(house, id)
  })
}

// A host who guesses a whole number may learn whose it is, as by recording an evening under it.
test "a host can't tell a guest's number from another with the same last four digits"
    with scenarios {
  set_time_limit(5m)
  two_worlds.run(
    play,
    worlds => {
      house = open_house()
      _ = house.record("Juan", "11 8765-0002")
      complaint = Complaint { day: date(2, 1), table_number: none, problem: :slow, story: "Slow." }
      _ = worlds.secretly_either(
        owner: house.mora,
        outsiders: [copy house.hugo, anonymous()],
        () => house.mora.post_call(Server.evenings.record("Marta", "11 7654-5678", complaint)),
        () => house.mora.post_call(Server.evenings.record("Marta", "11 9876-5678", complaint)),
      )
      id = copy house.hugo.send(Server.desk.look_up("Marta")).others.newest[0].id
      house.promise(id, "Wine")
      try_writes(house, id)
    },
    except: ["POST /_calls/evenings/record"],
  )
}

// The secret story is in three corrections: as the new text, as one that stays, and as the old.
test "a host can't tell what a story used to say" with scenarios {
  set_time_limit(5m)
  two_worlds.run(play, worlds => {
    house = open_house()
    id = house.record(day: date(2, 1))
    first = copy house.summary(id).complaint
    _ = worlds.secretly_either(
      owner: house.mora,
      outsiders: [copy house.hugo, anonymous()],
      () => retell(house, id, first, "Ring her on 11 7654-5678"),
      () => retell(house, id, first, "Ring her on 11 8765-5678"),
    )
    told = copy house.mora.send(Server.evenings.one(id)).summary.complaint
    seated = Complaint { ..told, table_number: 9 }
    _ = house.mora.send(Server.evenings.correct(id, Edit.of(told, seated)))
    _ = retell(house, id, seated, "It was burnt.")
    house.promise(id, "Wine")
    try_writes(house, id)
  })
}

fn retell(house: House, id: Str, was: Complaint, story: Story) -> Reply {
  house.mora.post_call(Server.evenings.correct(id, Edit.of(was, Complaint { ..was, story })))
}
