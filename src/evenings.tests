import test_tabs { BrowserTab }
import server/scenarios { anonymous }
import ./house { date, open_house, read, says, shows }
import ./main { play }
import ./people { invited }
import ./calling

fn fill_in(tab: BrowserTab, name: Str, phone: Str) {
  tab.click("Record a bad evening")
  tab.type("Phone", phone)
  tab.type("Guest's name", name)
  tab.type("Table (if known)", "12")
  tab.click("Slow service")
  tab.type("What happened", "An hour for the provoleta.")
}

test "a host records a bad evening, which is dated tonight" with scenarios, test_tabs {
  play(() => {
    tab = open_house().hugo.open_tab("/")
    fill_in(tab, "Marta Paz", "11 4321-5678")
    tab.click("Put it in the book")
    expect read(tab, "hgroup > *")
      == ["Marta Paz", "Monday, March 1, 2027 · Table 12 · Phone ends in 5678"]
    expect read(tab, "#complaint h2, #complaint p")
      == ["Slow service", "An hour for the provoleta."]
    expect read(tab, ".history p") == ["Hugo recorded the evening"]
    expect shows(tab, "6:00") and shows(tab, "To call")
  })
}

test "an evening isn't recorded twice, however the number is written" with scenarios, test_tabs {
  play(() => {
    house = open_house()
    _ = house.record("Marta Paz", "11 4321-5678")
    tab = house.mora.open_tab("/")
    tab.click("Record a bad evening")
    tab.type("Phone", "4321-5678")
    expect tab.value("Guest's name") == "Marta Paz"
    tab.click("Cancel")
    fill_in(tab, "Sra. Paz", "+54 9 11 4321 5678")
    expect shows(tab, "That number is in the book as") and tab.is_visible("Marta Paz")
    tab.click("Put it in the book")
    expect shows(tab, "Hugo has already recorded Marta Paz's evening of 1 March 2027.")

    tab.type("Evening", "2027-02-28")
    tab.click("Put it in the book")
    expect read(tab, "h1") == ["Marta Paz"] and shows(tab, "February 28")
  })
}

test "a number that isn't one is pointed out" with scenarios, test_tabs {
  play(() => {
    tab = open_house().hugo.open_tab("/")
    fill_in(tab, "Marta", "4321")
    tab.click("Put it in the book")
    expect shows(tab, "Enter a number such as 11 4321-5678.")
  })
}

test "a day that hasn't come, or is long gone, is refused and saves no guest" with scenarios {
  play(() => {
    house = open_house()
    expect house.record(day: date(3, 2)) fails e and says(e, "hasn't come yet")
    expect house.record(day: Date { year: 27, month: 3, day: 1 }) fails e
      and says(e, "over a year ago")
    expect house.hugo.send(Server.evenings.guest_with("11 4321-5678")) is none
  })
}

test "an evening can be a year late, and keeps its date while it's closed as a mistake"
    with scenarios {
  play(() => {
    house = open_house()
    day = Date { year: 2026, month: 2, day: 28 }
    expect house.record(day: day.plus_days(-1)) fails e and says(e, "over a year ago")
    id = house.record(day: day)
    house.close(id, :mistake)
    expect house.record(day: day) fails e and says(e, "already recorded")
    expect (house.calls_count(), house.all_time().evenings) == (0, 0)
    house.reopen(id)
    expect (house.calls_count(), house.all_time().evenings) == (1, 1)
  })
}

test "a manager gets the whole number, a host doesn't, and a stranger gets nothing" with scenarios {
  play(() => {
    house = open_house()
    reading = Server.evenings.one(house.record(phone: "15-4321-5678"))
    expect house.mora.send(reading).phone == "15-4321-5678"
    expect house.hugo.send(reading).phone is none
    expect anonymous().send(reading) fails e and e.kind is :signed_out
  })
}

test "a host corrects their entry and adds a note, and the history shows both"
    with scenarios, test_tabs {
  play(() => {
    house = open_house()
    tab = house.hugo.open_tab("/evenings/{house.record(at_table: 4)}")
    tab.click("Correct")
    tab.type("Table (if known)", "14")
    tab.type("What went wrong?", "bill")
    tab.click("Save")
    tab.type("Note", "She prefers mornings.")
    tab.click("Add note")
    expect shows(tab, "Table 14") and read(tab, "#complaint h2") == ["Wrong bill"]
    expect read(tab, ".history p")
      == ["Hugo recorded the evening", "Hugo corrected the entry", "Hugo added a note"]
    expect read(tab, ".history blockquote div")
      == ["The table was 4.", "The problem was “Steak not as ordered”."]
    expect read(tab, ".history blockquote.story") == ["She prefers mornings."]
  })
}

test "each correction's line shows the old value of what changed, and of nothing else"
    with scenarios, test_tabs {
  play(() => {
    house = open_house()
    id = house.record(day: date(2, 27), at_table: 7)
    house.correct(id, date(2, 27), 9)
    house.correct(id, date(2, 10), 9)
    house.correct(id, date(2, 10), none)
    was = copy house.summary(id).complaint
    retold = Complaint { ..was, table_number: 7, story: "It was raw." }
    _ = house.hugo.send(Server.evenings.correct(id, Edit.of(was, retold)))
    expect read(house.mora.open_tab("/evenings/{id}"), ".history blockquote div") == [
      "The table was 7.",
      "The date was Feb 27, 2027.",
      "The table was 9.",
      "It had no table.",
      "It said: It was burnt.",
    ]
  })
}

test "only managers and owners are sent a story's old text" with scenarios, test_tabs {
  play(() => {
    house = open_house()
    id = house.record(
      "Marta Pérez",
      day: date(2, 27),
      at_table: 7,
      story: "Ring her on 11 4321-5678",
    )
    was = copy house.summary(id).complaint
    retold = Complaint { ..was, table_number: 9, story: "It was burnt" }
    _ = house.hugo.send(Server.evenings.correct(id, Edit.of(was, retold)))
    for reader in [copy house.mora, copy house.owner] {
      expect read(reader.open_tab("/evenings/{id}"), ".history blockquote div")
        == ["The table was 7.", "It said: Ring her on 11 4321-5678"]
    }

    tab = house.hugo.open_tab("/evenings/{id}")
    expect read(tab, ".history blockquote div") == ["The table was 7.", "The story was changed."]
    for address in ["/", "/book", "/guests/{house.summary(id).guest.id}"] { tab.visit(address) }
    expect not tab.received_text().contains("Ring her")
  })
}

test "another host can't correct an entry, and nobody can move it onto another"
    with scenarios, test_tabs {
  play(() => {
    (house, (hana, _)) = (open_house(), invited("Hana"))
    (id, _) = (house.record(), house.record(day: date(2, 20)))
    was = copy house.summary(id).complaint
    moving = Server.evenings.correct(id, Edit.of(was, Complaint { ..was, day: date(2, 20) }))
    expect not hana.open_tab("/evenings/{id}").is_visible("Correct")
    expect hana.send(moving) fails e and says(e, "Only a manager, or whoever recorded this")
    expect house.mora.send(moving) fails e and says(e, "already recorded")
  })
}

test "a form that's left open overnight dates the evening tonight" with scenarios, test_tabs {
  play(() => {
    house = open_house()
    scenarios.move_clock(22h + 57m)
    tab = house.hugo.open_tab("/record")
    expect tab.value("Evening") == "2027-03-01"
    scenarios.wait(5m)
    expect tab.value("Evening") == "2027-03-02"
  })
}

// A tablet that's asleep runs no timers, which is what moving the clock imitates.
test "an evening is dated by the day on which the host began to write, unless they chose one"
    with scenarios, test_tabs {
  (days_idle, days_writing) = (each(0, 1, 2), each(0, 1))
  (is_asleep, chooses) = (each(true, false), each(true, false))
  play(() => {
    house = open_house()
    scenarios.move_clock(22h + 57m)
    tab = house.hugo.open_tab("/record")
    pass_days(days_idle, is_asleep)
    if chooses { tab.type("Evening", "2027-02-20") }
    tab.type("Phone", "11 4321-5678")
    pass_days(days_writing, is_asleep)
    tab.type("Guest's name", "Marta")
    tab.click("Slow service")
    tab.type("What happened", "An hour for the provoleta.")
    tab.click("Put it in the book")
    saved = house.mora.send(Server.calling.queue()).map(it => it.summary.complaint.day)
    expect saved == [if chooses { date(2, 20) } else { date(3, 1 + days_idle) }]
  })
}

// Each of these days runs from three minutes before five in the morning.
fn pass_days(days: Int, is_asleep: Bool) {
  for _ in 0..days {
    if is_asleep { scenarios.move_clock(5m) } else { scenarios.wait(5m) }
    scenarios.move_clock(24h - 5m)
  }
}
