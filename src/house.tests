// The restaurant that the scenes take place in. Each scene starts on Monday, 1 March 2027, at six
// in the morning there.
import calls { CallError, Edit, ExportCall, Seen }
import test_tabs { BrowserTab, css }
import time { Date, YearMonth }
import server/scenarios { TestClient, checkpoint, move_clock, wait }
import ../share/calendar
import ../share/complaints { Closing, Complaint, Problem, Story, TableNumber }
import ../share/phones { Phone }
import ./evenings
import ./rows { Name }
import ./summaries { Summary }
import ../share/money { Pesos }
import ./account { signed_in }
import ./budget
import ./calling
import ./guests { Details }
import ./honored_days { HonoredDay }
import ./last_days
import ../share/lifetimes { Lifetime }
import ./main { play_on }
import ./menu { MenuItem, Terms }
import ./people { invited }
import ./promises
import ./reminders { ListedReminder }
import ./renewals { Renewal }
import ./results { Tally }
import ./visits

// Mora and Mateo are managers, and Hugo is a host.
pub data House { owner: TestClient, mora: TestClient, mateo: TestClient, hugo: TestClient }

// The budget is 100,000 pesos. A dessert costs 10,000, wine 30,000 and a dinner 70,000.
pub fn open_house() -> House {
  house = House {
    owner: signed_in("owner"),
    mora: invited("Mora", :manager).0,
    mateo: invited("Mateo", :manager).0,
    hugo: invited("Hugo").0,
  }

  house.owner.send(Server.menu.add("Dinner", 70_000))
  house.owner.send(Server.menu.add("Dessert", 10_000))
  house.owner.send(Server.menu.add("Wine", 30_000))
  house.set_budget(100_000)
  house
}

// Signs in the staff of a house that's already open.
fn staff() -> House {
  House {
    owner: signed_in("owner"),
    mora: signed_in("Mora"),
    mateo: signed_in("Mateo"),
    hugo: signed_in("Hugo"),
  }
}

// A data folder that an earlier release wrote, in a scene that opened the house.
pub data OldBook { spare_journal: [u8], journal: [u8], journal_end: [u8] }

// Starts today's server on that folder, and plays the scene once `idle` has passed.
pub fn play_upgraded(book: OldBook, scene: fn(House), idle: Duration = 0s) {
  files: [(Str, [u8])] = [
    ("data/state.0", book.spare_journal),
    ("data/state.1", book.journal),
    ("data/state.end", book.journal_end),
  ]

  play_on(files, () => {
    move_clock(idle)
    wait(1m)  // The folder was written in a scene's first second, and this has to come after it.
    scene(staff())
  })
}

pub fn House.set_budget(self, amount: Pesos, month: YearMonth? = none) {
  balance = @owner.send(Server.budget.balance(month))
  _ = @owner.send(Server.budget.set(balance.month, Edit.of(balance.budget, amount)))
}

pub fn House.set_lifetime(self, days: Lifetime) {
  was = @owner.send(Server.last_days.setting()).lifetime
  _ = @owner.send(Server.last_days.set(Edit.of(was, days)))
}

pub fn House.gesture(self, name: Str) -> MenuItem {
  items = @owner.send(Server.menu.list())
  copy (items.first_where(item => item.terms.name == name) else panic("it isn't on the menu"))
}

pub fn House.change_gesture(self, name: Str, cost: Pesos, is_offered: Bool = true) {
  item = @gesture(name)
  changed = Terms { ..item.terms, cost, is_offered }
  _ = @owner.send(Server.menu.update(item.id, Edit.of(item.terms, changed)))
}

pub fn today() -> Date { calendar.day_of(Moment.from_ms(checkpoint().at)) }

// Has Hugo record a bad evening, and returns its id.
pub fn House.record(
  self,
  name: Name = "Marta",
  phone: Phone = "11 4321-5678",
  day: Date? = none,
  at_table: TableNumber? = none,
  problem: Problem = :steak,
  story: Story = "It was burnt.",
) -> Text {
  complaint = Complaint { day: day else today(), table_number: at_table, problem, story }

  @hugo.send(Server.evenings.record(name, phone, complaint))
}

// Has Hugo correct an entry's date and table.
pub fn House.correct(self, id: Str, day: Date, at_table: TableNumber?) {
  was = copy @summary(id).complaint
  change = Edit.of(was, Complaint { ..was, day, table_number: at_table })
  _ = @hugo.send(Server.evenings.correct(id, change))
}

// The ids of the entries that are similar to this one, as they were recorded.
pub fn House.similar_to(self, id: Str) -> List<Text> {
  @hugo.send(Server.evenings.one(id)).lookalikes.map(it => copy it.summary.id).sorted()
}

// Has Mora correct the details of this evening's guest.
pub fn House.correct_guest(self, id: Str, name: Name, phone: Phone) {
  guest_id = copy @summary(id).guest.id
  was = copy (@mora.send(Server.guests.one(guest_id)).details else panic("a manager gets these"))
  _ = @mora.send(Server.guests.correct(guest_id, Edit.of(was, Details { name, phone })))
}

pub fn House.take_call(self, manager: TestClient, id: Str) {
  manager.send(Server.calling.take_call(Seen.of(@summary(id))))
}

// Has Mora take the call and close it.
pub fn House.close(self, id: Str, closing: Closing, naming: Text? = none) {
  @take_call(@mora, id)
  @mora.send(Server.calling.close(id, closing, same_party_as: naming))
}

pub fn House.reopen(self, id: Str) { @mora.send(Server.calling.reopen(id)) }

pub fn House.promising(self, id: Str, gesture: Str, set_apart: List<Text> = []) -> ExportCall<()> {
  Server.promises.make(
    id,
    Seen.of(@owner.send(Server.menu.list())),
    Seen.of(@owner.send(Server.last_days.setting()).last_day),
    @gesture(gesture).id,
    set_apart,
  )
}

// Has Mora take the call and promise the gesture.
pub fn House.promise(self, id: Str, gesture: Str) {
  @take_call(@mora, id)
  @mora.send(@promising(id, gesture))
}

// Has Mora promise Marta Pérez the wine, for her evening of 27 February, and returns its id.
pub fn House.promise_wine(self) -> Text {
  id = @record("Marta Pérez", day: date(2, 27))
  @promise(id, "Wine")
  id
}

// Taking back a promise as it's now shown.
pub fn House.taking_back(self, id: Str) -> ExportCall<()> {
  Server.promises.take_back(Seen.of(@summary(id)))
}

pub fn House.take_back(self, id: Str) { @mora.send(@taking_back(id)) }

pub fn House.last_day(self, id: Str) -> Date? { @summary(id).gesture?.last_day }

// The ids of the evenings that Calls lists under "To remind".
pub fn House.to_remind(self) -> List<Text> {
  @mora.send(Server.reminders.list()).map(it => copy it.summary.id)
}

pub fn House.calls_count(self) -> Int { @mora.send(Server.calling.waiting_count()) }

// Taking a reminder as it's now listed. If it isn't, the listing is made up.
pub fn House.taking_reminder(self, manager: TestClient, id: Str) -> ExportCall<()> {
  page = manager.send(Server.evenings.one(id))
  unlisted = ListedReminder {
    summary: page.summary,
    caller: none,
    is_mine: false,
    last_day: today(),
  }

  Server.reminders.take_reminder(Seen.of(page.reminder else unlisted))
}

// Has Mateo take the reminder and reach the guest.
pub fn House.remind(self, id: Str, last_day: Date) {
  @mateo.send(@taking_reminder(@mateo, id))
  @mateo.send(Server.reminders.reach(id, Seen.of(last_day)))
}

// Renewing on today's terms, as an evening's page shows them. If it shows none, they're made up.
pub fn House.renewing(self, id: Str) -> ExportCall<()> {
  page = @owner.send(Server.evenings.one(id))
  last_day = @owner.send(Server.last_days.setting()).last_day
  Server.renewals.renew(Seen.of(page.renewal
    else Renewal { summary: page.summary, cost: page.cost, last_day }))
}

pub fn House.honoring(self, id: Str, day: Date) -> ExportCall<()> {
  Server.promises.honor(Seen.of(@summary(id)), day)
}

pub fn House.honor(self, id: Str, day: Date? = none) { @hugo.send(@honoring(id, day else today())) }

// Correcting the day from a form that's opened now. If the page offers none, it's made up.
pub fn House.correcting_day(self, id: Str, day: Date) -> ExportCall<()> {
  shown = @owner.send(Server.evenings.one(id)).day_to_correct
  Server.honored_days.correct(Seen.of(shown else HonoredDay { id, day, corrections: 0 }), day)
}

pub fn House.honored_on(self, id: Str) -> Date? { @summary(id).gesture?.honored_on }

// Has Hugo record a full-price visit by this evening's guest.
pub fn House.visit(self, id: Str, day: Date, bill: Pesos? = none) {
  @hugo.send(Server.visits.record(@summary(id).guest.id, day, bill))
}

pub fn House.promised_in(self, month: Int) -> Int {
  @owner.send(Server.budget.balance(date(month, 1).year_month())).promised
}

// The count and the cost.
pub fn House.owed(self) -> (Int, Int) {
  owed = @mora.send(Server.budget.owed())
  (owed.count, owed.cost)
}

pub fn House.all_time(self) -> Tally { @mora.send(Server.results.report(:ever)).total }

// Moves the clock to the same hour of a later day. Everyone signs in again, as sessions expire.
pub fn House.skip_to(edit self, day: Date) {
  move_clock(24h * time.days_between(today(), day))
  self = staff()
}

pub fn House.summary(self, id: Str) -> Summary { copy @hugo.send(Server.evenings.one(id)).summary }

pub fn date(month: Int, day: Int) -> Date { Date.of(2027, month, day) else panic("no such day") }

// The texts of the elements that match, with ordinary spaces.
pub fn read(tab: BrowserTab, selector: Literal) -> List<Text> {
  tab.texts(css(selector)).map(text => text.replace("\u{a0}", " "))
}

pub fn shows(tab: BrowserTab, text: Str) -> Bool {
  tab.screen().replace("\u{a0}", " ").contains(text)
}

pub fn says(error: CallError, words: Str) -> Bool {
  error.message.replace("\u{a0}", " ").contains(words)
}
