// Plays long random shifts on the real server and on a plain model of NOTES.md, which shares no
// code with it. There are few names, numbers and tables, so that entries are often alike.
import calls { CallError, Seen }
import random
import time { Date }
import server/scenarios { kill, start }
import ../share/lifetimes { Lifetime }
import ../share/money { Pesos }
import ../share/phones { Phone }
import ../share/complaints { Closing, TableNumber }
import ./calling
import ./evenings
import ./house { House, date }
import ./promises
import ./release_before_last_days { play_with_undated_promise }
import ./reminders
import ./results
import ./rows { Name }
import ./desk

// Each row is one name or number, written in two ways.
const names: List<(Name, Name)> = [
  ("Ana Paz", "paz  ana"), ("José Díaz", "Diaz, Jose"), ("Cora", "CORA"),
  ("Eva Muñoz", "«eva»munoz"),
]

const numbers: List<(Phone, Phone)> = [
  ("4000-0001", "+54 9 11 4000 0001"),
  ("4000-0002", "15 4000-0002"),
  ("4000-0003", "011 4000 0003"),
  ("5000-0001", "11 5000-0001"),
  ("0351 15 400-0001", "+54 351 400 0001"),
  ("+598 99 123 456", "00598 99123456"),
  ("+52 1 55 1234 5678", "+52 (0)55 1234 5678"),
]

data Offer { name: Text, cost: Int, is_offered: Bool = true }

// A day is a count from 1 March. A guest's latest name and number come last.
data Guest { names: List<Int>, numbers: List<Int>, bills: Map<Int, Int> = Map() }

data Gift {
  gesture: Int,
  cost: Int,
  month: Int,
  day: Int,  // when it was made or last renewed
  last: Int?,
  turn: Int,
  apart_from: List<Text>,
  honored: Int? = none,
  is_honored_by_host: Bool = false,
  corrections: List<(Text, Date, Date)> = [],  // of the day: by whom, from what and to what
  reminding: Int? = none,                      // the manager who has its reminder
  unanswered_on: Int? = none,
  reached_for: Int? = none,  // a last day
}

data Entry {
  id: Text,
  guest: Int,
  day: Int,
  seats: List<(Int, TableNumber?)>,  // each day and table that it has had
  gift: Gift? = none,
  closing: Closing? = none,
  party_of: Text? = none,
}

type Model {
  today: Int = 0,
  turn: Int = 0,
  // each entry that was ever closed as another's party, and that one
  ties: List<(Text, Text)> = [],
  guests: List<Guest> = [],
  entries: List<Entry> = [],
  budgets: List<Int> = List.filled(13, 100_000),  // by month
  lifetime: Int = 60,
  menu: List<Offer> = [
    Offer { name: "Dessert", cost: 10_000 },
    Offer { name: "Wine", cost: 30_000 },
    Offer { name: "Dinner", cost: 70_000 },
  ],
}

fn on(day: Int) -> Date {
  date(3, 1).plus_days(day) else panic("that's in the calendar")
}

fn Model.holder_of(self, number: Int) -> Int? {
  @guests.find_where(guest => guest.numbers.last() == number)
}

fn Model.promised_in(self, month: Int) -> Int {
  @entries
    .filter_map(entry => entry.gift)
    .filter(gift => gift.month == month)
    .sum(gift => gift.cost)
}

fn Model.had_gift(self, guest: Int, day: Int) -> Bool {
  @entries.any(entry => entry.guest == guest and entry.gift?.honored == day)
}

fn Model.wins(self, entry: Entry, day: Int) -> Bool {
  entry.gift?.honored is some(honored) and day > honored and not @had_gift(entry.guest, day)
}

fn Model.won_back_on(self, entry: Entry) -> Int? {
  @guests[entry.guest].bills.keys().filter(day => @wins(entry, day)).min()
}

fn Model.are_alike(self, one: Entry, other: Entry) -> Bool {
  (ours, theirs) = (@guests[one.guest], @guests[other.guest])
  if @ties.has((copy one.id, copy other.id)) or @ties.has((copy other.id, copy one.id)) {
    return true
  }

  if @ties.any(((closed, named)) => closed == one.id and @ties.has((copy other.id, copy named))) {
    return true
  }

  one.seats.any(((day, at_table)) => other.seats.any(((other_day, other_table)) => {
    if ours.numbers.any(n => theirs.numbers.has(n)) { return (day - other_day).abs() < 7 }
    is_same_table = at_table is not none and at_table == other_table
    day == other_day and (is_same_table or ours.names.any(n => theirs.names.has(n)))
  }))
}

// Whatever is similar to a closed entry is similar to the one that it names, until that adds
// nothing.
fn Model.similar_pairs(self) -> Set<(Text, Text)> {
  var pairs = Set<(Text, Text)>()
  for one in @entries {
    for other in @entries {
      if @are_alike(one, other) { pairs.put((copy one.id, copy other.id)) }
    }
  }

  loop {
    known = pairs.keys()
    for (closed, other) in known {
      named = @entries.first_where(it => it.id == closed)?.party_of else continue
      pairs.put((copy named, copy other))
      pairs.put((copy other, copy named))
    }

    if pairs.size == known.size { return pairs }
  }
}

fn Model.similar_to(self, entry: Entry) -> List<Entry> {
  pairs = @similar_pairs()
  @entries.filter(it => it.id != entry.id and pairs.has((copy entry.id, copy it.id)))
}

fn Model.holders_of(self, entry: Entry) -> List<Text> {
  ours = entry.gift else return []
  if ours.honored is not none { return [] }
  @similar_to(entry).filter_map(other => {
    theirs = try other.gift
    if ours.apart_from.has(other.id) or theirs.apart_from.has(entry.id) { return none }
    if ours.turn > theirs.turn or theirs.honored is not none { copy other.id } else { none }
  })
}

fn Model.is_lapsed(self, gift: Gift) -> Bool {
  gift.honored is none and gift.last is some(last) and @today > last
}

fn Model.is_to_remind(self, entry: Entry) -> Bool {
  gift = entry.gift else return false
  @today >= (gift.last.map(last => last - 14) else gift.day + 30)
    and gift.honored is none
    and not @is_lapsed(gift)
    and gift.unanswered_on != @today
    and (gift.last is none or gift.reached_for != gift.last)
    and @holders_of(entry).is_empty()
}

// The book that the release before last days left, with a name and a number that no step uses.
fn Model.upgraded(id: Text) -> Model {
  wine = Gift { gesture: 1, cost: 30_000, month: 3, day: 0, last: none, turn: 0, apart_from: [] }
  Model {
    guests: [Guest { names: [names.size], numbers: [numbers.size] }],
    entries: [Entry { id, guest: 0, day: -2, seats: [(-2, none)], gift: wine }],
  }
}

fn Entry.counts(self) -> Bool { @closing is not some(:duplicate | :mistake) }

// ## Steps
// Each expects the server to accept it just when the model does.

type Shift { house: House, model: Model, dice: random.Rng }

// A refusal has to be one with a reason, and not a broken rule or a panic.
fn is_accepted(call: fn() fails CallError) -> Bool {
  call() catch error {
    expect error.kind is :invalid
    return false
  }

  true
}

fn Shift.spell<T: Copy>(edit self, ways: (T, T)) -> T {
  if @dice.below(2) == 0 { ways.0 } else { ways.1 }
}

// From eight days ago until tomorrow.
fn Shift.some_day(edit self) -> Int {
  @model.today + [-8, -7, -6, -1, -1, 0, 0, 0, 1][@dice.below(9)]
}

fn Shift.record(edit self) {
  (name, number, day) = (@dice.below(names.size), @dice.below(numbers.size), @some_day())
  at_table = TableNumber.of(@dice.below(3))
  (typed_name, phone) = (@spell(names[name]), @spell(numbers[number]))
  holder = @model.holder_of(number)
  is_valid =
    day <= @model.today and not @model.entries.any(it => it.guest == holder and it.day == day)
  var id = ""
  expect is_accepted(() => {
    id = @house.record(typed_name, phone, day: on(day), at_table: at_table)
  }) == is_valid

  if not is_valid { return }
  if holder is none {
    @model.guests.push(Guest { names: [name], numbers: [number] })
  }

  @model.entries.push(Entry {
    id,
    guest: holder else @model.guests.size - 1,
    day,
    seats: [(day, at_table)],
  })
}

fn Shift.correct_guest(edit self, entry: Entry) {
  (name, number) = (@dice.below(names.size), @dice.below(numbers.size))
  (typed_name, phone) = (@spell(names[name]), @spell(numbers[number]))
  is_valid = (@model.holder_of(number) else entry.guest) == entry.guest
  expect is_accepted(() => @house.correct_guest(entry.id, typed_name, phone)) == is_valid
  if not is_valid { return }
  @model.guests[entry.guest].names.push(name)
  @model.guests[entry.guest].numbers.push(number)
}

fn Shift.correct(edit self, entry: Entry) -> Entry {
  (day, at_table) =
    (if @dice.below(2) == 0 { entry.day } else { @some_day() }, TableNumber.of(@dice.below(3)))
  is_valid = day <= @model.today
    and not @model.entries.any(
      it => it.id != entry.id and it.guest == entry.guest and it.day == day
    )
    and entry.gift is none
  expect is_accepted(() => @house.correct(entry.id, on(day), at_table)) == is_valid
  if is_valid {
    Entry { ..entry, day, seats: entry.seats + [(day, at_table)] }
  } else {
    entry
  }
}

fn Shift.close_or_reopen(edit self, entry: Entry) -> Entry {
  if entry.closing is not none {
    @house.reopen(entry.id)
    return Entry { ..entry, closing: none, party_of: none }
  }

  closing = [Closing.duplicate, :duplicate, :duplicate, :mistake, :apology][@dice.below(5)]
  at = @some_entry()
  other = copy @model.entries[at]
  may_name = other.id != entry.id and (other.day - entry.day).abs() < 7 and other.counts()
  is_valid = entry.gift is none
    and (closing is :apology or not @model.entries.any(it => it.party_of == entry.id))
    and (closing is not :duplicate or may_name)
  expect is_accepted(() => @house.close(entry.id, closing, naming: other.id)) == is_valid
  if not is_valid { return entry }
  if closing is not :duplicate { return Entry { ..entry, closing } }
  @model.ties.push((copy entry.id, copy other.id))
  Entry { ..entry, closing, party_of: other.id }
}

fn Shift.promise(edit self, entry: Entry) -> Gift? {
  gesture = @dice.below(@model.menu.size)
  Offer { name, cost, is_offered } = copy @model.menu[gesture]
  is_open = entry.gift is none and entry.closing is none
  expect is_accepted(() => @house.take_call(@house.mora, entry.id)) == is_open
  alike = @model.similar_to(entry).filter(it => it.gift is not none)
  ids = alike.map(it => copy it.id)
  for left_out in ids {
    others = ids.filter(id => id != left_out)
    expect not is_accepted(
      () => @house.mora.send(@house.promising(entry.id, name, set_apart: others))
    )
  }

  month: Int = on(@model.today).month
  is_valid = is_open and is_offered and @model.promised_in(month) + cost <= @model.budgets[month]
  expect is_accepted(() => @house.mora.send(@house.promising(entry.id, name, set_apart: ids)))
    == is_valid
  if is_valid {
    last = @model.today + @model.lifetime
    Gift { gesture, cost, month, day: @model.today, last, turn: @model.turn, apart_from: ids }
  } else {
    entry.gift
  }
}

fn Shift.free(self, entry: Entry) -> Gift? {
  ids = @model.holders_of(entry)
  for left_out in ids {
    others = ids.filter(id => id != left_out)
    expect not is_accepted(() => @house.mateo.send(Server.promises.free(entry.id, others)))
  }

  // Confirming one that doesn't hold it mustn't count for later.
  everyone = @model.entries.map(it => copy it.id)
  expect is_accepted(() => @house.mateo.send(Server.promises.free(entry.id, everyone)))
    == not ids.is_empty()
  entry.gift.map(gift => Gift { ..gift, apart_from: gift.apart_from + ids })
}

fn Shift.honor(edit self, entry: Entry) -> Gift? {
  last = entry.gift?.last else @model.today
  day = if @dice.below(4) == 0 { last + @dice.below(2) } else { @some_day() }
  is_host = @dice.below(2) == 0
  is_valid = entry.gift is some(gift)
    and gift.honored is none
    and gift.day <= day <= min(last, @model.today)
    and not (is_host and @model.is_lapsed(gift))
    and @model.holders_of(entry).is_empty()
  client = if is_host { @house.hugo } else { @house.mateo }
  expect is_accepted(() => client.send(@house.honoring(entry.id, on(day)))) == is_valid
  if not is_valid { return entry.gift }
  entry.gift.map(gift => Gift { ..gift, honored: day, is_honored_by_host: is_host })
}

fn Shift.correct_day(edit self, entry: Entry) -> Gift? {
  (first, last) = (entry.gift?.day else @model.today, entry.gift?.last else @model.today)
  day = [first - 1, first, last, last + 1, @some_day(), @some_day()][@dice.below(6)]
  is_host = @dice.below(2) == 0
  (name, client) = if is_host { ("Hugo", @house.hugo) } else { ("Mora", @house.mora) }
  correcting = @house.correcting_day(entry.id, on(day))
  (some(gift), some(was)) = (entry.gift, entry.gift?.honored) else {
    expect not is_accepted(() => client.send(correcting))
    return entry.gift
  }

  if is_host and not gift.is_honored_by_host {
    expect client.send(correcting) fails e and e.kind is :forbidden
    return gift
  }

  is_valid = first <= day <= min(last, @model.today)
  expect is_accepted(() => client.send(correcting)) == is_valid
  if not is_valid or day == was { return gift }
  Gift { ..gift, honored: day, corrections: gift.corrections + [(Text(name), on(was), on(day))] }
}

fn Shift.take_back(self, entry: Entry) -> Gift? {
  is_valid = entry.gift is some(gift) and gift.honored is none
  expect is_accepted(() => @house.take_back(entry.id)) == is_valid
  if is_valid { none } else { entry.gift }
}

fn Shift.renew(self, entry: Entry) -> Gift? {
  is_renewed = is_accepted(() => @house.mateo.send(@house.renewing(entry.id)))
  gift = entry.gift else {
    expect not is_renewed
    return none
  }

  (offer, month) = (@model.menu[gift.gesture], Int(on(@model.today).month))
  others = @model.promised_in(month) - if gift.month == month { gift.cost } else { 0 }
  expect is_renewed
    == (@model.is_lapsed(gift)
      and offer.is_offered
      and others + offer.cost <= @model.budgets[month])
  if not is_renewed { return gift }
  last = @model.today + @model.lifetime
  Gift { ..gift, cost: offer.cost, month, day: @model.today, last, reminding: none }
}

// One of two managers takes the reminder, tries to end it, or does both.
fn Shift.remind(edit self, entry: Entry) -> Gift? {
  (who, steps, ending) = (@dice.below(2), @dice.below(3), @dice.below(3))
  manager = if who == 0 { @house.mora } else { @house.mateo }
  var gift = copy try entry.gift
  is_listed = @model.is_to_remind(entry)
  if steps != 0 {
    expect is_accepted(() => manager.send(@house.taking_reminder(manager, entry.id))) == is_listed
    if is_listed { gift.reminding = who }
  }

  if steps == 1 { return gift }
  last = gift.last else @model.today + @model.lifetime
  call = if ending == 2 {
    Server.reminders.reach(entry.id, Seen.of(on(last)))
  } else {
    Server.reminders.put_back(entry.id, ending == 1)
  }

  is_valid = is_listed and gift.reminding == who
  expect is_accepted(() => manager.send(call)) == is_valid
  if not is_valid { return gift }
  match ending {
    0 => Gift { ..gift, reminding: none }
    1 => Gift { ..gift, reminding: none, unanswered_on: @model.today }
    else => Gift { ..gift, reminding: none, reached_for: gift.last, last }
  }
}

fn Shift.change_terms(edit self) {
  @model.lifetime = [21, 21, 22, 35][@dice.below(4)]
  @house.set_lifetime(Lifetime(@model.lifetime))
  (at, cost, is_offered) =
    (@dice.below(@model.menu.size), Pesos(10_000 * @dice.below(8)), @dice.below(5) > 0)
  @house.change_gesture(@model.menu[at].name, cost, is_offered: is_offered)
  @model.menu[at] = Offer { ..@model.menu[at], cost, is_offered }
}

fn Shift.visit(edit self, entry: Entry) {
  (day, bill) = (@some_day(), Pesos(@dice.below(100_000)))
  is_valid = day <= @model.today
    and @model.entries.any(it => it.guest == entry.guest and it.day < day)
    and not @model.had_gift(entry.guest, day)
    and not @model.guests[entry.guest].bills.has(day)
  expect is_accepted(() => @house.visit(entry.id, on(day), bill: bill)) == is_valid
  if is_valid { @model.guests[entry.guest].bills[day] = bill }
}

// No later month has had a budget set, so this one carries on to them all.
fn Shift.set_budget(edit self) {
  (month, amount) = (Int(on(@model.today).month), Pesos(100_000 * @dice.below(8)))
  is_valid = amount >= @model.promised_in(month)
  expect is_accepted(() => @house.set_budget(amount)) == is_valid
  if is_valid { @model.budgets[month..].fill(amount) }
}

// One of the latest six.
fn Shift.some_entry(edit self) -> Int {
  @model.entries.size - 1 - @dice.below(min(6, @model.entries.size))
}

// One with an unhonored promise, however old, if there is any.
fn Shift.some_open_entry(edit self, must_be_due: Bool) -> Int {
  var open = List<Int>()
  for at, entry in @model.entries {
    if must_be_due and not @model.is_to_remind(entry) { continue }
    if entry.gift is some(gift) and gift.honored is none { open.push(at) }
  }

  if open.is_empty() { @some_entry() } else { open[@dice.below(open.size)] }
}

// Usually one whose gesture has been honored, however long ago.
fn Shift.some_honored_entry(edit self) -> Int {
  var honored: List<Int> = [@some_entry()]
  for at, entry in @model.entries {
    if entry.gift?.honored is not none { honored.push(at) }
  }

  honored[@dice.below(honored.size)]
}

fn Shift.step(edit self) {
  @model.turn += 1
  roll = @dice.below(50)
  at = match roll {
    33..=44 => @some_open_entry(roll >= 39)
    45..=49 => @some_honored_entry()
    else => @some_entry()
  }

  entry = copy @model.entries[at]
  match roll {
    0..=4 => @record()
    5..=6 => @correct_guest(entry)
    7..=11 => @model.entries[at].gift = @promise(entry)
    12..=15 | 33 => @model.entries[at].gift = @honor(entry)
    16 => @model.entries[at].gift = @take_back(entry)
    17..=20 => @visit(entry)
    21 => @set_budget()
    22..=23 => @model.entries[at] = @correct(entry)
    24..=27 => @model.entries[at] = @close_or_reopen(entry)
    28 => @model.entries[at].gift = @free(entry)
    29 => @change_terms()
    34..=36 => @model.entries[at].gift = @renew(entry)
    37..=44 => @model.entries[at].gift = @remind(entry)
    45..=49 => @model.entries[at].gift = @correct_day(entry)
    else => {
      @model.today = min(@model.today + [1, 1, 6, 7, 14, 21][@dice.below(6)], 300)
      @house.skip_to(on(@model.today))
      @compare_follow_ups()
      @compare_desk()
    }
  }
}

fn Shift.compare_follow_ups(self) {
  model = @model
  due = model.entries.filter(entry => model.is_to_remind(entry))
  in_order = due.sorted_by(it => (it.gift?.last else 9_999, it.gift?.turn else 0))
  expect @house.to_remind() == in_order.map(it => copy it.id)

  unhonored = model.entries.filter_map(it => it.gift).filter(gift => gift.honored is none)
  owed = unhonored.filter(gift => not model.is_lapsed(gift))
  expect @house.owed() == (owed.size, owed.sum(gift => gift.cost))
  expect @house.all_time().lapsed == unhonored.size - owed.size

  waiting = @house.mora.send(Server.calling.queue()).count(it => it.summary.stage is :to_call)
  held = model.entries.count(entry => not model.holders_of(entry).is_empty())
  expect @house.calls_count() == waiting + held + due.count(it => it.gift?.reminding is none)
}

fn Shift.corrections_of(self, id: Str) -> List<(Text, Date, Date)> {
  @house.hugo.send(Server.evenings.one(id)).history.filter_map(line => {
    :day_corrected(was, now) = line.event else return none
    (copy line.by, was, now)
  })
}

fn Shift.compare_desk(self) {
  for name, ways in names { @compare_search(ways.1, guest => guest.names.last() == name) }
  for number, ways in numbers {
    @compare_search(ways.1, guest => guest.numbers.last() == number)
  }
}

// Whoever comes to the door is shown their own entries, or their party's in place of a closed one.
fn Shift.compare_search(self, search: Str, is_found: fn(Guest) -> Bool) {
  model = @model
  found = model.entries.filter(it => is_found(model.guests[it.guest]))
  shown = model.entries.filter(entry => found.any(it => (it.party_of else it.id) == entry.id))
  at_desk = @house.hugo.send(Server.desk.look_up(search))
  for at, shelf in [at_desk.promised, at_desk.lapsed, at_desk.honored, at_desk.others] {
    entries = shown.filter(it => model.shelf_of(it) == at).sorted_by(it => it.day).reversed()
    newest = entries[..min(12, entries.size)]
    expect shelf.total == entries.size
    expect shelf.newest.map(it => copy it.id) == newest.map(it => copy it.id)
    if at > 0 { continue }
    expect at_desk.held
      == newest.filter(it => not model.holders_of(it).is_empty()).map(it => copy it.id)
  }
}

// The desk's shelves are counted from the top.
fn Model.shelf_of(self, entry: Entry) -> Int {
  gift = entry.gift else return 3
  if gift.honored is none {
    return if @is_lapsed(gift) { 1 } else { 0 }
  }

  if @won_back_on(entry) is none { 2 } else { 3 }
}

fn Shift.compare(self) {
  @compare_follow_ups()
  @compare_desk()
  model = @model
  for entry in model.entries {
    shown = @house.summary(entry.id).gesture
    expect (shown is none) == (entry.gift is none)
    expect shown?.last_day == entry.gift?.last.map(day => on(day))
    expect shown?.honored_on == entry.gift?.honored.map(day => on(day))
    expect shown?.won_back_on == model.won_back_on(entry).map(day => on(day))
    expect @corrections_of(entry.id) == (entry.gift?.corrections else [])
    expect @house.similar_to(entry.id) == model.similar_to(entry).map(it => copy it.id)
  }

  held = model.entries.filter(entry => not model.holders_of(entry).is_empty())
  expect @house.mora.send(Server.calling.held()).map(it => copy it.id) == held.map(it => copy it.id)
  for month in 2..=12 { expect @house.promised_in(month) == model.promised_in(month) }

  var billed = 0
  for guest, row in model.guests {
    for day, bill in row.bills {
      if model.entries.any(it => it.guest == guest and model.wins(it, day)) { billed += bill }
    }
  }

  won = model.entries.filter(entry => model.won_back_on(entry) is not none)
  report = @house.owner.send(Server.results.report(:ever))
  expect (report.total.evenings, report.total.won_back)
    == (model.entries.count(it => it.counts()), won.size)
  expect report.guests_won_back == Set.of(won.map(entry => entry.guest)).size
  expect report.takings.billed == billed
}

test "the server agrees with a plain model of the book" (seed: u32) with scenarios {
  set_time_limit(5m)
  play_with_undated_promise((house, id) => {
    var shift = Shift { house, model: Model.upgraded(id), dice: random.new(seed) }
    for _ in 0..2 {
      for _ in 0..161 { shift.step() }
      kill()
      start([])
      shift.compare()
    }
  })
}
