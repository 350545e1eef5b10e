// Plays long random shifts on the real server and on a plain model of NOTES.md, which shares no
// code with it. There are few names, numbers and tables, so that entries are often alike.
import calls { CallError, Seen }
import random
import time { Date }
import server/scenarios { kill, start }
import ../share/money { Pesos }
import ../share/phones { Phone }
import ../share/complaints { TableNumber }
import ./house { House, date, open_house }
import ./main { play }
import ./promises
import ./results
import ./rows { Name }

// Each row is one name or number, written in two ways.
const names: List<(Name, Name)> = [
  ("Ana Paz", "paz  ana"), ("José Díaz", "Diaz, Jose"), ("Cora", "CORA"),
  ("Eva Muñoz", "eva munoz"),
]

const numbers: List<(Phone, Phone)> = [
  ("4000-0001", "+54 9 11 4000 0001"),
  ("4000-0002", "15 4000-0002"),
  ("4000-0003", "011 4000 0003"),
  ("5000-0001", "11 5000-0001"),
  ("0351 15 400-0001", "+54 351 400 0001"),
  ("+598 99 123 456", "00598 99123456"),
]

const gestures: List<(Text, Int)> = [("Dessert", 10_000), ("Wine", 30_000), ("Dinner", 70_000)]

// A day is a count from 1 March. A guest's latest name and number come last.
data Guest { names: List<Int>, numbers: List<Int>, bills: Map<Int, Int> = Map() }
data Gift { cost: Int, month: Int, day: Int, honored: Int? = none }
data Entry { id: Text, guest: Int, day: Int, at_table: TableNumber?, gift: Gift? = none }

type Model {
  today: Int = 0,
  guests: List<Guest> = [],
  entries: List<Entry> = [],
  budgets: List<Int> = List.filled(13, 100_000),  // by month
}

fn on(day: Int) -> Date {
  date(3, 1).plus_days(day) else panic("that's in the calendar")
}

fn Model.holder_of(self, number: Int) -> Int? {
  @guests.find_where(guest => guest.numbers.last() == number)
}

fn Model.promised_in(self, month: Int) -> Int {
  @entries
    .filter_map(entry => entry.gift)
    .filter(gift => gift.month == month)
    .sum(gift => gift.cost)
}

fn Model.had_gift(self, guest: Int, day: Int) -> Bool {
  @entries.any(entry => entry.guest == guest and entry.gift?.honored == day)
}

fn Model.wins(self, entry: Entry, day: Int) -> Bool {
  entry.gift?.honored is some(honored) and day > honored and not @had_gift(entry.guest, day)
}

fn Model.won_back_on(self, entry: Entry) -> Int? {
  @guests[entry.guest].bills.keys().filter(day => @wins(entry, day)).min()
}

fn Model.are_alike(self, one: Entry, other: Entry) -> Bool {
  (ours, theirs) = (@guests[one.guest], @guests[other.guest])
  if ours.numbers.any(n => theirs.numbers.has(n)) { return (one.day - other.day).abs() < 7 }
  is_same_table = one.at_table is not none and one.at_table == other.at_table
  one.day == other.day and (is_same_table or ours.names.any(n => theirs.names.has(n)))
}

// ## Steps
// Each expects the server to accept it just when the model does.

type Shift { house: House, model: Model = Model {}, dice: random.Rng }

// A refusal has to be one with a reason, and not a broken rule or a panic.
fn is_accepted(call: fn() fails CallError) -> Bool {
  call() catch error {
    expect error.kind is :invalid
    return false
  }

  true
}

fn Shift.spell<T: Copy>(edit self, ways: (T, T)) -> T {
  if @dice.below(2) == 0 { ways.0 } else { ways.1 }
}

// From eight days ago until tomorrow.
fn Shift.some_day(edit self) -> Int {
  @model.today + [-8, -7, -6, -1, -1, 0, 0, 0, 1][@dice.below(9)]
}

fn Shift.record(edit self) {
  (name, number, day) = (@dice.below(names.size), @dice.below(numbers.size), @some_day())
  at_table = TableNumber.of(@dice.below(3))
  (typed_name, phone) = (@spell(names[name]), @spell(numbers[number]))
  holder = @model.holder_of(number)
  is_valid =
    day <= @model.today and not @model.entries.any(it => it.guest == holder and it.day == day)
  var id = ""
  expect is_accepted(() => {
    id = @house.record(typed_name, phone, day: on(day), at_table: at_table)
  }) == is_valid

  if not is_valid { return }
  if holder is none {
    @model.guests.push(Guest { names: [name], numbers: [number] })
  }

  @model.entries.push(Entry { id, guest: holder else @model.guests.size - 1, day, at_table })
}

fn Shift.correct_guest(edit self, entry: Entry) {
  (name, number) = (@dice.below(names.size), @dice.below(numbers.size))
  (typed_name, phone) = (@spell(names[name]), @spell(numbers[number]))
  is_valid = (@model.holder_of(number) else entry.guest) == entry.guest
  expect is_accepted(() => @house.correct_guest(entry.id, typed_name, phone)) == is_valid
  if not is_valid { return }
  @model.guests[entry.guest].names.push(name)
  @model.guests[entry.guest].numbers.push(number)
}

fn Shift.promise(edit self, entry: Entry) -> Gift? {
  (name, cost) = gestures[@dice.below(gestures.size)]
  expect is_accepted(() => @house.take_call(@house.mora, entry.id)) == (entry.gift is none)
  alike = @model.entries.filter(it => it.gift is not none and @model.are_alike(entry, it))
  ids = alike.map(it => copy it.id)
  for left_out in ids {
    others = ids.filter(id => id != left_out)
    expect not is_accepted(
      () => @house.mora.send(@house.promising(entry.id, name, set_apart: others))
    )
  }

  month: Int = on(@model.today).month
  is_valid = entry.gift is none and @model.promised_in(month) + cost <= @model.budgets[month]
  expect is_accepted(() => @house.mora.send(@house.promising(entry.id, name, set_apart: ids)))
    == is_valid
  if is_valid { Gift { cost, month, day: @model.today } } else { entry.gift }
}

fn Shift.honor(edit self, entry: Entry) -> Gift? {
  day = @some_day()
  is_valid = entry.gift is some(gift) and gift.honored is none and gift.day <= day <= @model.today
  expect is_accepted(() => @house.honor(entry.id, day: on(day))) == is_valid
  if is_valid { entry.gift.map(gift => Gift { ..gift, honored: day }) } else { entry.gift }
}

fn Shift.take_back(self, entry: Entry) -> Gift? {
  is_valid = entry.gift is some(gift) and gift.honored is none
  taking_back = Server.promises.take_back(Seen.of(@house.summary(entry.id)))
  expect is_accepted(() => @house.mora.send(taking_back)) == is_valid
  if is_valid { none } else { entry.gift }
}

fn Shift.visit(edit self, entry: Entry) {
  (day, bill) = (@some_day(), Pesos(@dice.below(100_000)))
  is_valid = day <= @model.today
    and @model.entries.any(it => it.guest == entry.guest and it.day < day)
    and not @model.had_gift(entry.guest, day)
    and not @model.guests[entry.guest].bills.has(day)
  expect is_accepted(() => @house.visit(entry.id, on(day), bill: bill)) == is_valid
  if is_valid { @model.guests[entry.guest].bills[day] = bill }
}

// No later month has had a budget set, so this one carries on to them all.
fn Shift.set_budget(edit self) {
  (month, amount) = (Int(on(@model.today).month), Pesos(100_000 * @dice.below(8)))
  is_valid = amount >= @model.promised_in(month)
  expect is_accepted(() => @house.set_budget(amount)) == is_valid
  if is_valid { @model.budgets[month..].fill(amount) }
}

fn Shift.step(edit self) {
  if @model.entries.is_empty() { return @record() }

  // One of the latest six.
  at = @model.entries.size - 1 - @dice.below(min(6, @model.entries.size))
  entry = copy @model.entries[at]
  match @dice.below(24) {
    0..=4 => @record()
    5..=6 => @correct_guest(entry)
    7..=11 => @model.entries[at].gift = @promise(entry)
    12..=15 => @model.entries[at].gift = @honor(entry)
    16 => @model.entries[at].gift = @take_back(entry)
    17..=20 => @visit(entry)
    21 => @set_budget()
    else => {
      @model.today = min(@model.today + [1, 1, 6, 7][@dice.below(4)], 300)
      @house.skip_to(on(@model.today))
    }
  }
}

fn Shift.compare(self) {
  model = @model
  for entry in model.entries {
    shown = @house.summary(entry.id).gesture
    expect (shown is none) == (entry.gift is none)
    expect shown?.honored_on == entry.gift?.honored.map(day => on(day))
    expect shown?.won_back_on == model.won_back_on(entry).map(day => on(day))
  }

  for month in 2..=12 { expect @house.promised_in(month) == model.promised_in(month) }

  var billed = 0
  for guest, row in model.guests {
    for day, bill in row.bills {
      if model.entries.any(it => it.guest == guest and model.wins(it, day)) { billed += bill }
    }
  }

  won = model.entries.filter(entry => model.won_back_on(entry) is not none)
  report = @house.owner.send(Server.results.report(:ever))
  expect (report.total.evenings, report.total.won_back) == (model.entries.size, won.size)
  expect report.guests_won_back == Set.of(won.map(entry => entry.guest)).size
  expect report.takings.billed == billed
}

test "the server agrees with a plain model of the book" (seed: u32) with scenarios {
  set_time_limit(5m)
  play(() => {
    var shift = Shift { house: open_house(), dice: random.new(seed) }
    for _ in 0..2 {
      for _ in 0..75 { shift.step() }
      kill()
      start([])
      shift.compare()
    }
  })
}
