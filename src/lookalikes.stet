// Finding the entries that may be one bad evening, recorded twice. The book itself refuses the same
// guest on the same date, so these are the ways in which a second entry can still get in.
import calls
import time { Date, days_between }
import ./account { name_of }
import ./names { words_of }
import ./numbers
import ./rows { Evening, Guest, Seating }
import ./rules
import ./state { State }
import ./summaries { Summary, summary }

pub type Likeness = same_table | same_name | same_week | same_number | before_correction

pub data Lookalike { summary: Summary, likeness: Likeness }

// A guest who rings on Monday about Saturday is easily recorded under the wrong date.
const days_apart = 6

// What a manager is shown, and so can confirm, is just what the rule on promises asks about.
pub fn find(db: State, id: Str, evening: Evening) -> List<Lookalike> {
  proved require db.evenings.row(id) == evening
  claim every other_id: Text {
    (any found in result { found.summary.id == other_id })
      == (other_id != id and rules.are_similar(db, id, other_id))
  }

  nearby(db, evening).filter_map(other_id => {
    if other_id == id { return none }
    other = try db.evenings.get(other_id)
    likeness = try compare(db, evening, other)
    Lookalike { summary: summary(db, other_id, other), likeness }
  })
}

// Returns the ids of the evenings that have been less than a week from this one, by any dates.
pub fn nearby(db: State, evening: Evening) -> List<Text> {
  claim every id: Text {
    if db.evenings.row(id) is some(other)
        and are_within_a_week(evening.seatings(), other.seatings()) {
      result.has(id)
    }
  }

  days = Set.of(evening.seatings().flat_map(it => days_around(it.day))).keys()
  Set.of(days.flat_map(day => db.evenings.all_with_key(it => it.any_day, day).keys())).keys()
}

fn days_around(day: Date) -> List<Date> {
  claim every other: Date { result.has(other) == (-7 < days_between(day, other) < 7) }

  var days = List<Date>()
  for gap in -days_apart..=days_apart {
    invariant every other: Date { days.has(other) == (-7 < days_between(day, other) < gap) }

    days.push(day.plus_days(gap) else continue)
  }

  days
}

fn are_within_a_week(ours: [Seating], theirs: [Seating]) -> Bool {
  ours.any(one => theirs.any(other => days_between(one.day, other.day).abs() <= days_apart))
}

// This goes by every date and table that the entries have had, and every name and number that their
// guests have had, or else a correction would hide one from the other.
fn compare(db: State, evening: Evening, other: Evening) -> Likeness? {
  (guest_id, other_id) = (evening.guest_id, other.guest_id)
  as_written = compare_at(db, guest_id, [evening.seating()], other_id, [other.seating()])
  is_corrected = not evening.former_seatings.is_empty() or not other.former_seatings.is_empty()
  if as_written is not none or not is_corrected { return as_written }
  compare_at(db, guest_id, evening.seatings(), other_id, other.seatings())
    .map(_ => Likeness.before_correction)
}

fn compare_at(
  db: State,
  guest_id: Str,
  ours: [Seating],
  other_id: Str,
  theirs: [Seating],
) -> Likeness? {
  if not are_within_a_week(ours, theirs) { return none }
  if guest_id == other_id { return :same_week }
  if db.contacts.get(guest_id) is some(our_numbers)
      and db.contacts.get(other_id) is some(their_numbers)
      and numbers.overlap(our_numbers, their_numbers) {
    return :same_number
  }

  if ours.any(one => one.table_number is not none and theirs.has(one)) { return :same_table }
  if not ours.any(one => theirs.any(other => one.day == other.day)) { return none }
  (guest, other_guest) = (try db.guests.get(guest_id), try db.guests.get(other_id))
  if names_overlap(guest, other_guest) { :same_name } else { none }
}

// The rule on similar evenings calls this too, so it has a claim of its own.
pub fn names_overlap(ours: Guest, theirs: Guest) -> Bool {
  claim result == any one in [ours.name] + ours.former_names {
    any other in [theirs.name] + theirs.former_names { words_of(one) == words_of(other) }
  }

  has_had(theirs, ours.name) or ours.former_names.any(name => has_had(theirs, name))
}

fn has_had(guest: Guest, name: Str) -> Bool {
  words = words_of(name)
  words_of(guest.name) == words or guest.former_names.any(it => words_of(it) == words)
}

spec fn needs_confirming(db: State, id: Str, other_id: Str) -> Bool {
  other_id != id and db.promises.row(other_id) is not none and rules.are_similar(db, id, other_id)
}

pub spec fn are_confirmed(db: State, id: Str, confirmed: [Text]) -> Bool {
  every other_id: Text {
    if needs_confirming(db, id, other_id) { confirmed.has(other_id) }
  }
}

// `confirmed` has the ids of the entries that the manager says were another occasion. This returns
// those of them that needed it.
pub fn set_apart(db: State, id: Str, evening: Evening, confirmed: [Text]) -> List<Text> {
  proved require db.evenings.row(id) == evening
  claim succeeds == are_confirmed(db, id, confirmed)
  claim if succeeds {
    every other_id: Text { result.has(other_id) == needs_confirming(db, id, other_id) }
  }

  needed = nearby(db, evening).filter(other_id => {
    other = db.evenings.get(other_id) else return false
    other_id != id and db.promises.has(other_id) and compare(db, evening, other) is not none
  })

  if needed.first_where(other_id => not confirmed.has(other_id)) is some(other_id) {
    fail calls.invalid(warning(db, other_id))
  }

  needed
}

fn warning(db: State, id: Str) -> Text {
  (some(evening), some(promise)) = (db.evenings.get(id), db.promises.get(id))
    else panic("only an evening that has a gesture needs confirming")
  (manager, guest) = (name_of(db, promise.made.by), summaries.guest_name(db, evening.guest_id).name)
  "This may be the evening for which {manager} promised {guest} “{promise.name}”. Confirm that it isn't, or close this one as the same party."
}
