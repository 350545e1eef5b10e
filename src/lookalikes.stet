// Finding the entries that may be one bad evening, recorded twice. The book itself refuses the same
// guest on the same date, so these are the ways in which a second entry can still get in.
import calls
import time { Date, days_between }
import ./account { name_of }
import ./names { words_of }
import ./numbers
import ./parties
import ./rows { Evening, Guest, Seating }
import ./similarity { are_similar }
import ./state { State }
import ./summaries { Summary }

pub type Likeness =
  | same_table
  | same_name
  | same_week
  | same_number
  | before_correction
  | same_party
  | named_the_same
  | through_party

pub data Lookalike { summary: Summary, likeness: Likeness }

// A guest who rings on Monday about Saturday is easily recorded under the wrong date.
const days_apart = 6

// What a manager is shown, and so can confirm, is just what the rule on promises asks about.
pub fn find(db: State, id: Str, today: Date) -> List<Lookalike> {
  claim every other_id: Text {
    (any found in result { found.summary.id == other_id })
      == (other_id != id and are_similar(db, id, other_id))
  }

  found =
    candidates(db, id).filter(other_id => other_id != id and compare(db, id, other_id) is not none)
  found.map(other_id => Lookalike {
    summary: summaries.of(db, other_id, today),
    likeness: compare(db, id, other_id) else panic("it was just found similar"),
  })
}

// Returns the ids that are worth comparing with this one, so that nothing has to read the whole
// book.
pub fn candidates(db: State, id: Str) -> List<Text> {
  claim every other_id: Text {
    if are_similar(db, id, other_id) { result.has(other_id) }
  }

  found = parties.members(db, id).flat_map(member => neighbors(db, member))
  prove every member: Text {
    every other_id: Text {
      if similarity.stands_for(db, id, member) and similarity.are_alike(db, member, other_id) {
        found.has(other_id)
      }
    }
  }

  without_repeats(found + named_by(db, found))
}

fn named_by(db: State, ids: [Text]) -> List<Text> {
  claim every id in ids {
    if db.evenings.row(id)?.same_party_as() is some(named_id) { result.has(named_id) }
  }

  ids.filter_map(id => db.evenings.get(id)?.same_party_as())
}

fn neighbors(db: State, id: Str) -> List<Text> {
  claim every other_id: Text {
    if similarity.are_alike(db, id, other_id) { result.has(other_id) }
  }

  evening = db.evenings.get(id) else return []
  nearby(db, evening) + evening.named + parties.ever_closed_into(db, id) + party_mates(db, evening)
}

// Returns the ids of the entries that have named one that this has named.
fn party_mates(db: State, evening: Evening) -> List<Text> {
  claim every id: Text {
    every named_id in evening.named {
      if db.evenings.row(id) is some(other) and other.named.has(named_id) { result.has(id) }
    }
  }

  evening.named.flat_map(named_id => parties.ever_closed_into(db, named_id))
}

// Returns the ids of the evenings that have been less than a week from this one, by any dates.
pub fn nearby(db: State, evening: Evening) -> List<Text> {
  claim every id: Text {
    every ours: Seating {
      every day: Date {
        if evening.has_had(ours)
            and was_dated(db, id, day)
            and -7 < days_between(ours.day, day) < 7 {
          result.has(id)
        }
      }
    }
  }

  days = without_repeats(evening.seatings().flat_map(it => days_around(it.day)))
  prove every ours: Seating {
    every day: Date {
      if evening.has_had(ours) and -7 < days_between(ours.day, day) < 7 { days.has(day) }
    }
  }

  without_repeats(ever_dated(db, days))
}

fn ever_dated(db: State, days: [Date]) -> List<Text> {
  claim every id: Text {
    every day in days {
      if was_dated(db, id, day) { result.has(id) }
    }
  }

  var ids = List<Text>()
  for done, day in days {
    invariant every id: Text {
      every i in 0..done {
        if was_dated(db, id, days[i]) { ids.has(id) }
      }
    }

    ids += db.evenings.all_with_key(it => it.any_day, day).keys()
  }

  ids
}

spec fn was_dated(db: State, id: Str, day: Date) -> Bool {
  db.evenings.row(id) is some(evening)
    and any seating: Seating { evening.has_had(seating) and seating.day == day }
}

fn without_repeats<T: Key + Copy>(items: [T]) -> List<T> {
  claim every item: T { result.has(item) == items.has(item) }

  Set.of(items).into_list()
}

fn days_around(day: Date) -> List<Date> {
  claim every other: Date { result.has(other) == (-7 < days_between(day, other) < 7) }

  var days = List<Date>()
  for gap in -days_apart..=days_apart {
    invariant every other: Date { days.has(other) == (-7 < days_between(day, other) < gap) }

    days.push(day.plus_days(gap) else continue)
  }

  days
}

fn are_within_a_week(ours: [Seating], theirs: [Seating]) -> Bool {
  ours.any(one => theirs.any(other => days_between(one.day, other.day).abs() <= days_apart))
}

pub fn compare(db: State, id: Str, other_id: Str) -> Likeness? {
  claim (result is not none) == are_similar(db, id, other_id)

  if compare_entries(db, id, other_id) is some(likeness) { return likeness }
  (ours, theirs) = (parties.members(db, id), parties.members(db, other_id))
  is_linked = ours.any(one => theirs.any(other => {
    (one != id or other != other_id) and compare_entries(db, one, other) is not none
  }))

  if is_linked { :through_party } else { none }
}

// This goes by every date and table that the entries have had, and every name and number that their
// guests have had, or else a correction would hide one from the other.
fn compare_entries(db: State, id: Str, other_id: Str) -> Likeness? {
  claim (result is not none) == similarity.are_alike(db, id, other_id)

  (one, other) = (try db.evenings.get(id), try db.evenings.get(other_id))
  if one.named.has(other_id) or other.named.has(id) { return :same_party }
  if one.named.any(named_id => other.named.has(named_id)) { return :named_the_same }
  as_written = compare_at(db, one.guest_id, [one.seating()], other.guest_id, [other.seating()])
  is_corrected = not one.former_seatings.is_empty() or not other.former_seatings.is_empty()
  if as_written is not none or not is_corrected { return as_written }
  ever = compare_at(db, one.guest_id, one.seatings(), other.guest_id, other.seatings())
  if ever is none { none } else { :before_correction }
}

fn compare_at(
  db: State,
  guest_id: Str,
  ours: [Seating],
  other_id: Str,
  theirs: [Seating],
) -> Likeness? {
  claim (result is not none) == any one in ours {
    any other in theirs { similarity.match_at(db, guest_id, one, other_id, other) }
  }

  if not are_within_a_week(ours, theirs) { return none }
  if guest_id == other_id { return :same_week }
  if db.contacts.get(guest_id) is some(our_numbers)
      and db.contacts.get(other_id) is some(their_numbers)
      and numbers.overlap(our_numbers, their_numbers) {
    return :same_number
  }

  if ours.any(one => one.table_number is not none and theirs.has(one)) { return :same_table }
  if not ours.any(one => theirs.any(other => one.day == other.day)) { return none }
  (guest, other_guest) = (try db.guests.get(guest_id), try db.guests.get(other_id))
  if names_overlap(guest, other_guest) { :same_name } else { none }
}

fn names_overlap(ours: Guest, theirs: Guest) -> Bool {
  claim result == similarity.are_namesakes(ours, theirs)

  has_had(theirs, ours.name) or ours.former_names.any(name => has_had(theirs, name))
}

fn has_had(guest: Guest, name: Str) -> Bool {
  words = words_of(name)
  words_of(guest.name) == words or guest.former_names.any(it => words_of(it) == words)
}

spec fn needs_confirming(db: State, id: Str, other_id: Str) -> Bool {
  other_id != id and db.promises.row(other_id) is not none and are_similar(db, id, other_id)
}

pub spec fn are_confirmed(db: State, id: Str, confirmed: [Text]) -> Bool {
  every other_id: Text {
    if needs_confirming(db, id, other_id) { confirmed.has(other_id) }
  }
}

// `confirmed` has the ids of the entries that the manager says were another occasion. This returns
// those of them that needed it.
pub fn set_apart(db: State, id: Str, confirmed: [Text]) -> List<Text> {
  claim succeeds == are_confirmed(db, id, confirmed)
  claim if succeeds {
    every other_id: Text { result.has(other_id) == needs_confirming(db, id, other_id) }
  }

  needed = candidates(db, id).filter(other_id => {
    other_id != id and db.promises.has(other_id) and compare(db, id, other_id) is not none
  })

  if needed.first_where(other_id => not confirmed.has(other_id)) is some(other_id) {
    fail calls.invalid(
      "{warning(db, other_id)} Confirm that it isn't, or close this one as the same party."
    )
  }

  needed
}

pub fn warning(db: State, id: Str) -> Text {
  (some(evening), some(promise)) = (db.evenings.get(id), db.promises.get(id))
    else panic("only an evening that has a gesture needs confirming")
  (manager, guest) = (name_of(db, promise.made.by), summaries.guest_name(db, evening.guest_id).name)
  "This may be the evening for which {manager} promised {guest} “{promise.name}”."
}
