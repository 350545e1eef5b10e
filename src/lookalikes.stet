// Finding the entries that may be one bad evening, recorded twice. The book itself refuses the same
// guest on the same date, so these are the ways in which a second entry can still get in.
import calls
import text_search
import time { Date }
import ./numbers
import ./rows { Evening, Guest }
import ./state { State }
import ./summaries { Summary, summary }

pub type Likeness = same_table | same_name | same_week | same_number

pub data Lookalike { summary: Summary, likeness: Likeness }

// A guest who rings on Monday about Saturday is easily recorded under the wrong date.
const week = 7

pub fn find(db: State, id: Str, evening: Evening) -> List<Lookalike> {
  nearby(db, evening.complaint.day).filter_map(((other_id, other)) => {
    if other_id == id { return none }
    likeness = try compare(db, evening, other)
    Lookalike { summary: summary(db, other_id, other), likeness }
  })
}

// The evenings that are less than a week from `day`.
fn nearby(db: State, day: Date) -> List<(Text, Evening)> {
  db.evenings.all_by(it => it.day).after(day.plus_days(-week)).before(day.plus_days(week)).to_list()
}

// This is for two evenings that are less than a week apart. It goes by every name and number that
// their guests have had, or else a correction would hide one from the other.
fn compare(db: State, evening: Evening, other: Evening) -> Likeness? {
  if evening.guest_id == other.guest_id { return :same_week }
  if db.contacts.get(evening.guest_id) is some(our_numbers)
      and db.contacts.get(other.guest_id) is some(their_numbers)
      and numbers.overlap(our_numbers, their_numbers) {
    return :same_number
  }

  (ours, theirs) = (evening.complaint, other.complaint)
  if ours.day != theirs.day { return none }
  if ours.table_number is not none and ours.table_number == theirs.table_number {
    return :same_table
  }

  (guest, other_guest) = (try db.guests.get(evening.guest_id), try db.guests.get(other.guest_id))
  if names_overlap(guest, other_guest) { :same_name } else { none }
}

pub fn names_overlap(ours: Guest, theirs: Guest) -> Bool {
  has_had(theirs, ours.name) or ours.former_names.any(name => has_had(theirs, name))
}

fn has_had(guest: Guest, name: Str) -> Bool {
  words = name_words(name)
  name_words(guest.name) == words or guest.former_names.any(it => name_words(it) == words)
}

// One host types "Marta Pérez" and another "perez  marta", so this ignores accents, case and order.
fn name_words(name: Str) -> List<Text> {
  folded = text_search.fold(name)
  folded.split(' ').list().filter(word => not word.is_empty()).map(word => Text(word)).sorted()
}

// `set_apart` has the ids of the entries that the manager has confirmed were another occasion.
pub fn check_not_compensated(db: State, id: Str, evening: Evening, set_apart: [Text]) {
  for other in find(db, id, evening) {
    gesture = other.summary.gesture else continue
    if set_apart.has(other.summary.id) { continue }
    fail calls.invalid(
      "This may be the evening for which {gesture.promised_by} promised {other.summary.guest.name} “{gesture.name}”. Confirm that it isn't, or close this one as the same party."
    )
  }
}
