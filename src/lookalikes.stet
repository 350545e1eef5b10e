// Finding the entries that may be one bad evening, recorded twice. The book itself refuses the same
// guest on the same date, so these are the ways in which a second entry can still get in.
import calls
import text_search
import time
import ./rows { Evening }
import ./state { State }
import ./summaries { Summary, summary }

pub type Likeness = same_table | same_name | same_week

pub data Lookalike { summary: Summary, likeness: Likeness }

// A guest who rings on Monday about Saturday is easily recorded under the wrong date.
const days_apart = 6

pub fn find(db: State, id: Str, evening: Evening) -> List<Lookalike> {
  same_day = db.evenings.all_with_key(it => it.day, evening.complaint.day).to_list()
  same_guest = db.evenings.all_with_key(it => it.guest, evening.guest_id).to_list()
  (same_day + same_guest).filter_map(((other_id, other)) => {
    if other_id == id { return none }
    likeness = try compare(db, evening, other)
    Lookalike { summary: summary(db, other_id, other), likeness }
  })
}

fn compare(db: State, evening: Evening, other: Evening) -> Likeness? {
  (ours, theirs) = (evening.complaint, other.complaint)
  if evening.guest_id == other.guest_id {
    return if time.days_between(ours.day, theirs.day).abs() <= days_apart {
      :same_week
    } else {
      none
    }
  }

  if ours.table_number is not none and ours.table_number == theirs.table_number {
    return :same_table
  }

  if name_words(db, evening) == name_words(db, other) { :same_name } else { none }
}

// One host types "Marta Pérez" and another "perez  marta", so this ignores accents, case and order.
fn name_words(db: State, evening: Evening) -> List<Text> {
  name = text_search.fold(summaries.guest_name(db, evening.guest_id).name)
  name.split(' ').list().filter(word => not word.is_empty()).map(word => Text(word)).sorted()
}

// `set_apart` has the ids of the entries that the manager has confirmed were another occasion.
pub fn check_not_compensated(db: State, id: Str, evening: Evening, set_apart: [Text]) {
  for other in find(db, id, evening) {
    gesture = other.summary.gesture else continue
    if set_apart.has(other.summary.id) { continue }
    fail calls.invalid(
      "This may be the evening for which {gesture.promised_by} promised {other.summary.guest.name} “{gesture.name}”. Confirm that it isn't, or close this one as the same party."
    )
  }
}
