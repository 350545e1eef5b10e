// Entries that a manager has closed as the same party as another. The entry that they name can't be
// closed in that way too, so there's never a chain to follow.
import calls
import ./days
import ./rows { Evening }
import ./similarity
import ./state { State }
import ./summaries

// Returns the ids of the entries that are closed as the same party as this one.
pub fn closed_into(db: State, id: Str) -> List<Text> {
  claim every other_id: Text {
    result.has(other_id) == (db.evenings.row(other_id)?.same_party_as() == id)
  }

  ever_closed_into(db, id).filter(other_id => db.evenings.get(other_id)?.same_party_as() == id)
}

// This also has those that have been reopened since.
pub fn ever_closed_into(db: State, id: Str) -> List<Text> {
  claim every other_id: Text {
    result.has(other_id) == (db.evenings.row(other_id) is some(other) and other.named.has(id))
  }

  db.evenings.all_with_key(it => it.named, id).keys()
}

// The entry itself, and those that it stands for.
pub fn members(db: State, id: Str) -> List<Text> {
  claim every other_id: Text {
    result.has(other_id) == similarity.stands_for(db, id, other_id)
  }

  closed_into(db, id) + [Text(id)]
}

// Says why the first entry can't be closed as the same party as the other, or none if it can.
pub fn objection(id: Str, evening: Evening, other_id: Str, other: Evening) -> Text? {
  if other_id == id { return "An entry can't be the same party as itself." }
  if not days.are_within_a_week(evening.complaint.day, other.complaint.day) {
    return "That entry is a week or more from this one."
  }

  if other.call is :closed(closing) and not closing.was_real {
    return "That entry has been closed: {closing.label}."
  }

  none
}

// The whole party would leave the results with this entry.
pub fn check_is_not_named(db: State, id: Str) {
  claim succeeds == every other_id: Text { db.evenings.row(other_id)?.same_party_as() != id }

  others = closed_into(db, id)
  other = db.evenings.get(others.first() else return) else panic("it was just found")
  guest = summaries.guest_name(db, other.guest_id).name
  fail calls.invalid(
    "{guest}'s entry is closed as the same party as this one, so this one has to stay in the results. Choose another reason, or reopen that entry first."
  )
}
