// The visits at which a guest paid in full, which are what wins them back.
import calls { Seen }
import time { Date }
import server/backend { Tx, User }
import ../share/calendar { day_text }
import ../share/money { Pesos }
import ./access
import ./account { name_of }
import ./days
import ./rows { Visit }
import ./state { State }
import ./summaries
import ./won_back

pub data PaidVisit { guest_id: Text, day: Date, bill: Pesos? }

pub data ListedVisit { visit: PaidVisit, recorded_by: Text, had_gesture: Bool, may_remove: Bool }

// The newest come first.
pub fn list(db: State, user: User, guest_id: Str) -> List<ListedVisit> {
  gesture_days = summaries.returns_of(db, guest_id).gesture_days
  db.visits.all().under(guest_id).reversed().to_list().map((((_, day), visit)) => ListedVisit {
    visit: PaidVisit { guest_id, day, bill: visit.bill },
    recorded_by: name_of(db, visit.recorded.by),
    had_gesture: gesture_days.has(day),
    may_remove: access.may_amend(user.id, user.role, visit.recorded),
  })
}

spec fn had_evening_before(db: State, guest_id: Str, day: Date) -> Bool {
  db.guests.row(guest_id) is not none and any id: Text {
    db.evenings.row(id) is some(evening)
      and evening.guest_id == guest_id
      and evening.complaint.day < day
  }
}

export mutation record(
  user: User,
  edit db: State,
  edit tx: Tx,
  guest_id: Text,
  day: Date,
  bill: Pesos?,
) {
  claim succeeds
    == (day <= calendar.day_of(old tx.now)
      and had_evening_before(old db, guest_id, day)
      and not won_back.had_gesture_on(old db, guest_id, day)
      and (old db).visits.row((guest_id, day)) is none)
  claim if succeeds {
    db.visits.row((guest_id, day)) is some(saved) and saved.bill == bill
  }

  days.check_has_come(day, tx.now)
  if not access.evenings_of(db, user, guest_id).any(((_, evening)) => evening.complaint.day < day) {
    fail calls.invalid("A return visit has to be later than the bad evening.", field: "day")
  }

  if summaries.returns_of(db, guest_id).gesture_days.has(day) {
    fail calls.invalid(
      "They had a gesture on {day_text(day)}, so that visit wasn't at full price.",
      field: "day",
    )
  }

  if db.visits.get((guest_id, day)) is some(earlier) {
    fail calls.invalid(
      "{name_of(db, earlier.recorded.by)} has already recorded their visit of {day_text(day)}."
    )
  }

  db.visits.insert((guest_id, day), Visit { bill, recorded: state.stamp(tx) })
}

export mutation remove(edit db: State, edit tx: Tx, seen: Seen<PaidVisit>) {
  key = (seen.value.guest_id, seen.value.day)
  visit = db.visits.get(key) else return
  access.permit_amending(tx, visit.recorded)
  seen.check_unchanged(PaidVisit { ..seen.value, bill: visit.bill })
  db.visits.remove(key)
}
