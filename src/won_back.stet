// What "won back" means, in terms of the saved rows alone. Only claims use this, so that it shares
// no mistake with the code that gathers a guest's days.
import time { Date }
import ./state { State }

pub spec fn had_gesture_on(db: State, guest_id: Str, day: Date) -> Bool {
  any id: Text {
    db.evenings.row(id)?.guest_id == guest_id and db.promises.row(id)?.honored?.day == day
  }
}

// Whether this guest paid in full on `day`, after the gesture for this evening of theirs.
pub spec fn by_visit(db: State, evening_id: Str, guest_id: Str, day: Date) -> Bool {
  db.evenings.row(evening_id)?.guest_id == guest_id
    and db.promises.row(evening_id)?.honored is some(honor)
    and day > honor.day
    and db.visits.row((guest_id, day)) is not none
    and not had_gesture_on(db, guest_id, day)
}

pub spec fn after(db: State, evening_id: Str) -> Bool {
  db.evenings.row(evening_id) is some(evening)
    and any day: Date { by_visit(db, evening_id, evening.guest_id, day) }
}
