// Correcting the day on which a gesture was honored. Which visits count is worked out from that day
// each time, so nothing else has to change with it.
import calls { Seen }
import time { Date }
import server/backend { Tx, User }
import ../share/calendar { day_text }
import ./access
import ./promises
import ./rows { Honor, Promise }
import ./state { State }

// What the form starts from. The count gives away a day that was corrected and then put back.
pub data HonoredDay { id: Text, day: Date, corrections: Int }

// Returns none unless this person could correct the day of the evening's gesture.
pub fn to_correct(db: State, user: User, id: Str) -> HonoredDay? {
  honor = try db.promises.get(id)?.honored
  if access.may_amend(user.id, user.role, honor.recorded) { as_saved(db, id, honor) } else { none }
}

fn as_saved(db: State, id: Str, honor: Honor) -> HonoredDay {
  lines = db.history.all().under(id).values()
  HonoredDay {
    id,
    day: honor.day,
    corrections: lines.count(it => it.event is :day_corrected(_, _)),
  }
}

export mutation correct(edit db: State, edit tx: Tx, seen: Seen<HonoredDay>, day: Date) {
  id = seen.value.id
  (promise, honor) = access.promise_to_correct(db, tx, id)
  seen.check_unchanged(
    as_saved(db, id, honor),
    "The day has been corrected since you opened this, and it's now {day_text(honor.day)}. Cancel, and open it again.",
  )

  if day == honor.day { return }
  promises.check_day(promise, day, tx.now)
  db.promises.put(id, Promise { ..promise, honored: Honor { ..honor, day } })
  db.log(edit tx, id, :day_corrected(honor.day, day))
}
