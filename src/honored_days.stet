// Correcting the day on which a gesture was honored. Which visits count is worked out from that day
// each time, so nothing else has to change with it.
import calls { Seen }
import time { Date }
import server/backend { Tx, User }
import ../share/calendar { day_text }
import ./access
import ./promises
import ./roles { Role }
import ./rows { Honor, Promise }
import ./state { State }

// What the form starts from. The count gives away a day that was corrected and then put back.
pub data HonoredDay { id: Text, day: Date, corrections: Int }

// Returns none unless this person could correct the day of the evening's gesture.
pub fn to_correct(db: State, user: User, id: Str) -> HonoredDay? {
  claim (result is not none) == is_allowed(db, user.id, user.role, id)
  claim if result is some(shown) {
    shown.id == id and shown.day == db.promises.row(id)?.honored?.day
  }

  honor = try db.promises.get(id)?.honored
  if access.may_amend(user.id, user.role, honor.recorded) { as_saved(db, id, honor) } else { none }
}

fn as_saved(db: State, id: Str, honor: Honor) -> HonoredDay {
  lines = db.history.all().under(id).values()
  HonoredDay {
    id,
    day: honor.day,
    corrections: lines.count(it => it.event is :day_corrected(_, _)),
  }
}

spec fn is_allowed(db: State, user_id: Str, rank: Int, id: Str) -> Bool {
  db.promises.row(id)?.honored is some(honor)
    and (honor.recorded.by == user_id or rank >= Role.manager.rank())
}

spec fn is_in_range(promise: Promise, day: Date, now: Moment) -> Bool {
  calendar.day_of(promise.made.at) <= day <= calendar.day_of(now)
    and (if promise.renewed is some(renewal) { calendar.day_of(renewal.at) <= day })
    and (if promise.last_day is some(last) { day <= last })
}

export mutation correct(edit db: State, edit tx: Tx, seen: Seen<HonoredDay>, day: Date) {
  claim succeeds
    == (is_allowed(old db, old tx.user_id, old tx.role, seen.value.id)
      and (old db).promises.row(seen.value.id) is some(was)
      and was.honored is some(first)
      and seen.value == as_saved(old db, seen.value.id, first)
      and (day == first.day or is_in_range(was, day, old tx.now)))
  claim if succeeds {
    (old db).promises.row(seen.value.id)?.honored?.day == seen.value.day
  }

  claim if succeeds { db.promises.row(seen.value.id)?.honored?.day == day }
  claim if succeeds { db.promises.differs_only_at(old db.promises, seen.value.id) }
  claim if day == seen.value.day { identical(db, old db) }

  // No money moves, and no paid visit comes or goes.
  claim identical(db.months, old db.months) and identical(db.visits, old db.visits)

  id = seen.value.id
  (promise, honor) = access.promise_to_correct(db, tx, id)
  seen.check_unchanged(
    as_saved(db, id, honor),
    "The day has been corrected since you opened this, and it's now {day_text(honor.day)}. Cancel, and open it again.",
  )

  if day == honor.day { return }
  promises.check_day(promise, day, tx.now)
  db.promises.put(id, Promise { ..promise, honored: Honor { ..honor, day } })
  db.log(edit tx, id, :day_corrected(honor.day, day))
}
