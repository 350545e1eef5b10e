// How long promises last, and the last day that one is given.
import calls { Edit, Seen }
import time { Date, days_between }
import server/backend { Now, Tx, User }
import ../share/calendar { day_text }
import ../share/lifetimes { Lifetime }
import ./access
import ./state { State }

// `last_day` is the one that a promise would get today.
pub data Setting { lifetime: Lifetime, last_day: Date }

export query setting(user: User, db: State, now: Now) -> Setting {
  access.permit(user.role, :call_guests)
  Setting { lifetime: db.lifetime, last_day: from_today(db, calendar.day_of(now)) }
}

// Promises that were already made keep their last days.
export mutation set(edit db: State, edit tx: Tx, change: Edit<Lifetime>) -> Lifetime {
  claim identical(db.promises, old db.promises)

  access.permit(tx.role, :set_lifetime)
  db.lifetime = change.over(db.lifetime)
  db.lifetime
}

pub fn from_today(db: State, today: Date) -> Date {
  claim days_between(today, result) == db.lifetime

  today.plus_days(db.lifetime) else panic("the calendar runs until the year 9999")
}

// The manager tells the guest the day that they're shown, so no other may be saved.
pub fn check_shown(shown: Seen<Date>, last_day: Date) {
  shown.check_unchanged(
    last_day,
    "The last day would now be {day_text(last_day)}. Tell the guest, and try again.",
  )
}
