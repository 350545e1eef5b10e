// Renewing a lapsed promise. It's the same row, so whatever goes by who made it, or when, stays.
import calls { Seen }
import time { Date, days_between }
import server/backend { Tx }
import ../share/calendar
import ../share/money { Pesos, pesos }
import ./access
import ./budget
import ./holds
import ./last_days
import ./roles { Role }
import ./rows { Promise }
import ./state { State }
import ./summaries { Summary }

// What a manager is shown before renewing. `cost` is none if the gesture has been retired.
pub data Renewal { summary: Summary, cost: Pesos?, last_day: Date }

// Returns none unless this person could renew the evening's promise.
pub fn offer(db: State, rank: Int, id: Str, today: Date) -> Renewal? {
  claim (result is not none)
    == (rank >= Role.manager.rank() and summaries.has_lapsed(db, id, today))

  if not access.may(rank, :call_guests) { return none }
  promise = try db.promises.get(id)
  if not promise.is_lapsed(today) { return none }
  gesture = db.gestures.get(promise.gesture_id) else panic("a gesture stays on the menu")
  Renewal {
    summary: summaries.of(db, id, today),
    cost: if gesture.is_offered { gesture.cost } else { none },
    last_day: last_days.from_today(db, today),
  }
}

// Whether the promise can be renewed on just these terms. If its old cost is this month's too, that
// comes back first.
spec fn can_renew(db: State, shown: Renewal, now: Moment) -> Bool {
  (today, month) = (calendar.day_of(now), calendar.month_of(now))
  promise = db.promises.row(shown.summary.id) else return false
  gesture = db.gestures.row(promise.gesture_id) else return false
  returned = if promise.month == month { promise.cost } else { 0 }
  summaries.has_lapsed(db, shown.summary.id, today)
    and summaries.is_current(db, shown.summary, today)
    and gesture.is_offered
    and shown.cost == gesture.cost
    and days_between(today, shown.last_day) == db.lifetime
    and db.month(month).promised - returned + gesture.cost <= db.month(month).budget
}

export mutation renew(edit db: State, edit tx: Tx, seen: Seen<Renewal>) {
  claim succeeds
    == (old tx.role >= Role.manager.rank() and can_renew(old db, seen.value, old tx.now))
  claim if succeeds {
    db.promises.row(seen.value.summary.id) is some(saved)
      and saved.cost == seen.value.cost
      and saved.last_day == seen.value.last_day
  }

  claim if succeeds {
    db.promises.differs_only_at(old db.promises, seen.value.summary.id)
  }

  claim if succeeds {
    every one: Text {
      every other: Text {
        holds.is_held_by(db, one, other) == holds.is_held_by(old db, one, other)
      }
    }
  }

  access.permit(tx.role, :call_guests)
  id = seen.value.summary.id
  current = offer(db, tx.role, id, calendar.day_of(tx.now))
    else fail calls.invalid("Only a lapsed promise can be renewed, and this one isn't lapsed now.")
  promise = db.promises.get(id) else panic("only a promise lapses")
  cost = current.cost else fail calls.invalid("“{promise.name}” is no longer offered.")
  seen.check_unchanged(
    current,
    "This has changed. It's now “{promise.name}” at {pesos(cost)}, until {calendar.day_text(current.last_day)}.",
  )

  month = calendar.month_of(tx.now)
  budget.charge(edit db, tx.role, month, cost, replacing: promise)
  db.promises.put(id, Promise {
    ..promise,
    cost,
    month,
    last_day: current.last_day,
    renewed: state.stamp(tx),
    reminder: :waiting,
  })

  db.log(edit tx, id, :renewed(current.last_day))
}
