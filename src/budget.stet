// Each month's budget, and what has been promised from it.
import calls { Edit }
import fields
import time { Date, YearMonth }
import server/backend { Now, Tx, User }
import ../share/calendar
import ../share/money { Pesos, pesos }
import ../share/stages { Stage }
import ./access
import ./account { name_of }
import ./rows { Month, Promise }
import ./state { State }
import ./summaries

pub data Balance { month: YearMonth, budget: Pesos, promised: Pesos, left: Pesos, may_set: Bool }

// With no month, this gives the current one.
export query balance(user: User, db: State, now: Now, month: YearMonth?) -> Balance {
  shown = month else calendar.month_of(now)
  Month { budget, promised } = access.month(db, user.role, shown)
  may_set = access.may(user.role, :set_budget) and is_open(shown, now)
  Balance { month: shown, budget, promised, left: budget - promised, may_set }
}

pub data Owed { count: Int, cost: Int }

// The promises that a guest could still come in for, whichever month paid for them.
export query owed(user: User, db: State, now: Now) -> Owed {
  spec standing =
    db.promises.entries().filter(((_, promise)) => stands(promise, calendar.day_of(now)))
  claim if succeeds {
    result.count == standing.size and result.cost == standing.sum(((_, promise)) => promise.cost)
  }

  today = calendar.day_of(now)
  open = access.promises(db, user)
    .filter(((_, promise)) => { promise.honored is none and not promise.is_lapsed(today) })

  Owed { count: open.size, cost: open.sum(((_, promise)) => Int(promise.cost)) }
}

spec fn stands(promise: Promise, today: Date) -> Bool {
  promise.honored is none and if promise.last_day is some(last) { today <= last }
}

pub data Charge {
  evening_id: Text,
  guest: Text,
  day: Date,
  manager: Text,
  is_renewal: Bool,  // If so, `day` and `manager` are the renewal's.
  gesture: Text,
  stage: Stage,
  cost: Pesos,
}

pub Charge is fields.Fields

// The promises that make up a month's total.
export query charges(user: User, db: State, now: Now, month: YearMonth?) -> List<Charge> {
  access.promises_in(db, user, month else calendar.month_of(now)).map(((id, promise)) => {
    summary = summaries.summary(db, id, access.evening(db, user, id), calendar.day_of(now))
    latest = promise.renewed else promise.made
    Charge {
      evening_id: id,
      guest: summary.guest.name,
      day: calendar.day_of(latest.at),
      manager: name_of(db, latest.by),
      is_renewal: promise.renewed is not none,
      gesture: promise.name,
      stage: summary.stage,
      cost: promise.cost,
    }
  })
}

fn is_open(month: YearMonth, now: Moment) -> Bool {
  this_month = calendar.month_of(now)
  this_month <= month <= calendar.next_month(this_month)
}

export mutation set(edit db: State, edit tx: Tx, month: YearMonth, change: Edit<Pesos>) -> Pesos {
  access.permit(tx.role, :set_budget)
  if not is_open(month, tx.now) {
    fail calls.invalid("Only this month's budget and next month's can be set.")
  }

  saved = access.month(db, tx.role, month)
  budget = change.over(saved.budget)
  if budget < saved.promised {
    fail calls.invalid("{pesos(saved.promised)} has already been promised, so it can't be less.")
  }

  db.months.put(month, Month { ..saved, budget })
  budget
}

// ## A month's total
// Only `charge` and `refund` move it.

// Counts a cost against a month, unless that would take it over its budget. A renewal's old cost
// comes back first, since this may be the month that bore it.
pub fn charge(
  edit db: State,
  rank: Int,
  month: YearMonth,
  cost: Pesos,
  replacing: Promise? = none,
) {
  budget = access.month(db, rank, month).budget
  if replacing is some(promise) { refund(edit db, promise) }
  promised = db.months.get(month)?.promised else 0
  db.months.put(month, charged(Month { budget, promised }, cost))
}

fn charged(month: Month, cost: Pesos) -> Month {
  claim succeeds == (month.promised + cost <= month.budget)
  claim if succeeds {
    result.budget == month.budget and result.promised == month.promised + cost
  }

  left = month.budget - month.promised
  if cost > left {
    fail calls.invalid(
      "That costs {pesos(cost)}, and only {pesos(left)} is left in this month's budget."
    )
  }

  Month { ..month, promised: month.promised + cost }
}

// Returns a promise's cost to the month that bore it.
pub fn refund(edit db: State, promise: Promise) {
  month = db.months.get(promise.month) else panic("a promise's month has a row")
  db.months.put(promise.month, Month { ..month, promised: month.promised - promise.cost })
}
