// Each month's budget, and what has been promised from it.
import calls { Edit }
import time { YearMonth }
import server/backend { Now, Tx, User }
import ../share/calendar
import ../share/money { Pesos, pesos }
import ./access
import ./rows { Month }
import ./state { State }

pub data Balance { month: YearMonth, budget: Pesos, promised: Pesos, left: Pesos, may_set: Bool }

// With no month, this gives the current one.
export query balance(user: User, db: State, now: Now, month: YearMonth?) -> Balance {
  shown = month else calendar.month_of(now)
  Month { budget, promised } = access.month(db, user.role, shown)
  may_set = access.may(user.role, :set_budget) and is_open(shown, now)
  Balance { month: shown, budget, promised, left: budget - promised, may_set }
}

fn is_open(month: YearMonth, now: Moment) -> Bool {
  this_month = calendar.month_of(now)
  this_month <= month <= calendar.next_month(this_month)
}

export mutation set(edit db: State, edit tx: Tx, month: YearMonth, change: Edit<Pesos>) -> Pesos {
  access.permit(tx.role, :set_budget)
  if not is_open(month, tx.now) {
    fail calls.invalid("Only this month's budget and next month's can be set.")
  }

  saved = access.month(db, tx.role, month)
  budget = change.over(saved.budget)
  if budget < saved.promised {
    fail calls.invalid("{pesos(saved.promised)} has already been promised, so it can't be less.")
  }

  db.months.put(month, Month { ..saved, budget })
  budget
}
