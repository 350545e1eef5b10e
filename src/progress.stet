// When a guest counts as won back, and how far each apology has come.
import time { Date }
import ../share/stages { Stage }
import ./rows { Call, Promise }

// The days on which one guest has been back, in any order. A day can be in both lists, if one host
// records a paid visit and another then honors a gesture at the same table.
pub data Returns { paid_days: List<Date>, gesture_days: List<Date> }

// Whether a paid visit on `day` counts for a gesture that was honored on `honored`.
pub fn Returns.counts(self, day: Date, honored: Date) -> Bool {
  day > honored and not @gesture_days.has(day)
}

// Returns the day of the first full-price visit after a gesture.
pub fn Returns.won_back_on(self, honored: Date) -> Date? {
  claim if result is some(day) {
    @paid_days.has(day) and day > honored and not @gesture_days.has(day)
  }

  claim every day in @paid_days {
    if day > honored and not @gesture_days.has(day) { result is some(first) and first <= day }
  }

  @paid_days.filter(day => @counts(day, honored)).min()
}

pub fn stage_of(call: Call, promise: Promise?, returns: Returns, today: Date) -> Stage {
  claim (result is :won_back)
    == (promise?.honored is some(honor)
      and any day in returns.paid_days { day > honor.day and not returns.gesture_days.has(day) })

  // A guest who only ever comes when something is on the house is never reported as won back.
  claim if every day in returns.paid_days { returns.gesture_days.has(day) } {
    result is not :won_back
  }

  // No host is offered a gesture that has been used or has lapsed, and no manager a call that has
  // its gesture.
  claim (result is :promised | :lapsed) == (promise is some(made) and made.honored is none)
  claim (result is :lapsed)
    == (promise?.honored is none and promise?.last_day is some(last) and today > last)
  claim if promise is not none { result is not :to_call and result is not :calling }

  if promise is some(made) {
    if made.is_lapsed(today) { return :lapsed }
    honor = made.honored else return :promised
    return if returns.won_back_on(honor.day) is none { :honored } else { :won_back }
  }

  match call {
    :waiting => :to_call
    :taken(_) => :calling
    :closed(_) => :closed
  }
}
