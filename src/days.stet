// What several steps ask about a date.
import calls
import time { Date, days_between }
import ../share/calendar

pub fn check_has_come(day: Date, now: Moment) {
  if day > calendar.day_of(now) {
    fail calls.invalid(
      "That day hasn't come yet. Until 5 a.m., it's still the night before.",
      field: "day",
    )
  }
}

// A guest who rings on Monday about Saturday is easily recorded under the wrong date.
const week = 7

pub fn are_within_a_week(one: Date, other: Date) -> Bool { days_between(one, other).abs() < week }

pub fn within_a_week_of(day: Date) -> List<Date> {
  claim every other: Date { result.has(other) == (-7 < days_between(day, other) < 7) }

  var days = List<Date>()
  for gap in 1 - week..week {
    invariant every other: Date { days.has(other) == (-7 < days_between(day, other) < gap) }

    days.push(day.plus_days(gap) else continue)
  }

  days
}
