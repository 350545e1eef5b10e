// The spans that the results can cover. Each ends today, and begins on the first of a month.
import time { Date }

pub table Period | label: Str   | months: Int? {
  month          | "This month" | 1
  quarter        | "3 months"   | 3
  year           | "12 months"  | 12
  ever           | "All time"   | none
}

pub fn Period.first_day(self, today: Date) -> Date? {
  today.with_day(1).plus_months(1 - try @months)
}

expect "{Period.quarter.first_day(Date { year: 2027, month: 2, day: 28 }) else panic("none")}"
  == "2026-12-01"
