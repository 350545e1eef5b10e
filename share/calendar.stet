// The restaurant's days and months. They're the same for everyone, whatever zone their device is
// in.
import time { Date, YearMonth }

// Buenos Aires is three hours behind UTC all year, and a night's service lasts until five in the
// morning. So a day begins at eight, UTC.
const day_starts_after: Duration = 8h

pub fn day_of(moment: Moment) -> Date { time.date(moment - day_starts_after) }

pub fn month_of(moment: Moment) -> YearMonth { day_of(moment).year_month() }

pub fn next_month(month: YearMonth) -> YearMonth {
  month.plus_months(1) else panic("the calendar runs until the year 9999")
}

pub fn until_tomorrow(now: Moment) -> Duration {
  day_of(now).start_of_day() + day_starts_after + 24h - now
}

// Writes a day for a sentence, as in "3 March 2027".
pub fn day_text(day: Date) -> Text { "{day.day} {month_text(day.year_month())}" }

pub fn month_text(month: YearMonth) -> Text { "{time.month_names[month.month - 1]} {month.year}" }
