// The restaurant's days and months. They're the same for everyone, whatever zone their device is
// in.
import time { Date, YearMonth }

// Buenos Aires is three hours behind UTC all year, and a night's service lasts until five in the
// morning. So a day begins at eight, UTC.
const day_starts_after: Duration = 8h

// The store's rules use this calendar too, so they can't notice a slip in it. Its claims do, as
// they start afresh from five in the morning, at three hours behind UTC.
spec fn opens(day: Date) -> Moment { day.start_of_day() + 5h + 3h }

// From 1970 to the end of the year 9999.
spec fn is_in_use(moment: Moment) -> Bool { 0 <= moment.ms() < 253_402_300_800_000 }

pub fn day_of(moment: Moment) -> Date {
  claim if is_in_use(moment) { opens(result) <= moment < opens(result) + 24h }

  time.date(moment - day_starts_after)
}

pub fn month_of(moment: Moment) -> YearMonth {
  claim if is_in_use(moment) {
    opens(result.first_day()) <= moment < opens(result.last_day()) + 24h
  }

  day_of(moment).year_month()
}

pub fn next_month(month: YearMonth) -> YearMonth {
  claim result.year * 12 + result.month == month.year * 12 + month.month + 1

  month.plus_months(1) else panic("the calendar runs until the year 9999")
}

pub fn until_tomorrow(now: Moment) -> Duration {
  day_of(now).start_of_day() + day_starts_after + 24h - now
}

// Writes a day for a sentence, as in "3 March 2027".
pub fn day_text(day: Date) -> Text { "{day.day} {month_text(day.year_month())}" }

pub fn month_text(month: YearMonth) -> Text { "{time.month_names[month.month - 1]} {month.year}" }
