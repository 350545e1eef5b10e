// Dates and times as the screens write them.
import locale
import time { Date }

pub fn short_day(day: Date) -> Text { locale.date(day, :month_and_day) }

// A last day can be a year away, so it's written with its year.
pub fn last_day_text(last_day: Date?) -> Text {
  if last_day is some(day) { "Last day: {locale.date(day)}" } else { "No last day yet" }
}

// A time is always the restaurant's, even on the phone of an owner who is abroad.
pub fn house_time(at: Moment) -> Text {
  locale.date_time(at, zone: "America/Argentina/Buenos_Aires")
}
