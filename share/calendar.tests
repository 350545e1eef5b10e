import tzdata

fn at(text: Str) -> Moment { time.parse(text) else panic("that isn't a time") }

test "a table that leaves after midnight belongs to the night before" {
  expect "{day_of(at("2027-03-05T22:30:00-03:00"))}" == "2027-03-05"
  expect "{day_of(at("2027-03-06T04:59:59-03:00"))}" == "2027-03-05"
  expect "{day_of(at("2027-03-06T05:00:00-03:00"))}" == "2027-03-06"
}

test "New Year's Eve is paid for by December" {
  expect month_text(month_of(at("2028-01-01T02:00:00-03:00"))) == "December 2027"
  expect day_text(day_of(at("2028-01-01T05:00:00-03:00"))) == "1 January 2028"
}

expect until_tomorrow(at("2027-03-06T04:30:00-03:00")) == 30m
expect until_tomorrow(at("2027-03-06T05:00:00-03:00")) == 24h

// The calendar's claims take it that Buenos Aires is always three hours behind UTC.
test "each day from 2010 to 2049 turns at five, by the time zone database" {
  zone = tzdata.load("America/Argentina/Buenos_Aires") else panic("that's a zone")
  for days in 0..14_610 {
    five = at("2010-01-01T08:00:00Z") + 24h * days
    local = zone.to_local(five)
    expect local.time.hour == 5 and local.time.minute == 0
    expect day_of(five) == local.date and day_of(five - 1ms) == local.date.plus_days(-1)
  }
}
