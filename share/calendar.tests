fn at(text: Str) -> Moment { time.parse(text) else panic("that isn't a time") }

test "a table that leaves after midnight belongs to the night before" {
  expect "{day_of(at("2027-03-05T22:30:00-03:00"))}" == "2027-03-05"
  expect "{day_of(at("2027-03-06T04:59:59-03:00"))}" == "2027-03-05"
  expect "{day_of(at("2027-03-06T05:00:00-03:00"))}" == "2027-03-06"
}

test "New Year's Eve is paid for by December" {
  expect month_text(month_of(at("2028-01-01T02:00:00-03:00"))) == "December 2027"
  expect day_text(day_of(at("2028-01-01T05:00:00-03:00"))) == "1 January 2028"
}

expect until_tomorrow(at("2027-03-06T04:30:00-03:00")) == 30m
expect until_tomorrow(at("2027-03-06T05:00:00-03:00")) == 24h
