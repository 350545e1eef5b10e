import ./sample_book { sample }

test "a budget carries on to later months, and what was promised doesn't" {
  expect sample().month(YearMonth { year: 2028, month: 1 }) == Month { budget: 100, promised: 0 }
  expect sample().month(YearMonth { year: 2027, month: 2 }) == Month { budget: 0, promised: 0 }
}
