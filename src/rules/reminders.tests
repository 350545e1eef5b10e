import ../rows { Reminder }
import ../sample_book { in_days, march, signed }

test "a reminder is taken in one's own name, and only whoever has it ends it" {
  rule = "a reminder is taken in one's own name, and only whoever has it ends it"
  (waiting, moras) = (reminding(:waiting), reminding(:taken(signed("mora"))))
  expect editing("mora", waiting, moras, :reminder_taken) is none
  expect editing("mateo", waiting, moras, :reminder_taken) == rule
  expect editing("hugo", waiting, reminding(:taken(signed("hugo"))), :reminder_taken)
    == "a promise is never replaced, and until it's honored only a manager edits it"
  endings: List<(Reminder, Event)> = [
    (:waiting, :reminder_put_back),
    (:unanswered(march(10)), :reminder_unanswered),
    (:reached, :reminded(in_days(5))),
  ]
  for (ended, line) in endings {
    expect editing("mora", moras, reminding(ended), line) is none
    expect editing("olga", moras, reminding(ended), line) == rule
  }
}
