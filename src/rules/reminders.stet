// Reminding a guest of their promise.
part of rules

pub fn keep_reminder_rules(before: State, after: State, edit tx: Tx) {
  kept_reminders = tx.keeps_rule(
    "a reminder is taken in one's own name, and only whoever has it ends it",
    reminders_ended_by_their_takers(before, after, tx),
  )
  proved require kept_reminders
}

fn reminders_ended_by_their_takers(before: State, after: State, tx: Tx) -> Bool {
  after.promises.all_changes(before.promises, (_, was, now) => {
    (some(previous), some(promise)) = (was, now) else return true
    if promise.reminder == previous.reminder { return true }
    if promise.reminder is :taken(stamp) { return is_own(stamp, tx) }
    had_reminder(previous, tx) or is_renewal(before, previous, promise, tx)
  })
}

fn had_reminder(previous: Promise, tx: Tx) -> Bool {
  previous.reminder is :taken(stamp) and stamp.by == tx.user_id
}
