// Honoring a gesture, and correcting the day on which that was.
part of rules

pub fn keep_honoring_rules(before: State, after: State, edit tx: Tx) {
  kept_honoring = tx.keeps_rule(
    "a gesture is honored in one's own name, which changes nothing else of it",
    honoring_changes_nothing_else(before, after, tx),
  )
  proved require kept_honoring

  kept_once = tx.keeps_rule(
    "a gesture is honored only once, and then only its day can change",
    gestures_are_honored_once(before, after),
  )
  proved require kept_once

  kept_days = tx.keeps_rule(
    "a gesture is honored for a day from its promise until today",
    honored_days_have_come(before, after, tx),
  )
  proved require kept_days

  kept_honored_days = tx.keeps_rule(
    "only whoever honored a gesture, or a manager, corrects its day",
    days_corrected_by_honorers_or_managers(before, after, tx),
  )
  proved require kept_honored_days

  kept_lapsing = tx.keeps_rule(
    "only a manager honors a lapsed promise",
    lapsed_promises_honored_by_managers(before, after, tx),
  )
  proved require kept_lapsing
}

pub fn keep_honoring_invariants(before: State, after: State, edit checks: Checks) {
  kept_in_time = checks.keeps_rule(
    "no gesture is honored for a day after its last, or before its latest renewal",
    gestures_are_honored_in_time(before, after),
  )
  proved require kept_in_time
}

fn honoring_changes_nothing_else(before: State, after: State, tx: Tx) -> Bool {
  after.promises.all_changes(before.promises, (_, was, now) => {
    (some(previous), some(promise)) = (was, now) else return true
    (none, some(honor)) = (previous.honored, promise.honored) else return true
    is_own(honor.recorded, tx) and promise == Promise { ..previous, honored: honor }
  })
}

fn gestures_are_honored_once(before: State, after: State) -> Bool {
  after.promises.all_changes(before.promises, (_, was, now) => {
    (some(previous), some(promise)) = (was, now) else return true
    first = previous.honored else return true
    honor = promise.honored else return false
    honor.recorded == first.recorded and promise == Promise { ..previous, honored: honor }
  })
}

// This covers a corrected day too.
fn honored_days_have_come(before: State, after: State, tx: Tx) -> Bool {
  after.promises.all_changes(before.promises, (_, _, now) => {
    promise = now else return true
    honor = promise.honored else return true
    calendar.day_of(promise.made.at) <= honor.day <= calendar.day_of(tx.now)
  })
}

fn days_corrected_by_honorers_or_managers(before: State, after: State, tx: Tx) -> Bool {
  after.promises.all_changes(before.promises, (_, was, now) => {
    (some(first), some(_)) = (was?.honored, now) else return true
    first.recorded.by == tx.user_id or is_manager(tx)
  })
}

fn lapsed_promises_honored_by_managers(before: State, after: State, tx: Tx) -> Bool {
  after.promises.all_changes(before.promises, (_, was, now) => {
    was?.is_lapsed(calendar.day_of(tx.now)) != true or now?.honored is none or is_manager(tx)
  })
}

fn gestures_are_honored_in_time(before: State, after: State) -> Bool {
  after.promises.all_changes(before.promises, (_, _, now) => {
    day = now?.honored?.day else return true
    (now?.last_day is not some(last) or day <= last)
      and (now?.renewed is not some(renewal) or calendar.day_of(renewal.at) <= day)
  })
}
