// Making a promise, and taking it back.
part of rules

pub fn keep_promise_rules(before: State, after: State, edit tx: Tx) {
  kept_promising = tx.keeps_rule(
    "only the manager who has the call promises, and on today's terms",
    promises_start_right(before, after, tx),
  )
  proved require kept_promising

  kept_one_gesture = tx.keeps_rule(
    "a promise is never replaced, and until it's honored only a manager edits it",
    promises_are_never_replaced(before, after, tx),
  )
  proved require kept_one_gesture

  kept_taking_back = tx.keeps_rule(
    "only its manager or an owner takes a promise back, and never once it's honored",
    promises_stay(before, after, tx),
  )
  proved require kept_taking_back
}

fn promises_start_right(before: State, after: State, tx: Tx) -> Bool {
  after.promises.all_changes(before.promises, (evening_id, was, now) => {
    (none, some(promise)) = (was, now) else return true
    evening = before.evenings.get(evening_id) else return false
    gesture = before.gestures.get(promise.gesture_id) else return false
    is_manager(tx)
      and is_own(promise.made, tx)
      and evening.call is :taken(caller)
      and caller.by == tx.user_id
      and gesture.is_offered
      and promise.name == gesture.name
      and promise.cost == gesture.cost
      and promise.month == calendar.month_of(tx.now)
      and lasts_from_today(before, promise, tx)
      and promise.honored is none
      and promise.renewed is none
      and promise.reminder is :waiting
  })
}

// Freeing, reminding and renewing are such edits. Other rules say what each of them may change.
fn promises_are_never_replaced(before: State, after: State, tx: Tx) -> Bool {
  after.promises.all_changes(before.promises, (_, was, now) => {
    (some(previous), some(promise)) = (was, now) else return true
    if previous.honored is not none or promise.honored is not none { return true }
    is_manager(tx)
      and previous.gesture_id == promise.gesture_id
      and previous.name == promise.name
      and previous.made == promise.made
      and previous.set_apart.all(id => promise.set_apart.has(id))
  })
}

fn promises_stay(before: State, after: State, tx: Tx) -> Bool {
  after.promises.all_changes(before.promises, (_, was, now) => {
    (some(promise), none) = (was, now) else return true
    promise.honored is none and (is_owner(tx) or (is_manager(tx) and promise.made.by == tx.user_id))
  })
}
