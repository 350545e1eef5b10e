// How long promises last, and renewing one that has lapsed.
part of rules

pub fn keep_last_day_rules(before: State, after: State, edit tx: Tx) {
  kept_lifetime = tx.keeps_rule(
    "only an owner can change how long promises last",
    lifetime_set_by_owners(before, after, tx),
  )
  proved require kept_lifetime

  kept_terms = tx.keeps_rule(
    "a promise's cost, month or last day is replaced only by renewing it, on today's terms",
    terms_change_by_renewing(before, after, tx),
  )
  proved require kept_terms
}

fn lifetime_set_by_owners(before: State, after: State, tx: Tx) -> Bool {
  after.lifetime == before.lifetime or is_owner(tx)
}

fn terms_change_by_renewing(before: State, after: State, tx: Tx) -> Bool {
  after.promises.all_changes(before.promises, (_, was, now) => {
    (some(previous), some(promise)) = (was, now) else return true
    if is_renewal(before, previous, promise, tx) { return true }
    promise.cost == previous.cost
      and promise.month == previous.month
      and promise.renewed == previous.renewed
      and (promise.last_day == previous.last_day
        or is_first_last_day(before, previous, promise, tx))
  })
}

fn is_renewal(db: State, previous: Promise, promise: Promise, tx: Tx) -> Bool {
  gesture = db.gestures.get(promise.gesture_id) else return false
  previous.is_lapsed(calendar.day_of(tx.now))
    and promise.renewed is some(stamp)
    and is_own(stamp, tx)
    and gesture.is_offered
    and promise.cost == gesture.cost
    and promise.month == calendar.month_of(tx.now)
    and lasts_from_today(db, promise, tx)
    and promise.set_apart == previous.set_apart
    and promise.reminder is :waiting
}

// An earlier release's promise gets its last day from the manager who reaches its guest.
fn is_first_last_day(db: State, previous: Promise, promise: Promise, tx: Tx) -> Bool {
  previous.last_day is none
    and had_reminder(previous, tx)
    and lasts_from_today(db, promise, tx)
    and promise.reminder is :waiting
}

fn lasts_from_today(db: State, promise: Promise, tx: Tx) -> Bool {
  promise.last_day is some(last) and time.days_between(calendar.day_of(tx.now), last) == db.lifetime
}
