// An evening's entry, and its call.
part of rules

pub fn keep_evening_rules(before: State, after: State, edit tx: Tx) {
  kept_evenings = tx.keeps_rule(
    "an evening stays in the book, under its guest and whoever recorded it",
    evenings_stay(before, after, tx),
  )
  proved require kept_evenings

  kept_seatings = tx.keeps_rule(
    "an entry keeps all that it has been compared by",
    evenings_keep_their_past(before, after),
  )
  proved require kept_seatings

  kept_dates = tx.keeps_rule(
    "an evening isn't recorded before it happens",
    evenings_have_happened(before, after, tx),
  )
  proved require kept_dates

  kept_calls = tx.keeps_rule(
    "only managers handle calls, each in their own name",
    calls_made_by_managers(before, after, tx),
  )
  proved require kept_calls

  kept_entry = tx.keeps_rule(
    "an evening that has a gesture can't be changed",
    promised_evenings_are_fixed(before, after),
  )
  proved require kept_entry
}

fn evenings_stay(before: State, after: State, tx: Tx) -> Bool {
  after.evenings.all_changes(before.evenings, (_, was, now) => {
    evening = now else return false
    previous = was else return is_own(evening.recorded, tx)
    evening.guest_id == previous.guest_id and evening.recorded == previous.recorded
  })
}

fn evenings_keep_their_past(before: State, after: State) -> Bool {
  after.evenings.all_changes(before.evenings, (_, was, now) => {
    (some(previous), some(evening)) = (was, now) else return true
    kept = Set.of(evening.seatings())
    previous.seatings().all(seating => kept.has(seating))
      and previous.named.all(id => evening.named.has(id))
  })
}

fn evenings_have_happened(before: State, after: State, tx: Tx) -> Bool {
  today = calendar.day_of(tx.now)
  after.evenings.all_new_values(before.evenings, it => it.complaint.day, day => day <= today)
}

fn calls_made_by_managers(before: State, after: State, tx: Tx) -> Bool {
  after.evenings.all_changes(before.evenings, (_, was, now) => {
    evening = now else return true
    previous = was else return evening.call is :waiting
    if evening.call == previous.call { return true }
    if evening.call is :taken(stamp) and not is_own(stamp, tx) { return false }
    is_manager(tx)
  })
}

// If its date could be changed, the same evening could be recorded and compensated again.
fn promised_evenings_are_fixed(before: State, after: State) -> Bool {
  after.evenings.all_changes(
    before.evenings,
    (id, was, _) => was is none or not before.promises.has(id),
  )
}
