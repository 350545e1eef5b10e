// The rules that every change has to follow. `State.rules` names each one, and has it proved for
// every mutation. The mutations check first, so that they can say what's wrong in their own words.
import time
import server/saved_state { Tx }
import ../share/calendar
import ./lookalikes
import ./numbers
import ./parties
import ./roles { Role }
import ./rows { Call, Evening, Event, Promise, Stamp }
import ./similarity { are_similar }
import ./state { State }

fn is_manager(tx: Tx) -> Bool { tx.role >= Role.manager.rank() }

fn is_owner(tx: Tx) -> Bool { tx.role >= Role.owner.rank() }

fn is_own(stamp: Stamp, tx: Tx) -> Bool { stamp.by == tx.user_id and stamp.at == tx.now }

pub fn names_set_by_managers(before: State, after: State, tx: Tx) -> Bool {
  after.names.all_changes(before.names, (user_id, _, _) => user_id == tx.user_id or is_manager(tx))
}

// Otherwise it could outlast its sender's place on the staff.
pub fn invitations_keep_their_senders(before: State, after: State, tx: Tx) -> Bool {
  after.inviters.all_changes(before.inviters, (id, _, now) => {
    is_manager(tx) and if now is none { tx.members.get(id) is none } else { now == tx.user_id }
  })
}

pub fn menu_set_by_owners(before: State, after: State, tx: Tx) -> Bool {
  after.gestures.all_changes(before.gestures, (_, _, _) => is_owner(tx))
}

pub fn lifetime_set_by_owners(before: State, after: State, tx: Tx) -> Bool {
  after.lifetime == before.lifetime or is_owner(tx)
}

// ## The book

pub fn guests_corrected_by_managers(before: State, after: State, tx: Tx) -> Bool {
  after.guests.all_old_rows(before.guests, _ => is_manager(tx))
    and after.contacts.all_old_rows(before.contacts, _ => is_manager(tx))
}

// Otherwise a correction could hide an evening's gesture from a second entry for that evening.
pub fn guests_keep_their_past(before: State, after: State) -> Bool {
  keep_names = after.guests.all_changes(before.guests, (_, was, now) => {
    previous = was else return true
    guest = now else return false
    (guest.name == previous.name or guest.former_names.has(previous.name))
      and previous.former_names.all(name => guest.former_names.has(name))
  })

  keep_numbers = after.contacts.all_changes(before.contacts, (_, was, now) => {
    previous = was else return true
    now is some(contact) and numbers.are_kept(previous, contact)
  })

  keep_names and keep_numbers
}

// An evening is compared with the others by its guest's name and number.
pub fn evenings_have_guests(before: State, after: State) -> Bool {
  after.evenings.all_new_values(before.evenings, it => it.guest_id, id => after.contacts.has(id))
    and after.contacts.all_changes(
      before.contacts,
      (id, _, now) => now is some(contact) and contact.owner == "managers" and after.guests.has(id),
    )
    and after.guests.all_changes(before.guests, (_, _, now) => now is not none)
}

pub fn evenings_stay(before: State, after: State, tx: Tx) -> Bool {
  after.evenings.all_changes(before.evenings, (_, was, now) => {
    evening = now else return false
    previous = was else return is_own(evening.recorded, tx)
    evening.guest_id == previous.guest_id and evening.recorded == previous.recorded
  })
}

pub fn evenings_keep_their_past(before: State, after: State) -> Bool {
  after.evenings.all_changes(before.evenings, (_, was, now) => {
    (some(previous), some(evening)) = (was, now) else return true
    kept = Set.of(evening.seatings())
    previous.seatings().all(seating => kept.has(seating))
      and previous.named.all(id => evening.named.has(id))
  })
}

pub fn evenings_have_happened(before: State, after: State, tx: Tx) -> Bool {
  today = calendar.day_of(tx.now)
  after.evenings.all_new_values(before.evenings, it => it.complaint.day, day => day <= today)
}

pub fn calls_made_by_managers(before: State, after: State, tx: Tx) -> Bool {
  after.evenings.all_changes(before.evenings, (_, was, now) => {
    evening = now else return true
    previous = was else return evening.call is :waiting
    if evening.call == previous.call { return true }
    if evening.call is :taken(stamp) and not is_own(stamp, tx) { return false }
    is_manager(tx)
  })
}

pub fn visits_have_happened(before: State, after: State, tx: Tx) -> Bool {
  after.visits.all_changes(before.visits, ((_, day), was, now) => match (was, now) {
    (none, some(visit)) => is_own(visit.recorded, tx) and day <= calendar.day_of(tx.now)
    (some(visit), none) => visit.recorded.by == tx.user_id or is_manager(tx)
    else => false
  })
}

// ## Parties

pub fn same_party_is_named(before: State, after: State) -> Bool {
  after.evenings.all_changes(before.evenings, (id, was, now) => {
    evening = now else return true
    previous = was else return evening.named.is_empty()
    if evening.call == previous.call or evening.call is not :closed(:duplicate) {
      return evening.named == previous.named
    }

    named_id = evening.same_party_as() else return false
    other = after.evenings.get(named_id) else return false
    named_id != id and -7 < time.days_between(evening.complaint.day, other.complaint.day) < 7
  })
}

pub fn named_entries_count(before: State, after: State) -> Bool {
  counts_when_named = after.evenings.all_changes(before.evenings, (_, was, now) => {
    named_id = now?.same_party_as() else return true
    was?.same_party_as() == named_id or counts(after.evenings.get(named_id))
  })

  keeps_counting = after.evenings.all_changes(before.evenings, (id, was, now) => {
    counts(now) or not counts(was) or is_unnamed(after, id)
  })

  counts_when_named and keeps_counting
}

fn is_unnamed(db: State, id: Str) -> Bool {
  claim result == every other_id: Text { db.evenings.row(other_id)?.same_party_as() != id }

  parties.closed_into(db, id).is_empty()
}

// Whether the results count this entry.
fn counts(evening: Evening?) -> Bool {
  evening is some(saved) and saved.call is not :closed(:duplicate | :mistake)
}

pub spec fn names_one_that_counts(db: State, evening: Evening) -> Bool {
  if evening.same_party_as() is some(named_id) { counts(db.evenings.row(named_id)) }
}

pub spec fn every_party_counts(db: State) -> Bool {
  every id: Text {
    if db.evenings.row(id) is some(evening) { names_one_that_counts(db, evening) }
  }
}

// ## Promises

pub fn promises_start_right(before: State, after: State, tx: Tx) -> Bool {
  after.promises.all_changes(before.promises, (evening_id, was, now) => {
    (none, some(promise)) = (was, now) else return true
    evening = before.evenings.get(evening_id) else return false
    gesture = before.gestures.get(promise.gesture_id) else return false
    is_manager(tx)
      and is_own(promise.made, tx)
      and evening.call is :taken(caller)
      and caller.by == tx.user_id
      and gesture.is_offered
      and promise.name == gesture.name
      and promise.cost == gesture.cost
      and promise.month == calendar.month_of(tx.now)
      and lasts_from_today(before, promise, tx)
      and promise.honored is none
      and promise.renewed is none
      and promise.reminder is :waiting
  })
}

fn lasts_from_today(db: State, promise: Promise, tx: Tx) -> Bool {
  promise.last_day is some(last) and time.days_between(calendar.day_of(tx.now), last) == db.lifetime
}

pub fn similar_evenings_are_confirmed(before: State, after: State) -> Bool {
  after.promises.all_changes(before.promises, (id, was, now) => {
    (none, some(promise)) = (was, now) else return true
    are_set_apart(after, id, promise.set_apart)
  })
}

// The claim shows that nothing is missed by looking only at the candidates.
fn are_set_apart(db: State, id: Str, set_apart: [Text]) -> Bool {
  claim result == lookalikes.are_confirmed(db, id, set_apart)

  lookalikes.candidates(db, id).all(other_id => {
    other_id == id
      or not db.promises.has(other_id)
      or set_apart.has(other_id)
      or lookalikes.compare(db, id, other_id) is none
  })
}

// Freeing, reminding and renewing are such edits. Other rules say what each of them may change.
pub fn promises_are_never_replaced(before: State, after: State, tx: Tx) -> Bool {
  after.promises.all_changes(before.promises, (_, was, now) => {
    (some(previous), some(promise)) = (was, now) else return true
    if previous.honored is not none or promise.honored is not none { return true }
    is_manager(tx)
      and previous.gesture_id == promise.gesture_id
      and previous.name == promise.name
      and previous.made == promise.made
      and previous.set_apart.all(id => promise.set_apart.has(id))
  })
}

pub fn honoring_changes_nothing_else(before: State, after: State, tx: Tx) -> Bool {
  after.promises.all_changes(before.promises, (_, was, now) => {
    (some(previous), some(promise)) = (was, now) else return true
    (none, some(honor)) = (previous.honored, promise.honored) else return true
    is_own(honor.recorded, tx) and promise == Promise { ..previous, honored: honor }
  })
}

pub fn gestures_are_honored_once(before: State, after: State) -> Bool {
  after.promises.all_changes(before.promises, (_, was, now) => {
    (some(previous), some(promise)) = (was, now) else return true
    first = previous.honored else return true
    honor = promise.honored else return false
    honor.recorded == first.recorded and promise == Promise { ..previous, honored: honor }
  })
}

// This covers a corrected day too.
pub fn honored_days_have_come(before: State, after: State, tx: Tx) -> Bool {
  after.promises.all_changes(before.promises, (_, _, now) => {
    promise = now else return true
    honor = promise.honored else return true
    calendar.day_of(promise.made.at) <= honor.day <= calendar.day_of(tx.now)
  })
}

pub fn days_corrected_by_honorers_or_managers(before: State, after: State, tx: Tx) -> Bool {
  after.promises.all_changes(before.promises, (_, was, now) => {
    (some(first), some(_)) = (was?.honored, now) else return true
    first.recorded.by == tx.user_id or is_manager(tx)
  })
}

pub fn terms_change_by_renewing(before: State, after: State, tx: Tx) -> Bool {
  after.promises.all_changes(before.promises, (_, was, now) => {
    (some(previous), some(promise)) = (was, now) else return true
    if is_renewal(before, previous, promise, tx) { return true }
    promise.cost == previous.cost
      and promise.month == previous.month
      and promise.renewed == previous.renewed
      and (promise.last_day == previous.last_day
        or is_first_last_day(before, previous, promise, tx))
  })
}

fn is_renewal(db: State, previous: Promise, promise: Promise, tx: Tx) -> Bool {
  gesture = db.gestures.get(promise.gesture_id) else return false
  previous.is_lapsed(calendar.day_of(tx.now))
    and promise.renewed is some(stamp)
    and is_own(stamp, tx)
    and gesture.is_offered
    and promise.cost == gesture.cost
    and promise.month == calendar.month_of(tx.now)
    and lasts_from_today(db, promise, tx)
    and promise.set_apart == previous.set_apart
    and promise.reminder is :waiting
}

// An earlier release's promise gets its last day from the manager who reaches its guest.
fn is_first_last_day(db: State, previous: Promise, promise: Promise, tx: Tx) -> Bool {
  previous.last_day is none
    and had_reminder(previous, tx)
    and lasts_from_today(db, promise, tx)
    and promise.reminder is :waiting
}

fn had_reminder(previous: Promise, tx: Tx) -> Bool {
  previous.reminder is :taken(stamp) and stamp.by == tx.user_id
}

pub fn reminders_ended_by_their_takers(before: State, after: State, tx: Tx) -> Bool {
  after.promises.all_changes(before.promises, (_, was, now) => {
    (some(previous), some(promise)) = (was, now) else return true
    if promise.reminder == previous.reminder { return true }
    if promise.reminder is :taken(stamp) { return is_own(stamp, tx) }
    had_reminder(previous, tx) or is_renewal(before, previous, promise, tx)
  })
}

pub fn lapsed_promises_honored_by_managers(before: State, after: State, tx: Tx) -> Bool {
  after.promises.all_changes(before.promises, (_, was, now) => {
    was?.is_lapsed(calendar.day_of(tx.now)) != true or now?.honored is none or is_manager(tx)
  })
}

pub fn gestures_are_honored_in_time(before: State, after: State) -> Bool {
  after.promises.all_changes(before.promises, (_, _, now) => {
    day = now?.honored?.day else return true
    (now?.last_day is not some(last) or day <= last)
      and (now?.renewed is not some(renewal) or calendar.day_of(renewal.at) <= day)
  })
}

// This is the harm itself, and doesn't go by which promise is held.
pub fn second_gestures_are_confirmed(before: State, after: State) -> Bool {
  after.promises.all_changes(before.promises, (id, was, now) => {
    was?.honored is not none or now?.honored is none or is_apart_from_honored(after, id)
  })
}

fn is_apart_from_honored(db: State, id: Str) -> Bool {
  claim result == every other_id: Text { not repeats(db, id, other_id) }

  ours = db.promises.get(id) else return true
  lookalikes.candidates(db, id).all(other_id => {
    theirs = db.promises.get(other_id) else return true
    other_id == id
      or theirs.honored is none
      or ours.set_apart.has(other_id)
      or theirs.set_apart.has(id)
      or lookalikes.compare(db, id, other_id) is none
  })
}

// Whether the other entry has had its gesture, and may be the same occasion as this one.
spec fn repeats(db: State, id: Str, other_id: Str) -> Bool {
  (some(ours), some(theirs)) = (db.promises.row(id), db.promises.row(other_id)) else return false
  other_id != id
    and theirs.honored is not none
    and not ours.set_apart.has(other_id)
    and not theirs.set_apart.has(id)
    and are_similar(db, id, other_id)
}

// This goes by the managers' closings alone, so it holds whatever else counts as similar.
pub spec fn parties_get_one_gesture(before: State, after: State) -> Bool {
  every id: Text {
    every other_id: Text {
      if before.promises.row(id)?.honored is none
          and after.promises.row(id) is some(ours)
          and after.promises.row(other_id) is some(theirs)
          and ours.honored is not none
          and theirs.honored is not none
          and were_one_party(after, id, other_id) {
        id == other_id or ours.set_apart.has(other_id) or theirs.set_apart.has(id)
      }
    }
  }
}

spec fn were_one_party(db: State, id: Str, other_id: Str) -> Bool {
  any head_id: Text {
    was_in_party(db, id, head_id) and was_in_party(db, other_id, head_id)
  }
}

spec fn was_in_party(db: State, id: Str, head_id: Text) -> Bool {
  db.evenings.row(id) is some(evening) and (id == head_id or evening.named.has(head_id))
}

pub fn promises_stay(before: State, after: State, tx: Tx) -> Bool {
  after.promises.all_changes(before.promises, (_, was, now) => {
    (some(promise), none) = (was, now) else return true
    promise.honored is none and (is_owner(tx) or (is_manager(tx) and promise.made.by == tx.user_id))
  })
}

// If its date could be changed, the same evening could be recorded and compensated again.
pub fn promised_evenings_are_fixed(before: State, after: State) -> Bool {
  after.evenings.all_changes(
    before.evenings,
    (id, was, _) => was is none or not before.promises.has(id),
  )
}

// A manager's promise may add a month's row, but only with the budget that it had anyway.
pub fn budgets_set_by_owners(before: State, after: State, tx: Tx) -> Bool {
  after.months.all_changes(before.months, (month, _, now) => {
    row = now else return false
    row.budget == before.month(month).budget
      or (is_owner(tx) and month >= calendar.month_of(tx.now))
  })
}

// ## The history

pub fn history_only_grows(before: State, after: State, tx: Tx) -> Bool {
  after.history.all_changes(before.history, (_, was, now) => {
    was is none and now is some(line) and is_own(line.stamp, tx)
  })
}

// Whether this change adds the event to an evening's history. The rule above says whose name the
// line is in.
spec fn has_gained(before: State, after: State, evening_id: Str, event: Event) -> Bool {
  any line_id: Text {
    before.history.row((evening_id, line_id)) is none
      and after.history.row((evening_id, line_id))?.event == event
  }
}

fn is_logged(before: State, after: State, evening_id: Str, event: Event) -> Bool {
  claim result == has_gained(before, after, evening_id, event)

  keys = after.history.all().under(evening_id).keys()
  keys.any(key => not before.history.has(key) and after.history.get(key)?.event == event)
}

pub fn confirmations_are_in_history(before: State, after: State) -> Bool {
  after.promises.all_changes(before.promises, (id, was, now) => {
    promise = now else return true
    is_unchanged = if was is some(previous) {
      promise.set_apart == previous.set_apart
    } else {
      promise.set_apart.is_empty()
    }

    is_unchanged or is_logged(before, after, id, :set_apart)
  })
}

// A promise that's taken back leaves nothing else behind.
pub fn promises_are_in_history(before: State, after: State) -> Bool {
  after.promises.all_changes(before.promises, (id, was, now) => match (was, now) {
    (none, some(promise)) => is_logged(before, after, id, :promised(promise.name))
    (some(promise), none) => is_logged(before, after, id, :taken_back(promise.name))
    else => {
      if now?.renewed != was?.renewed {
        return now?.last_day is some(last) and is_logged(before, after, id, :renewed(last))
      }

      honor = now?.honored else return true
      was?.honored is not none or is_logged(before, after, id, :honored(honor.day))
    }
  })
}

pub fn corrected_days_are_in_history(before: State, after: State) -> Bool {
  after.promises.all_changes(before.promises, (id, was, now) => {
    (some(first), some(honor)) = (was?.honored, now?.honored) else return true
    is_logged(before, after, id, :day_corrected(first.day, honor.day))
  })
}

pub fn reminders_are_in_history(before: State, after: State) -> Bool {
  after.promises.all_changes(before.promises, (id, was, now) => {
    (some(previous), some(promise)) = (was, now) else return true
    if promise.reminder == previous.reminder { return true }
    match promise.reminder {
      :taken(_) => is_logged(before, after, id, :reminder_taken)
      :unanswered(_) => is_logged(before, after, id, :reminder_unanswered)
      :waiting if promise.last_day == previous.last_day =>
        is_logged(before, after, id, :reminder_put_back)
      :waiting | :reached => promise.last_day is some(last)
        and (is_logged(before, after, id, :reminded(last))
          or is_logged(before, after, id, :renewed(last)))
    }
  })
}

pub fn evenings_are_in_history(before: State, after: State) -> Bool {
  after.evenings.all_changes(before.evenings, (id, was, now) => {
    evening = now else return true
    previous = was else return is_logged(before, after, id, :recorded)
    (evening.complaint == previous.complaint
        or is_logged(before, after, id, :corrected_from(previous.complaint, evening.complaint)))
      and (evening.call == previous.call or is_call_logged(before, after, id, evening.call))
  })
}

fn is_call_logged(before: State, after: State, id: Str, call: Call) -> Bool {
  match call {
    :taken(_) => is_logged(before, after, id, :call_taken)
    :closed(closing) => is_logged(before, after, id, :closed(closing))
    :waiting => is_logged(before, after, id, :call_put_back)
      or is_logged(before, after, id, :no_answer)
      or is_logged(before, after, id, :reopened)
  }
}

// A new name or number changes who can claim a promise.
pub fn corrected_guests_are_in_history(before: State, after: State) -> Bool {
  after.guests.all_changes(
    before.guests,
    (id, was, _) => was is none or is_correction_logged(before, after, id),
  )
    and after.contacts.all_changes(
      before.contacts,
      (id, was, _) => was is none or is_correction_logged(before, after, id),
    )
}

pub spec fn shows_correction(before: State, after: State, guest_id: Str) -> Bool {
  every id: Text {
    if before.evenings.row(id)?.guest_id == guest_id {
      has_gained(before, after, id, :guest_corrected)
    }
  }
}

fn is_correction_logged(before: State, after: State, guest_id: Str) -> Bool {
  claim result == shows_correction(before, after, guest_id)

  evening_ids = before.evenings.all_with_key(it => it.guest, guest_id).keys()
  evening_ids.all(id => is_logged(before, after, id, :guest_corrected))
}
