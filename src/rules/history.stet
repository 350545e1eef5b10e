// An evening's history, and the line that each step has to add to it.
part of rules

pub fn keep_history_rules(before: State, after: State, edit tx: Tx) {
  kept_history = tx.keeps_rule(
    "the history is only added to, in one's own name",
    history_only_grows(before, after, tx),
  )
  proved require kept_history

  kept_evening_lines = tx.keeps_rule(
    "the history shows each step of an entry and its call",
    evenings_are_in_history(before, after),
  )
  proved require kept_evening_lines

  kept_promise_lines = tx.keeps_rule(
    "the history shows each promise that's made, renewed, honored or taken back",
    promises_are_in_history(before, after),
  )
  proved require kept_promise_lines

  kept_day_lines = tx.keeps_rule(
    "the history shows each correction of a gesture's day, from what and to what",
    corrected_days_are_in_history(before, after),
  )
  proved require kept_day_lines

  kept_reminder_lines = tx.keeps_rule(
    "the history shows each step of a reminder",
    reminders_are_in_history(before, after),
  )
  proved require kept_reminder_lines

  kept_guest_lines = tx.keeps_rule(
    "a guest's correction shows in the history of each of their evenings",
    corrected_guests_are_in_history(before, after),
  )
  proved require kept_guest_lines
}

fn history_only_grows(before: State, after: State, tx: Tx) -> Bool {
  after.history.all_changes(before.history, (_, was, now) => {
    was is none and now is some(line) and is_own(line.stamp, tx)
  })
}

// Whether this change adds the event to an evening's history. The rule above says whose name the
// line is in.
spec fn has_gained(before: State, after: State, evening_id: Str, event: Event) -> Bool {
  any line_id: Text {
    before.history.row((evening_id, line_id)) is none
      and after.history.row((evening_id, line_id))?.event == event
  }
}

fn is_logged(before: State, after: State, evening_id: Str, event: Event) -> Bool {
  claim result == has_gained(before, after, evening_id, event)

  keys = after.history.all().under(evening_id).keys()
  keys.any(key => not before.history.has(key) and after.history.get(key)?.event == event)
}

fn evenings_are_in_history(before: State, after: State) -> Bool {
  after.evenings.all_changes(before.evenings, (id, was, now) => {
    evening = now else return true
    previous = was else return is_logged(before, after, id, :recorded)
    (evening.complaint == previous.complaint
        or is_logged(before, after, id, :corrected_from(previous.complaint, evening.complaint)))
      and (evening.call == previous.call or is_call_logged(before, after, id, evening.call))
  })
}

fn is_call_logged(before: State, after: State, id: Str, call: Call) -> Bool {
  match call {
    :taken(_) => is_logged(before, after, id, :call_taken)
    :closed(closing) => is_logged(before, after, id, :closed(closing))
    :waiting => is_logged(before, after, id, :call_put_back)
      or is_logged(before, after, id, :no_answer)
      or is_logged(before, after, id, :reopened)
  }
}

// A promise that's taken back leaves nothing else behind.
fn promises_are_in_history(before: State, after: State) -> Bool {
  after.promises.all_changes(before.promises, (id, was, now) => match (was, now) {
    (none, some(promise)) => is_logged(before, after, id, :promised(promise.name))
    (some(promise), none) => is_logged(before, after, id, :taken_back(promise.name))
    else => {
      if now?.renewed != was?.renewed {
        return now?.last_day is some(last) and is_logged(before, after, id, :renewed(last))
      }

      honor = now?.honored else return true
      was?.honored is not none or is_logged(before, after, id, :honored(honor.day))
    }
  })
}

fn corrected_days_are_in_history(before: State, after: State) -> Bool {
  after.promises.all_changes(before.promises, (id, was, now) => {
    (some(first), some(honor)) = (was?.honored, now?.honored) else return true
    is_logged(before, after, id, :day_corrected(first.day, honor.day))
  })
}

fn reminders_are_in_history(before: State, after: State) -> Bool {
  after.promises.all_changes(before.promises, (id, was, now) => {
    (some(previous), some(promise)) = (was, now) else return true
    if promise.reminder == previous.reminder { return true }
    match promise.reminder {
      :taken(_) => is_logged(before, after, id, :reminder_taken)
      :unanswered(_) => is_logged(before, after, id, :reminder_unanswered)
      :waiting if promise.last_day == previous.last_day =>
        is_logged(before, after, id, :reminder_put_back)
      :waiting | :reached => promise.last_day is some(last)
        and (is_logged(before, after, id, :reminded(last))
          or is_logged(before, after, id, :renewed(last)))
    }
  })
}

// A new name or number changes who can claim a promise.
fn corrected_guests_are_in_history(before: State, after: State) -> Bool {
  after.guests.all_changes(
    before.guests,
    (id, was, _) => was is none or is_correction_logged(before, after, id),
  )
    and after.contacts.all_changes(
      before.contacts,
      (id, was, _) => was is none or is_correction_logged(before, after, id),
    )
}

pub spec fn shows_correction(before: State, after: State, guest_id: Str) -> Bool {
  every id: Text {
    if before.evenings.row(id)?.guest_id == guest_id {
      has_gained(before, after, id, :guest_corrected)
    }
  }
}

fn is_correction_logged(before: State, after: State, guest_id: Str) -> Bool {
  claim result == shows_correction(before, after, guest_id)

  evening_ids = before.evenings.all_with_key(it => it.guest, guest_id).keys()
  evening_ids.all(id => is_logged(before, after, id, :guest_corrected))
}
