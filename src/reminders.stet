// Ringing a guest before their promise lapses. As with a call, a manager takes the reminder before
// dialing, so that the guest isn't rung twice.
import calls { Seen }
import time { Date, days_between }
import server/backend { Now, Tx, User }
import ../share/calendar
import ./access
import ./account { name_of }
import ./holds
import ./last_days
import ./roles { Role }
import ./rows { Event, Promise, Reminder }
import ./state { State }
import ./summaries { Summary }

const days_before_last = 14
const days_after_undated = 30

// `last_day` is the one to tell the guest. A promise that has none gets it when they're reached.
pub data ListedReminder { summary: Summary, caller: Text?, is_mine: Bool, last_day: Date }

spec fn is_listed(db: State, id: Str, today: Date) -> Bool {
  promise = db.promises.row(id) else return false
  promise.honored is none
    and holds.is_free(db, id)
    and promise.reminder is not :reached
    and (if promise.reminder is :unanswered(tried_on) { tried_on < today })
    and match promise.last_day {
      some(last) => 0 <= days_between(today, last) <= 14
      none => days_between(calendar.day_of(promise.made.at), today) >= 30
    }
}

// Whether it's to be listed, unless it's held.
pub fn is_due(promise: Promise, today: Date) -> Bool {
  if promise.honored is not none or promise.is_lapsed(today) { return false }
  if promise.reminder is :reached { return false }
  if promise.reminder is :unanswered(tried_on) and today <= tried_on { return false }
  if promise.last_day is some(last) { return days_between(today, last) <= days_before_last }
  days_between(calendar.day_of(promise.made.at), today) >= days_after_undated
}

export query list(user: User, db: State, now: Now) -> List<ListedReminder> {
  claim if succeeds {
    every id: Text {
      (any listed in result { listed.summary.id == id }) == is_listed(db, id, calendar.day_of(now))
    }
  }

  access.permit(user.role, :call_guests)
  today = calendar.day_of(now)
  due(db, today).map(((id, promise)) => listing(db, user.id, id, promise, today))
}

// The soonest last day comes first. Those that have none come after, oldest first.
fn due(db: State, today: Date) -> List<(Text, Promise)> {
  claim every id: Text {
    (any row in result { row.0 == id }) == is_listed(db, id, today)
  }

  found = db.promises.all()
    .to_list()
    .filter(((id, promise)) => { is_due(promise, today) and not holds.is_held(db, id) })

  prove every id: Text {
    if is_listed(db, id, today) {
      any row in found { row.0 == id }
    }
  }

  found.sorted_by(((_, it)) => (it.last_day is none, it.last_day else today, it.made.at))
}

// Returns none unless this evening's reminder is listed, and this person could take it.
pub fn find(db: State, user_id: Str, rank: Int, id: Str, today: Date) -> ListedReminder? {
  claim (result is not none) == (rank >= Role.manager.rank() and is_listed(db, id, today))

  if not access.may(rank, :call_guests) { return none }
  promise = try db.promises.get(id)
  if not is_due(promise, today) or holds.is_held(db, id) { return none }
  listing(db, user_id, id, promise, today)
}

fn listing(db: State, user_id: Str, id: Str, promise: Promise, today: Date) -> ListedReminder {
  claim result.summary.id == id

  ListedReminder {
    summary: summaries.of(db, id, today),
    caller: if promise.reminder is :taken(stamp) { name_of(db, stamp.by) } else { none },
    is_mine: access.has_reminder(user_id, promise),
    last_day: promise.last_day else last_days.from_today(db, today),
  }
}

// This also takes over another manager's, but only from someone who has seen that it's theirs.
export mutation take_reminder(edit db: State, edit tx: Tx, seen: Seen<ListedReminder>) {
  spec is_open = old tx.role >= Role.manager.rank()
    and is_listed(old db, seen.value.summary.id, calendar.day_of(old tx.now))
  claim if is_open
      and (old db).promises.row(seen.value.summary.id)?.reminder is not some(:taken(_)) {
    succeeds
  }

  claim if succeeds { is_open and has_taken(db, old tx, seen.value.summary.id) }
  claim if succeeds {
    db.promises.differs_only_at(old db.promises, seen.value.summary.id)
  }

  id = seen.value.summary.id
  current = to_take(db, tx, id)
  if current.is_mine { return }
  if current.caller is some(caller) {
    seen.check_unchanged(current, "{caller} has just taken this reminder.")
  }

  set_reminder(edit db, edit tx, id, :taken(state.stamp(tx)), :reminder_taken)
}

spec fn has_taken(db: State, tx: Tx, id: Str) -> Bool {
  db.promises.row(id)?.reminder is some(:taken(stamp)) and stamp.by == tx.user_id
}

spec fn may_end(db: State, tx: Tx, id: Str) -> Bool {
  tx.role >= Role.manager.rank()
    and is_listed(db, id, calendar.day_of(tx.now))
    and has_taken(db, tx, id)
}

export mutation put_back(edit db: State, edit tx: Tx, id: Text, was_tried: Bool) {
  claim succeeds == may_end(old db, old tx, id)
  claim if succeeds { db.promises.differs_only_at(old db.promises, id) }

  _ = to_end(db, tx, id)
  if was_tried {
    set_reminder(edit db, edit tx, id, :unanswered(calendar.day_of(tx.now)), :reminder_unanswered)
  } else {
    set_reminder(edit db, edit tx, id, :waiting, :reminder_put_back)
  }
}

export mutation reach(edit db: State, edit tx: Tx, id: Text, last_day: Seen<Date>) {
  claim succeeds
    == (may_end(old db, old tx, id) and match (old db).promises.row(id)?.last_day {
      some(last) => last_day.value == last
      none => days_between(calendar.day_of(old tx.now), last_day.value) == (old db).lifetime
    })

  claim if succeeds { db.promises.row(id)?.last_day == last_day.value }
  claim if succeeds { db.promises.differs_only_at(old db.promises, id) }

  last_days.check_shown(last_day, to_end(db, tx, id).last_day)
  promise = db.promises.get(id) else panic("only a promise has a reminder")

  // A last day that's only given now has its own reminder still to come.
  reminder: Reminder = if promise.last_day is none { :waiting } else { :reached }
  db.promises.put(id, Promise { ..promise, last_day: last_day.value, reminder })
  db.log(edit tx, id, :reminded(last_day.value))
}

fn to_take(db: State, tx: Tx, id: Str) -> ListedReminder {
  access.permit(tx.role, :call_guests)
  find(db, tx.user_id, tx.role, id, calendar.day_of(tx.now))
    else fail calls.invalid("This guest isn't to be reminded now.")
}

fn to_end(db: State, tx: Tx, id: Str) -> ListedReminder {
  current = to_take(db, tx, id)
  caller = current.caller else fail calls.invalid("Take the reminder first.")
  if not current.is_mine { fail calls.invalid("{caller} has this reminder now.") }
  current
}

fn set_reminder(edit db: State, edit tx: Tx, id: Str, reminder: Reminder, event: Event) {
  promise = db.promises.get(id) else panic("only a promise has a reminder")
  db.promises.put(id, Promise { ..promise, reminder })
  db.log(edit tx, id, event)
}
