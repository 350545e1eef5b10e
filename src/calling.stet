// The managers' calls. A manager takes a call before dialing, so that two of them don't each offer
// the guest something on the phone before either has written it down.
import calls { Seen }
import time
import server/backend { Now, Tx, User }
import ../share/calendar
import ../share/complaints { Closing }
import ./access
import ./candidates
import ./holds
import ./parties
import ./reminders
import ./roles { Role }
import ./rows { Call, Evening, Event }
import ./state { State }
import ./summaries { Summary, summary }

pub data QueuedCall { summary: Summary, is_mine: Bool, days_waiting: Int, unanswered: Int }

// Whoever has waited longest comes first.
export query queue(user: User, db: State, now: Now) -> List<QueuedCall> {
  today = calendar.day_of(now)
  access.open_calls(db, user).map(((id, evening)) => QueuedCall {
    summary: summary(db, id, evening, today),
    is_mine: access.has_call(user.id, evening),
    days_waiting: time.days_between(evening.complaint.day, today),
    unanswered: db.history.all().under(id).values().count(line => line.event is :no_answer),
  })
}

// The promises that are on hold, in the order that their evenings were recorded.
export query held(user: User, db: State, now: Now) -> List<Summary> {
  claim if succeeds {
    every id: Text {
      (any listed in result { listed.id == id }) == not holds.is_free(db, id)
    }
  }

  access.permit(user.role, :call_guests)
  ids = db.promises.all().keys().filter(id => holds.is_held(db, id))
  ids.map(id => summaries.of(db, id, calendar.day_of(now)))
}

// The calls and reminders that nobody has taken, and the promises that are on hold.
export query waiting_count(user: User, db: State, now: Now) -> Int {
  to_call = access.open_calls(db, user).count(((_, evening)) => evening.call is :waiting)
  today = calendar.day_of(now)

  // A promise that's due is either listed or held, and counts once in both cases.
  to_call + db.promises.all().to_list().count(((id, promise)) => {
    (reminders.is_due(promise, today) and promise.reminder is not :taken(_))
      or holds.is_held(db, id)
  })
}

// This also takes over another manager's call, but only from someone who has seen that it's theirs.
export mutation take_call(user: User, edit db: State, edit tx: Tx, seen: Seen<Summary>) {
  claim if old tx.role >= Role.manager.rank()
      and (old db).promises.row(seen.value.id) is none
      and (old db).evenings.row(seen.value.id)?.call is some(:waiting) {
    succeeds
  }

  claim if succeeds {
    db.evenings.row(seen.value.id)?.call is some(:taken(stamp)) and stamp.by == old tx.user_id
  }

  id = seen.value.id
  evening = access.evening_to_call(db, user, tx, id)
  if access.has_call(tx.user_id, evening) { return }
  if evening.call is :closed(_) { fail calls.invalid("This call has been closed.") }
  current = summary(db, id, evening, calendar.day_of(tx.now))
  if current.caller is some(caller) {
    seen.check_unchanged(current, "{caller} has just taken this call.")
  }

  set_call(edit db, edit tx, id, evening, :taken(state.stamp(tx)), :call_taken)
}

export mutation put_back(user: User, edit db: State, edit tx: Tx, id: Text, was_tried: Bool) {
  evening = access.own_call(db, user, tx, id)
  event: Event = if was_tried { :no_answer } else { :call_put_back }
  set_call(edit db, edit tx, id, evening, :waiting, event)
}

// The entries that this one could be closed as the same party as, the nearest in date first.
export query possible_parties(user: User, db: State, now: Now, id: Text) -> List<Summary> {
  access.permit(user.role, :call_guests)
  evening = access.evening(db, user, id)
  found = candidates.dated_within_a_week(db, evening).filter_map(other_id => {
    other = try db.evenings.get(other_id)
    if parties.objection(id, evening, other_id, other) is not none { return none }
    summary(db, other_id, other, calendar.day_of(now))
  })

  found.sorted_by(it => time.days_between(evening.complaint.day, it.complaint.day).abs())
}

spec fn may_name(db: State, id: Str, named_id: Str) -> Bool {
  named_id != id
    and db.evenings.row(id) is some(evening)
    and db.evenings.row(named_id) is some(named)
    and -7 < time.days_between(evening.complaint.day, named.complaint.day) < 7
    and named.call is not :closed(:duplicate | :mistake)
}

// Only a closing as the same party reads `same_party_as`.
export mutation close(
  user: User,
  edit db: State,
  edit tx: Tx,
  id: Text,
  closing: Closing,
  same_party_as: Text? = none,
) {
  claim succeeds
    == (access.has_open_call(old db, old tx, id)
      and (if closing is :duplicate {
        same_party_as is some(named_id) and may_name(old db, id, named_id)
      })
      and (if closing is :duplicate | :mistake {
        every other_id: Text { (old db).evenings.row(other_id)?.same_party_as() != id }
      }))

  claim if succeeds and closing is :duplicate {
    db.evenings.row(id)?.same_party_as() == same_party_as
  }

  var evening = access.own_call(db, user, tx, id)
  if not closing.was_real { parties.check_is_not_named(db, id) }
  if closing is :duplicate {
    named_id =
      same_party_as else fail calls.invalid("Choose the other entry.", field: "same_party_as")
    if parties.objection(id, evening, named_id, access.evening(db, user, named_id))
        is some(reason) {
      fail calls.invalid(reason, field: "same_party_as")
    }

    evening.named.push(named_id)
  }

  set_call(edit db, edit tx, id, evening, :closed(closing), :closed(closing))
}

export mutation reopen(user: User, edit db: State, edit tx: Tx, id: Text) {
  evening = access.evening_to_call(db, user, tx, id)
  if evening.call is not :closed(_) { fail calls.invalid("This call is already open.") }
  set_call(edit db, edit tx, id, evening, :waiting, :reopened)
}

fn set_call(edit db: State, edit tx: Tx, id: Str, evening: Evening, call: Call, event: Event) {
  db.evenings.put(id, Evening { ..evening, call })
  db.log(edit tx, id, event)
}
