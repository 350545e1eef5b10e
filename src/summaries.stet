// What every screen shows of a bad evening. Hosts get these, so they hold no cost or whole number.
import fields
import time { Date }
import ../share/calendar
import ../share/complaints { Closing, Complaint }
import ../share/stages { Stage }
import ./account { name_of }
import ./progress { Returns }
import ./rows { Evening, Promise }
import ./state { State }
import ./won_back

pub data Summary {
  key id: Text,
  guest: GuestName,
  complaint: Complaint,
  stage: Stage,
  caller: Text?,  // the manager who has the call
  closing: Closing?,
  gesture: PromisedGesture?,
}

pub Summary is fields.Fields

pub data GuestName { id: Text, name: Text, last_four: Text }

pub data PromisedGesture {
  name: Text,
  promised_by: Text,
  promised_on: Date,
  renewed_on: Date?,
  last_day: Date?,
  honored_on: Date?,
  won_back_on: Date?,
}

pub fn summary(db: State, id: Str, evening: Evening, today: Date) -> Summary {
  proved require db.evenings.row(id) == evening
  claim result.id == id and result.guest.id == evening.guest_id
  claim (result.stage is :lapsed) == has_lapsed(db, id, today)
  claim result.gesture?.last_day == db.promises.row(id)?.last_day
  claim (result.stage is :won_back) == won_back.after(db, id)
  claim if result.gesture?.won_back_on is some(first) {
    won_back.by_visit(db, id, evening.guest_id, first)
  }

  claim every day: Date {
    if won_back.by_visit(db, id, evening.guest_id, day) {
      result.gesture?.won_back_on is some(first) and first <= day
    }
  }

  promise = db.promises.get(id)
  returns = returns_of(db, evening.guest_id)
  Summary {
    id,
    guest: guest_name(db, evening.guest_id),
    complaint: evening.complaint,
    stage: progress.stage_of(evening.call, promise, returns, today),
    caller: if evening.call is :taken(stamp) { name_of(db, stamp.by) } else { none },
    closing: if evening.call is :closed(closing) { closing } else { none },
    gesture: promise.map(made => promised_gesture(db, made, returns)),
  }
}

// This is for an id that the book itself gave.
pub fn of(db: State, id: Str, today: Date) -> Summary {
  claim result.id == id

  summary(db, id, db.evenings.get(id) else panic("an evening is never removed"), today)
}

// Whether this evening has a promise that's still unhonored now that its last day is over.
pub spec fn has_lapsed(db: State, id: Str, today: Date) -> Bool {
  db.promises.row(id) is some(promise)
    and promise.honored is none
    and promise.last_day is some(last)
    and today > last
}

// Whether a screen that shows this is up to date.
pub spec fn is_current(db: State, shown: Summary, today: Date) -> Bool {
  db.evenings.row(shown.id) is some(evening) and shown == summary(db, shown.id, evening, today)
}

pub fn guest_name(db: State, id: Str) -> GuestName {
  guest = db.guests.get(id) else panic("a guest is never removed")
  GuestName { id, name: guest.name, last_four: guest.last_four }
}

fn promised_gesture(db: State, promise: Promise, returns: Returns) -> PromisedGesture {
  honored_on = promise.honored?.day
  PromisedGesture {
    name: promise.name,
    promised_by: name_of(db, promise.made.by),
    promised_on: calendar.day_of(promise.made.at),
    renewed_on: promise.renewed.map(stamp => calendar.day_of(stamp.at)),
    last_day: promise.last_day,
    honored_on,
    won_back_on: if honored_on is some(day) { returns.won_back_on(day) } else { none },
  }
}

pub fn returns_of(db: State, guest_id: Str) -> Returns {
  claim every day: Date {
    result.paid_days.has(day) == (db.visits.row((guest_id, day)) is not none)
  }

  claim every day: Date {
    result.gesture_days.has(day) == won_back.had_gesture_on(db, guest_id, day)
  }

  evening_ids = db.evenings.all_with_key(it => it.guest, guest_id).keys()
  prove every id in evening_ids { db.evenings.row(id)?.guest_id == guest_id }
  Returns {
    paid_days: db.visits.all().under(guest_id).keys().map(key => key.1),
    gesture_days: evening_ids.filter_map(id => db.promises.get(id)?.honored?.day),
  }
}
