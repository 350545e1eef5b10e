// Promising a gesture, freeing it, honoring it, and taking back a slip. The store's rules would all
// hold if every call were refused, so each mutation claims exactly when it's accepted.
import calls { Seen }
import time { Date, days_between }
import server/backend { Tx, User }
import ../share/calendar { day_text }
import ./access
import ./budget
import ./confirming
import ./days
import ./holds
import ./last_days
import ./menu { MenuItem }
import ./roles { Role }
import ./rows { Honor, Promise }
import ./similarity { are_similar }
import ./state { State }
import ./summaries { Summary, summary }

fn can_afford(db: State, gesture_id: Str, now: Moment) -> Bool {
  gesture = db.gestures.get(gesture_id) else return false
  month = db.month(calendar.month_of(now))
  gesture.is_offered and month.promised + gesture.cost <= month.budget
}

export mutation make(
  user: User,
  edit db: State,
  edit tx: Tx,
  id: Text,
  offers: Seen<List<MenuItem>>,
  last_day: Seen<Date>,
  gesture_id: Text,
  set_apart: List<Text>,
) {
  claim succeeds
    == (access.has_open_call(old db, old tx, id)
      and confirming.are_confirmed(old db, id, set_apart)
      and user.role >= Role.manager.rank()
      and offers.value == menu.items(old db, user)
      and days_between(calendar.day_of(old tx.now), last_day.value) == (old db).lifetime
      and can_afford(old db, gesture_id, old tx.now))
  claim if succeeds {
    db.promises.row(id) is some(saved)
      and saved.gesture_id == gesture_id
      and saved.last_day == last_day.value
      and every other_id in saved.set_apart { set_apart.has(other_id) }
  }

  claim if succeeds { db.promises.differs_only_at(old db.promises, id) }

  _ = access.own_call(db, user, tx, id)
  confirmed = confirming.set_apart(db, id, set_apart)
  offers.check_unchanged(
    menu.items(db, user),
    "The owner has just changed the menu. Look at it again.",
  )
  last_days.check_shown(last_day, last_days.from_today(db, calendar.day_of(tx.now)))
  gesture = access.gesture(db, tx.role, gesture_id)
  if not gesture.is_offered { fail calls.invalid("“{gesture.name}” is no longer offered.") }

  month = calendar.month_of(tx.now)
  budget.charge(edit db, tx.role, month, gesture.cost)
  db.promises.insert(id, Promise {
    gesture_id,
    name: gesture.name,
    cost: gesture.cost,
    month,
    made: state.stamp(tx),
    set_apart: confirmed,
    last_day: last_day.value,
  })

  if not confirmed.is_empty() { db.log(edit tx, id, :set_apart) }
  db.log(edit tx, id, :promised(gesture.name))
}

// `set_apart` has the ids of the entries that the manager says were another occasion.
export mutation free(edit db: State, edit tx: Tx, id: Text, set_apart: List<Text>) {
  claim succeeds
    == (old tx.role >= Role.manager.rank()
      and not holds.is_free(old db, id)
      and every other_id: Text {
        if holds.is_held_by(old db, id, other_id) { set_apart.has(other_id) }
      })

  claim if succeeds {
    (old db).promises.row(id) is some(was)
      and db.promises.row(id) is some(saved)
      and every other_id: Text {
        saved.set_apart.has(other_id)
          == (was.set_apart.has(other_id) or holds.is_held_by(old db, id, other_id))
      }
  }

  claim if succeeds { db.promises.differs_only_at(old db.promises, id) }

  access.permit(tx.role, :call_guests)
  holders = holds.holders(db, id)
  if holders.is_empty() { fail calls.invalid("This promise is no longer on hold.") }
  if holders.first_where(other_id => not set_apart.has(other_id)) is some(other_id) {
    fail calls.invalid(
      "{confirming.warning(db, other_id)} Confirm that it isn't, or take a promise back."
    )
  }

  promise = db.promises.get(id) else panic("only a promise is held")
  db.promises.put(id, Promise { ..promise, set_apart: promise.set_apart + holders })
  db.log(edit tx, id, :set_apart)
}

export mutation honor(user: User, edit db: State, edit tx: Tx, seen: Seen<Summary>, day: Date) {
  claim succeeds
    == ((old db).promises.row(seen.value.id) is some(saved)
      and saved.honored is none
      and holds.is_free(old db, seen.value.id)
      and calendar.day_of(saved.made.at) <= day <= calendar.day_of(old tx.now)
      and (if saved.renewed is some(renewal) { calendar.day_of(renewal.at) <= day })
      and (if saved.last_day is some(last) {
        day <= last and (calendar.day_of(old tx.now) <= last or old tx.role >= Role.manager.rank())
      })
      and summaries.is_current(old db, seen.value, calendar.day_of(old tx.now)))
  claim if succeeds { db.promises.row(seen.value.id)?.honored?.day == day }
  claim if succeeds { db.promises.differs_only_at(old db.promises, seen.value.id) }

  id = seen.value.id
  promise = access.promise_to_honor(db, tx, id)
  if holds.is_held(db, id) {
    fail calls.invalid(
      "“{promise.name}” is on hold, since this evening may have another gesture. Ask a manager."
    )
  }

  current = summary(db, id, access.evening(db, user, id), calendar.day_of(tx.now))
  seen.check_unchanged(
    current,
    "This promise has changed, and it's now “{promise.name}” for {current.guest.name}. Cancel, and open it again.",
  )
  check_day(promise, day, tx.now)
  db.promises.put(id, Promise { ..promise, honored: Honor { day, recorded: state.stamp(tx) } })
  db.log(edit tx, id, :honored(day))

  // So the hold that was looked for above covers each entry that's similar now.
  prove every other_id: Text {
    are_similar(db, id, other_id) == are_similar(old db, id, other_id)
  }
}

// Refuses a day that this gesture can't be honored for.
pub fn check_day(promise: Promise, day: Date, now: Moment) {
  days.check_has_come(day, now)
  if promise.renewed is some(renewal) and day < calendar.day_of(renewal.at) {
    renewed_on = day_text(calendar.day_of(renewal.at))
    fail calls.invalid("It was only renewed on {renewed_on}.", field: "day")
  }

  promised_on = calendar.day_of(promise.made.at)
  if day < promised_on {
    fail calls.invalid("It was only promised on {day_text(promised_on)}.", field: "day")
  }

  if promise.last_day is some(last) and day > last {
    fail calls.invalid("Its last day was {day_text(last)}.", field: "day")
  }
}

// The cost goes back to the month that paid for it, and the call to the manager who had it.
export mutation take_back(user: User, edit db: State, edit tx: Tx, seen: Seen<Summary>) {
  claim succeeds
    == ((old db).promises.row(seen.value.id) is some(saved)
      and saved.honored is none
      and (old tx.role >= Role.owner.rank()
        or (old tx.role >= Role.manager.rank() and saved.made.by == old tx.user_id))
      and summaries.is_current(old db, seen.value, calendar.day_of(old tx.now)))
  claim if succeeds { db.promises.row(seen.value.id) is none }
  claim if succeeds { db.promises.differs_only_at(old db.promises, seen.value.id) }

  id = seen.value.id
  promise = access.promise_to_take_back(db, tx, id)
  seen.check_unchanged(summary(db, id, access.evening(db, user, id), calendar.day_of(tx.now)))
  budget.refund(edit db, promise)
  db.promises.remove(id)
  db.log(edit tx, id, :taken_back(promise.name))
}
