// Who may see and do what. Queries and mutations get their rows from these functions, and don't
// test the user themselves. A `rank` is `user.role` in a query, and `tx.role` in a mutation.
import calls
import time { Date, YearMonth }
import server/backend { Tx, User }
import server/private_rows
import ../share/calendar { day_text }
import ../share/money { Pesos }
import ../share/permissions { Permission }
import ../share/phones { Phone }
import ./account { name_of }
import ./numbers
import ./roles { Role }
import ./rows { Evening, Gesture, Guest, Honor, Month, Promise, Stamp }
import ./state { State }

table lowest_role(permission: Permission) -> Role {
  :call_guests or :see_money or :invite_hosts => :manager
  :set_budget or :set_lifetime or :give_roles => :owner
}

table refusal(permission: Permission) -> Str {
  :call_guests or :invite_hosts => "Only a manager can do that."
  :see_money                    => "Only managers and owners can see the money."
  :set_budget                   => "Only an owner can change the budget or the menu."
  :set_lifetime                 => "Only an owner can change how long promises last."
  :give_roles                   => "Only an owner can give someone a role."
}

pub fn may(rank: Int, permission: Permission) -> Bool { rank >= lowest_role(permission).rank() }

// A host has none of the permissions, and a manager can't raise their own budget or role.
claim every permission: Permission { not may(Role.host.rank(), permission) }
claim not may(Role.manager.rank(), :set_budget) and not may(Role.manager.rank(), :give_roles)
claim not may(Role.manager.rank(), :set_lifetime)

pub fn permit(rank: Int, permission: Permission) {
  if not may(rank, permission) { fail calls.forbidden(refusal(permission)) }
}

// ## The book
// Everyone who has been invited may read all of it, apart from phone numbers, costs and a
// story's old text.

pub fn evening(db: State, _user: User, id: Str) -> Evening {
  db.evenings.get(id) else fail calls.not_found("That evening isn't in the book.")
}

// The newest come first.
pub fn evenings(db: State, _user: User) -> List<(Text, Evening)> {
  db.evenings.all_by(it => it.day).reversed().to_list()
}

pub fn evenings_as_recorded(db: State, _user: User) -> List<(Text, Evening)> {
  db.evenings.all().to_list()
}

pub fn guest(db: State, _user: User, id: Str) -> Guest {
  db.guests.get(id) else fail calls.not_found("That guest isn't in the book.")
}

// The newest come first.
pub fn evenings_of(db: State, user: User, guest_id: Str) -> List<(Text, Evening)> {
  claim succeeds == (db.guests.row(guest_id) is not none)
  claim if succeeds {
    every (id, evening) in result {
      db.evenings.row(id) == evening and evening.guest_id == guest_id
    }
  }

  claim if succeeds {
    every id: Text {
      if db.evenings.row(id)?.guest_id == guest_id {
        any found in result { found.0 == id }
      }
    }
  }

  _ = guest(db, user, guest_id)
  theirs = db.evenings.all_with_key(it => it.guest, guest_id).to_list()
  theirs.sorted_by(((_, evening)) => evening.complaint.day).reversed()
}

// A story may have been corrected to take a phone number out of it.
pub fn may_read_old_stories(user: User) -> Bool { may(user.role, :call_guests) }

// Whether this person may correct something that was recorded with `stamp`.
pub fn may_amend(user_id: Str, rank: Int, stamp: Stamp) -> Bool {
  stamp.by == user_id or may(rank, :call_guests)
}

pub fn permit_amending(tx: Tx, stamp: Stamp) {
  if not may_amend(tx.user_id, tx.role, stamp) {
    fail calls.forbidden("Only a manager, or whoever recorded this, can change it.")
  }
}

// ## Calls

pub fn has_call(user_id: Str, evening: Evening) -> Bool {
  evening.call is :taken(stamp) and stamp.by == user_id
}

// The evenings that have no gesture and aren't closed, oldest first.
pub fn open_calls(db: State, user: User) -> List<(Text, Evening)> {
  permit(user.role, :call_guests)
  by_day = db.evenings.all_by(it => it.day).to_list()
  by_day.filter(((id, evening)) => evening.call is not :closed(_) and not db.promises.has(id))
}

// An evening's call is over once it has its gesture.
pub fn evening_to_call(db: State, user: User, tx: Tx, id: Str) -> Evening {
  permit(tx.role, :call_guests)
  if db.promises.get(id) is some(promise) {
    fail calls.invalid(
      "{name_of(db, promise.made.by)} has already promised “{promise.name}” for this evening, and an evening gets one gesture."
    )
  }

  evening(db, user, id)
}

// Whether the caller is a manager who has this evening's call, which has led to no gesture yet.
pub spec fn has_open_call(db: State, tx: Tx, id: Str) -> Bool {
  tx.role >= Role.manager.rank()
    and db.promises.row(id) is none
    and db.evenings.row(id)?.call is some(:taken(caller))
    and caller.by == tx.user_id
}

pub fn own_call(db: State, user: User, tx: Tx, id: Str) -> Evening {
  found = evening_to_call(db, user, tx, id)
  match found.call {
    :taken(stamp) if stamp.by == tx.user_id => found
    :taken(stamp) => fail calls.invalid("{name_of(db, stamp.by)} has this call now.")
    :waiting => fail calls.invalid("Take the call first.")
    :closed(_) => fail calls.invalid("This call has been closed.")
  }
}

// ## Promises

// Whoever is on duty may honor a promise, but only one of them, and only a manager once it's
// lapsed.
pub fn may_honor(rank: Int, promise: Promise, today: Date) -> Bool {
  promise.honored is none and (may(rank, :call_guests) or not promise.is_lapsed(today))
}

pub fn promise_to_honor(db: State, tx: Tx, id: Str) -> Promise {
  claim succeeds
    == (db.promises.row(id) is some(saved) and may_honor(tx.role, saved, calendar.day_of(tx.now)))

  promise = db.promises.get(id)
    else fail calls.invalid("There's no promise for this evening now. Ask a manager.")
  if promise.honored is some(honor) {
    (day, host) = (day_text(honor.day), name_of(db, honor.recorded.by))
    fail calls.invalid(
      "“{promise.name}” was already honored on {day}, by {host}. Don't give it again."
    )
  }

  if not may_honor(tx.role, promise, calendar.day_of(tx.now)) {
    fail calls.invalid("“{promise.name}” has lapsed. Ask a manager.")
  }

  promise
}

pub fn promise_to_correct(db: State, tx: Tx, id: Str) -> (Promise, Honor) {
  promise = db.promises.get(id) else fail calls.invalid("There's no promise for this evening.")
  honor = promise.honored
    else fail calls.invalid("“{promise.name}” hasn't been honored, so it has no day to correct.")
  if not may_amend(tx.user_id, tx.role, honor.recorded) {
    fail calls.forbidden("Only a manager, or whoever marked it honored, can correct the day.")
  }

  (promise, honor)
}

pub fn has_reminder(user_id: Str, promise: Promise) -> Bool {
  promise.reminder is :taken(stamp) and stamp.by == user_id
}

pub fn may_take_back(user_id: Str, rank: Int, promise: Promise) -> Bool {
  is_theirs = may(rank, :call_guests) and promise.made.by == user_id
  promise.honored is none and (is_theirs or may(rank, :set_budget))
}

pub fn promise_to_take_back(db: State, tx: Tx, id: Str) -> Promise {
  permit(tx.role, :call_guests)
  promise = db.promises.get(id) else fail calls.invalid("That promise has already been taken back.")
  if promise.honored is not none {
    fail calls.invalid("That gesture has been honored, so it stays.")
  }

  if not may_take_back(tx.user_id, tx.role, promise) {
    fail calls.forbidden("Only the manager who made a promise, or an owner, can take it back.")
  }

  promise
}

// ## Phone numbers

// This is the only way to the number in a guest's row, as the claims in main.stet show.
pub fn phone(db: State, rank: Int, guest_id: Str) -> Phone? {
  claim if result is not none { rank >= Role.manager.rank() }

  if not may(rank, :call_guests) { return none }
  contact = try db.contacts.get(guest_id)
  contact.read(private_rows.read_as(numbers.owner))?.phone
}

// ## Money

pub fn menu(db: State, user: User) -> List<(Text, Gesture)> {
  permit(user.role, :see_money)
  db.gestures.all().to_list()
}

pub fn gesture(db: State, rank: Int, id: Str) -> Gesture {
  permit(rank, :see_money)
  db.gestures.get(id) else fail calls.not_found("That gesture isn't on the menu.")
}

pub fn month(db: State, rank: Int, wanted: YearMonth) -> Month {
  permit(rank, :see_money)
  db.month(wanted)
}

pub fn promises(db: State, user: User) -> List<(Text, Promise)> {
  permit(user.role, :see_money)
  db.promises.all().to_list()
}

pub fn promises_in(db: State, user: User, wanted: YearMonth) -> List<(Text, Promise)> {
  promises(db, user).filter(((_, promise)) => promise.month == wanted)
}

pub fn cost(db: State, user: User, evening_id: Str) -> Pesos? {
  claim if result is not none { user.role >= Role.manager.rank() }

  if may(user.role, :see_money) { db.promises.get(evening_id)?.cost } else { none }
}
