// The rules that every change has to follow. `State.rules` names each one, and has it proved for
// every mutation. The mutations check first, so that they can say what's wrong in their own words.
import server/saved_state { Tx }
import ../share/calendar
import ./roles { Role }
import ./rows { Stamp }
import ./state { State }

fn is_manager(tx: Tx) -> Bool { tx.role >= Role.manager.rank() }

fn is_owner(tx: Tx) -> Bool { tx.role >= Role.owner.rank() }

fn is_own(stamp: Stamp, tx: Tx) -> Bool { stamp.by == tx.user_id and stamp.at == tx.now }

pub fn names_set_by_managers(before: State, after: State, tx: Tx) -> Bool {
  after.names.all_changes(before.names, (user_id, _, _) => user_id == tx.user_id or is_manager(tx))
}

pub fn menu_set_by_owners(before: State, after: State, tx: Tx) -> Bool {
  after.gestures.all_changes(before.gestures, (_, _, _) => is_owner(tx))
}

// ## The book

pub fn guests_corrected_by_managers(before: State, after: State, tx: Tx) -> Bool {
  after.guests.all_old_rows(before.guests, _ => is_manager(tx))
    and after.contacts.all_old_rows(before.contacts, _ => is_manager(tx))
}

pub fn evenings_stay(before: State, after: State, tx: Tx) -> Bool {
  after.evenings.all_changes(before.evenings, (_, was, now) => {
    evening = now else return false
    previous = was else return is_own(evening.recorded, tx)
    evening.guest_id == previous.guest_id and evening.recorded == previous.recorded
  })
}

pub fn evenings_have_happened(before: State, after: State, tx: Tx) -> Bool {
  today = calendar.day_of(tx.now)
  after.evenings.all_new_values(before.evenings, it => it.complaint.day, day => day <= today)
}

pub fn calls_made_by_managers(before: State, after: State, tx: Tx) -> Bool {
  after.evenings.all_changes(before.evenings, (_, was, now) => {
    evening = now else return true
    previous = was else return evening.call is :waiting
    if evening.call == previous.call { return true }
    if evening.call is :taken(stamp) and not is_own(stamp, tx) { return false }
    is_manager(tx)
  })
}

pub fn history_only_grows(before: State, after: State, tx: Tx) -> Bool {
  after.history.all_changes(before.history, (_, was, now) => {
    was is none and now is some(line) and is_own(line.stamp, tx)
  })
}
