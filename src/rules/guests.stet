// Guests, and their names and numbers.
part of rules

pub fn keep_guest_rules(before: State, after: State, edit tx: Tx) {
  kept_guests = tx.keeps_rule(
    "only a manager can correct a guest",
    guests_corrected_by_managers(before, after, tx),
  )
  proved require kept_guests

  kept_past = tx.keeps_rule(
    "a guest stays in the book, with every name and number that they've had",
    guests_keep_their_past(before, after),
  )
  proved require kept_past
}

pub fn keep_guest_invariants(before: State, after: State, edit checks: Checks) {
  kept_references = checks.keeps_rule(
    "every evening has a guest, whose number is sealed for the managers",
    evenings_have_guests(before, after),
  )
  proved require kept_references
}

fn guests_corrected_by_managers(before: State, after: State, tx: Tx) -> Bool {
  after.guests.all_old_rows(before.guests, _ => is_manager(tx))
    and after.contacts.all_old_rows(before.contacts, _ => is_manager(tx))
}

// Otherwise a correction could hide an evening's gesture from a second entry for that evening.
fn guests_keep_their_past(before: State, after: State) -> Bool {
  keep_names = after.guests.all_changes(before.guests, (_, was, now) => {
    previous = was else return true
    guest = now else return false
    (guest.name == previous.name or guest.former_names.has(previous.name))
      and previous.former_names.all(name => guest.former_names.has(name))
  })

  keep_numbers = after.contacts.all_changes(before.contacts, (_, was, now) => {
    previous = was else return true
    now is some(contact) and numbers.are_kept(previous, contact)
  })

  keep_names and keep_numbers
}

// An evening is compared with the others by its guest's name and number.
fn evenings_have_guests(before: State, after: State) -> Bool {
  after.evenings.all_new_values(before.evenings, it => it.guest_id, id => after.contacts.has(id))
    and after.contacts.all_changes(
      before.contacts,
      (id, _, now) => now is some(contact) and contact.owner == "managers" and after.guests.has(id),
    )
    and after.guests.all_changes(before.guests, (_, _, now) => now is not none)
}
