// Saying why two entries are similar, or none if they aren't. `why_similar`, `why_alike` and
// `why_match_at` answer to `are_similar`, `are_alike` and `match_at` in similarity.stet.
import ./days
import ./names { words_of }
import ./numbers
import ./parties
import ./rows { Guest, Seating }
import ./similarity { are_alike, are_namesakes, are_similar, match_at }
import ./state { State }

pub type Likeness =
  | same_table
  | same_name
  | same_week
  | same_number
  | before_correction
  | same_party
  | named_the_same
  | through_party

pub fn why_similar(db: State, id: Str, other_id: Str) -> Likeness? {
  claim (result is not none) == are_similar(db, id, other_id)

  if why_alike(db, id, other_id) is some(likeness) { return likeness }
  (ours, theirs) = (parties.members(db, id), parties.members(db, other_id))
  is_linked = ours.any(one => theirs.any(other => {
    (one != id or other != other_id) and why_alike(db, one, other) is not none
  }))

  if is_linked { return :through_party }
  prove every one in ours {
    every other in theirs { not are_alike(db, one, other) }
  }

  none
}

// This goes by every date and table that the entries have had, and every name and number that their
// guests have had, or else a correction would hide one from the other.
fn why_alike(db: State, id: Str, other_id: Str) -> Likeness? {
  claim (result is not none) == are_alike(db, id, other_id)

  (one, other) = (try db.evenings.get(id), try db.evenings.get(other_id))
  if one.named.has(other_id) or other.named.has(id) { return :same_party }
  if one.named.any(named_id => other.named.has(named_id)) { return :named_the_same }
  as_written = why_match_at(db, one.guest_id, [one.seating()], other.guest_id, [other.seating()])
  is_corrected = not one.former_seatings.is_empty() or not other.former_seatings.is_empty()
  if as_written is not none or not is_corrected { return as_written }
  ever = why_match_at(db, one.guest_id, one.seatings(), other.guest_id, other.seatings())
  if ever is none { none } else { :before_correction }
}

fn why_match_at(
  db: State,
  guest_id: Str,
  ours: [Seating],
  other_id: Str,
  theirs: [Seating],
) -> Likeness? {
  claim (result is not none) == any one in ours {
    any other in theirs { match_at(db, guest_id, one, other_id, other) }
  }

  is_close = ours.any(one => theirs.any(other => days.are_within_a_week(one.day, other.day)))
  if not is_close { return none }
  if guest_id == other_id { return :same_week }
  if db.contacts.get(guest_id) is some(our_numbers)
      and db.contacts.get(other_id) is some(their_numbers)
      and numbers.overlap(our_numbers, their_numbers) {
    return :same_number
  }

  if ours.any(one => one.table_number is not none and theirs.has(one)) { return :same_table }
  if not ours.any(one => theirs.any(other => one.day == other.day)) { return none }
  (guest, other_guest) = (try db.guests.get(guest_id), try db.guests.get(other_id))
  if names_overlap(guest, other_guest) { :same_name } else { none }
}

fn names_overlap(ours: Guest, theirs: Guest) -> Bool {
  claim result == are_namesakes(ours, theirs)

  has_had(theirs, ours.name) or ours.former_names.any(name => has_had(theirs, name))
}

fn has_had(guest: Guest, name: Str) -> Bool {
  words = words_of(name)
  words_of(guest.name) == words or guest.former_names.any(it => words_of(it) == words)
}
