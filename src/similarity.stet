// What it means for two entries to be similar. Only claims use this, and it shares no comparing
// with comparing.stet, so that a slip there isn't one here too.
import time { days_between }
import ./names { words_of }
import ./numbers
import ./rows { Evening, Guest, Name, Seating }
import ./state { State }

pub spec fn are_similar(db: State, id: Str, other_id: Str) -> Bool {
  any one: Text {
    stands_for(db, id, one) and any other: Text {
      stands_for(db, other_id, other) and are_alike(db, one, other)
    }
  }
}

// An entry stands for itself, and for those that are closed as the same party.
pub spec fn stands_for(db: State, id: Str, member_id: Str) -> Bool {
  member_id == id or db.evenings.row(member_id)?.same_party_as() == id
}

pub spec fn are_alike(db: State, id: Str, other_id: Str) -> Bool {
  (some(one), some(other)) = (db.evenings.row(id), db.evenings.row(other_id)) else return false
  one.named.has(other_id)
    or other.named.has(id)
    or (any named_id in one.named { other.named.has(named_id) })
    or have_matched(db, one, other)
}

pub spec fn have_matched(db: State, one: Evening, other: Evening) -> Bool {
  any ours: Seating {
    one.has_had(ours) and any theirs: Seating {
      other.has_had(theirs) and match_at(db, one.guest_id, ours, other.guest_id, theirs)
    }
  }
}

pub spec fn match_at(
  db: State,
  guest_id: Str,
  ours: Seating,
  other_id: Str,
  theirs: Seating,
) -> Bool {
  is_same_caller = guest_id == other_id or share_a_number(db, guest_id, other_id)
  is_same_table = ours.table_number is not none and ours.table_number == theirs.table_number
  (is_same_caller and -7 < days_between(ours.day, theirs.day) < 7)
    or (ours.day == theirs.day and (is_same_table or share_a_name(db, guest_id, other_id)))
}

spec fn share_a_number(db: State, guest_id: Str, other_id: Str) -> Bool {
  (some(one), some(other)) =
    (db.contacts.row(guest_id), db.contacts.row(other_id)) else return false
  numbers.have_shared(one, other)
}

spec fn share_a_name(db: State, guest_id: Str, other_id: Str) -> Bool {
  (some(one), some(other)) = (db.guests.row(guest_id), db.guests.row(other_id)) else return false
  are_namesakes(one, other)
}

pub spec fn are_namesakes(ours: Guest, theirs: Guest) -> Bool {
  any one in names_of(ours) {
    any other in names_of(theirs) { words_of(one) == words_of(other) }
  }
}

spec fn names_of(guest: Guest) -> [Name] { [guest.name] + guest.former_names }

// ## No correction clears a warning

// Whether a change loses nothing that entries are compared by. `State.rules` has it proved of each.
pub spec fn loses_nothing(before: State, after: State) -> Bool {
  keeps_entries(before, after) and keeps_names(before, after) and keeps_numbers(before, after)
}

spec fn keeps_entries(before: State, after: State) -> Bool {
  every id: Text {
    if before.evenings.row(id) is some(was) {
      after.evenings.row(id) is some(now)
        and now.guest_id == was.guest_id
        and (now.call != was.call or now.same_party_as() == was.same_party_as())
        and (every named_id in was.named { now.named.has(named_id) })
        and every seating: Seating {
          if was.has_had(seating) { now.has_had(seating) }
        }
    }
  }
}

spec fn keeps_names(before: State, after: State) -> Bool {
  every id: Text {
    if before.guests.row(id) is some(was) {
      after.guests.row(id) is some(now) and every name in names_of(was) { names_of(now).has(name) }
    }
  }
}

spec fn keeps_numbers(before: State, after: State) -> Bool {
  every id: Text {
    if before.contacts.row(id) is some(was) {
      after.contacts.row(id) is some(now)
        and every phone in numbers.all_of(was) { numbers.all_of(now).has(phone) }
    }
  }
}

// Only reopening an entry that's closed as the same party can make two entries stop being similar.
pub proof fn entries_stay_similar(before: State, after: State, id: Text, other_id: Text) {
  require loses_nothing(before, after)
  require every closed_id: Text {
    if before.evenings.row(closed_id)?.call is some(:closed(:duplicate)) {
      after.evenings.row(closed_id)?.call is some(:closed(:duplicate))
    }
  }

  claim if are_similar(before, id, other_id) { are_similar(after, id, other_id) }

  prove every one: Text {
    every other: Text {
      if are_alike(before, one, other) { are_alike(after, one, other) }
    }
  } by {
    stay_alike(before, after, one, other)
  }
}

proof fn stay_alike(before: State, after: State, id: Text, other_id: Text) {
  require loses_nothing(before, after)
  claim if are_alike(before, id, other_id) { are_alike(after, id, other_id) }

  (some(one), some(other)) =
    (before.evenings.row(id)?.guest_id, before.evenings.row(other_id)?.guest_id) else return
  prove if share_a_name(before, one, other) { share_a_name(after, one, other) }
  prove if share_a_number(before, one, other) { share_a_number(after, one, other) }
}
