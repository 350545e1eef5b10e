// What the front desk needs when a guest walks in.
import time { Date }
import server/backend { Now, User }
import ../share/calendar
import ./access
import ./holds
import ./names { words_of }
import ./state { State }
import ./summaries { GuestName, Summary }

// The newest of the evenings that match, and how many match in all.
pub data Shelf { newest: List<Summary>, total: Int }

// `lapsed` and `others` are only filled by a search, so that a host has an answer for any guest.
// `held` has the ids of those in `promised.newest` that can't be honored for now.
pub data Desk {
  today: Date,
  promised: Shelf,
  held: List<Text>,
  lapsed: Shelf,
  honored: Shelf,
  others: Shelf,
}

const shelf_size = 12

export query look_up(user: User, db: State, now: Now, search: Text) -> Desk {
  today = calendar.day_of(now)
  found = matching(db, user, search, today)
  is_searching = not search.is_blank()
  promised = shelf(found, it => it.stage is :promised)
  Desk {
    today,
    held: promised.newest.map(it => copy it.id).filter(id => holds.is_held(db, id)),
    promised,
    lapsed: shelf(found, it => is_searching and it.stage is :lapsed),
    honored: shelf(found, it => it.stage is :honored),
    others: shelf(found, it => is_searching and it.stage is not :promised | :lapsed | :honored),
  }
}

fn shelf(found: [Summary], belongs: fn(Summary) -> Bool) -> Shelf {
  var newest = found.filter(belongs)
  total = newest.size
  newest.truncate(shelf_size)
  Shelf { newest, total }
}

// Finds evenings by any words of the guest's name, by their whole number or by its last four
// digits. The newest come first.
pub fn matching(db: State, user: User, search: Str, today: Date) -> List<Summary> {
  by_number = access.guests_with_number(db, user, search)
  words = Set.of(words_of(search))  // so that repeating a word adds no work
  access.evenings(db, user).filter_map(((id, evening)) => {
    guest = summaries.guest_name(db, evening.guest_id)
    is_match = by_number.has(guest.id) or has_words(guest, words)
    if is_match { summaries.summary(db, id, evening, today) } else { none }
  })
}

// A word may be just a part of one in the name, since the desk searches as the host types.
fn has_words(guest: GuestName, words: Set<Text>) -> Bool {
  if words.is_empty() { return true }
  name = words_of(guest.name).join(" ")
  words.all(word => word == guest.last_four or name.contains(word))
}
