// What the front desk needs when a guest walks in.
import time { Date }
import server/backend { Now, User }
import ../share/calendar
import ./access
import ./holds
import ./names { words_of }
import ./phone_book
import ./state { State }
import ./summaries { GuestName, Summary }

// The newest of the evenings that match, and how many match in all.
pub data Shelf { newest: List<Summary>, total: Int, companions: List<Companion> }

// A guest whom a search found, but whose entry is closed as the same party as this evening.
pub data Companion { evening_id: Text, guest: GuestName }

// `lapsed` and `others` are only filled by a search, so that a host has an answer for any guest.
// `held` has the ids of those in `promised.newest` that can't be honored for now.
pub data Desk {
  today: Date,
  promised: Shelf,
  held: List<Text>,
  lapsed: Shelf,
  honored: Shelf,
  others: Shelf,
}

const shelf_size = 12

export query look_up(user: User, db: State, now: Now, search: Text) -> Desk {
  today = calendar.day_of(now)
  is_searching = not search.is_blank()
  var found = matching(db, user, search, today)
  companions = if is_searching { replace_closed(db, edit found, today) } else { [] }
  promised = shelf(found, companions, it => it.stage is :promised)
  Desk {
    today,
    held: promised.newest.map(it => copy it.id).filter(id => holds.is_held(db, id)),
    promised,
    lapsed: shelf(found, companions, it => is_searching and it.stage is :lapsed),
    honored: shelf(found, companions, it => it.stage is :honored),
    others: shelf(
      found,
      companions,
      it => is_searching and it.stage is not :promised | :lapsed | :honored,
    ),
  }
}

// Each entry that's closed as the same party gives its place to the one that it names, which has
// the party's gesture. Returns whose entries those were.
fn replace_closed(db: State, edit found: List<Summary>, today: Date) -> List<Companion> {
  var companions = Set<Companion>()
  for edit entry in found {
    if entry.closing is not some(:duplicate) { continue }
    named = summaries.of(db, db.evenings.get(entry.id)?.same_party_as() else continue, today)
    if named.guest.id != entry.guest.id {
      companions.put(Companion { evening_id: named.id, guest: entry.guest })
    }

    entry = named
  }

  var seen = Set<Text>()
  found.retain(it => seen.add(it.id))
  found.sort_with(
    (one, other) => (one.complaint.day, one.id[..]) > (other.complaint.day, other.id[..])
  )
  companions.into_list()
}

fn shelf(found: [Summary], companions: [Companion], belongs: fn(Summary) -> Bool) -> Shelf {
  var newest = found.filter(belongs)
  total = newest.size
  newest.truncate(shelf_size)
  on_cards = companions.filter(companion => newest.any(it => it.id == companion.evening_id))
  Shelf { newest, total, companions: on_cards }
}

// Finds evenings by any words of the guest's name, by their whole number or by its last four
// digits. The newest come first.
pub fn matching(db: State, user: User, search: Str, today: Date) -> List<Summary> {
  by_number = phone_book.search(db, search)
  words = Set.of(words_of(search))  // so that repeating a word adds no work
  access.evenings(db, user).filter_map(((id, evening)) => {
    guest = summaries.guest_name(db, evening.guest_id)
    is_match = by_number.has(guest.id) or has_words(guest, words)
    if is_match { summaries.summary(db, id, evening, today) } else { none }
  })
}

// A word may be just a part of one in the name, since the desk searches as the host types.
fn has_words(guest: GuestName, words: Set<Text>) -> Bool {
  if words.is_empty() { return true }
  name = words_of(guest.name).join(" ")
  words.all(word => word == guest.last_four or name.contains(word))
}
