// What the front desk needs when a guest walks in.
import time { Date }
import server/backend { Now, User }
import ../share/calendar
import ./holds
import ./rows { Evening }
import ./searching
import ./state { State }
import ./summaries { GuestName, Summary, summary }

// The newest of the evenings that match, and how many match in all.
pub data Shelf { newest: List<Summary>, total: Int, companions: List<Companion> }

// A guest whom a search found, but whose entry is closed as the same party as this evening.
pub data Companion { evening_id: Text, guest: GuestName }

// `lapsed` and `others` are only filled by a search, so that a host has an answer for any guest.
// `held` has the ids of those in `promised.newest` that can't be honored for now.
pub data Desk {
  today: Date,
  promised: Shelf,
  held: List<Text>,
  lapsed: Shelf,
  honored: Shelf,
  others: Shelf,
}

const shelf_size = 12

export query look_up(user: User, db: State, now: Now, search: Text) -> Desk {
  today = calendar.day_of(now)
  is_searching = not search.is_blank()
  found = searching.matching(db, user, search)
  (cards, companions) = if is_searching {
    (by_party(db, found, today), companions_in(db, found))
  } else {
    (found.map(((id, evening)) => summary(db, id, evening, today)), List<Companion>())
  }

  promised = shelf(cards, companions, it => it.stage is :promised)
  Desk {
    today,
    held: promised.newest.map(it => copy it.id).filter(id => holds.is_held(db, id)),
    promised,
    lapsed: shelf(cards, companions, it => is_searching and it.stage is :lapsed),
    honored: shelf(cards, companions, it => it.stage is :honored),
    others: shelf(
      cards,
      companions,
      it => is_searching and it.stage is not :promised | :lapsed | :honored,
    ),
  }
}

// An entry that's closed as the same party is shown as the one that it names, which has the party's
// gesture. The newest come first.
fn by_party(db: State, found: [(Text, Evening)], today: Date) -> List<Summary> {
  ids = Set.of(found.map(((id, evening)) => evening.same_party_as() else id))
  var cards = ids.into_list().map(id => summaries.of(db, id, today))
  cards.sort_with(is_newer)
  cards
}

// The book's own order, in which a day's entries go by when they were recorded.
fn is_newer(one: Summary, other: Summary) -> Bool {
  (one.complaint.day, one.id[..]) > (other.complaint.day, other.id[..])
}

// The guests whose entries are shown as another guest's.
fn companions_in(db: State, found: [(Text, Evening)]) -> List<Companion> {
  companions = found.filter_map(((_, evening)) => {
    evening_id = try evening.same_party_as()
    if db.evenings.get(evening_id)?.guest_id == evening.guest_id { return none }
    Companion { evening_id, guest: summaries.guest_name(db, evening.guest_id) }
  })

  Set.of(companions).into_list()
}

fn shelf(cards: [Summary], companions: [Companion], belongs: fn(Summary) -> Bool) -> Shelf {
  var newest = cards.filter(belongs)
  total = newest.size
  newest.truncate(shelf_size)
  on_cards = companions.filter(companion => newest.any(it => it.id == companion.evening_id))
  Shelf { newest, total, companions: on_cards }
}
