// Gathering the entries that are worth comparing with one, so that nothing has to read the whole
// book. Each list may have too many, but claims to miss none that similarity.stet would pick.
import time { Date, days_between }
import ./days
import ./parties
import ./rows { Evening, Seating }
import ./similarity { are_alike, are_similar, stands_for }
import ./state { State }

pub fn maybe_similar(db: State, id: Str) -> List<Text> {
  claim every other_id: Text {
    if are_similar(db, id, other_id) { result.has(other_id) }
  }

  found = parties.members(db, id).flat_map(member => maybe_alike(db, member))
  prove every member: Text {
    every other_id: Text {
      if stands_for(db, id, member) and are_alike(db, member, other_id) { found.has(other_id) }
    }
  }

  without_repeats(found + named_by(db, found))
}

fn maybe_alike(db: State, id: Str) -> List<Text> {
  claim every other_id: Text {
    if are_alike(db, id, other_id) { result.has(other_id) }
  }

  evening = db.evenings.get(id) else return []
  dated_within_a_week(db, evening)
    + evening.named
    + parties.ever_closed_into(db, id)
    + party_mates(db, evening)
}

// Returns the ids of the entries that these are closed as the same party as.
fn named_by(db: State, ids: [Text]) -> List<Text> {
  claim every id in ids {
    if db.evenings.row(id)?.same_party_as() is some(named_id) { result.has(named_id) }
  }

  ids.filter_map(id => db.evenings.get(id)?.same_party_as())
}

// Returns the ids of the entries that have named one that this has named.
fn party_mates(db: State, evening: Evening) -> List<Text> {
  claim every id: Text {
    every named_id in evening.named {
      if db.evenings.row(id) is some(other) and other.named.has(named_id) { result.has(id) }
    }
  }

  evening.named.flat_map(named_id => parties.ever_closed_into(db, named_id))
}

// Returns the ids of the evenings that have been less than a week from this one, by any dates.
// `match_at` holds of no others.
pub fn dated_within_a_week(db: State, evening: Evening) -> List<Text> {
  claim every id: Text {
    every ours: Seating {
      every day: Date {
        if evening.has_had(ours)
            and was_dated(db, id, day)
            and -7 < days_between(ours.day, day) < 7 {
          result.has(id)
        }
      }
    }
  }

  dates = without_repeats(evening.seatings().flat_map(it => days.within_a_week_of(it.day)))
  prove every ours: Seating {
    every day: Date {
      if evening.has_had(ours) and -7 < days_between(ours.day, day) < 7 { dates.has(day) }
    }
  }

  without_repeats(ever_dated(db, dates))
}

fn ever_dated(db: State, dates: [Date]) -> List<Text> {
  claim every id: Text {
    every day in dates {
      if was_dated(db, id, day) { result.has(id) }
    }
  }

  var ids = List<Text>()
  for done, day in dates {
    invariant every id: Text {
      every i in 0..done {
        if was_dated(db, id, dates[i]) { ids.has(id) }
      }
    }

    ids += db.evenings.all_with_key(it => it.any_day, day).keys()
  }

  ids
}

spec fn was_dated(db: State, id: Str, day: Date) -> Bool {
  db.evenings.row(id) is some(evening)
    and any seating: Seating { evening.has_had(seating) and seating.day == day }
}

fn without_repeats<T: Key + Copy>(items: [T]) -> List<T> {
  claim every item: T { result.has(item) == items.has(item) }

  Set.of(items).into_list()
}
