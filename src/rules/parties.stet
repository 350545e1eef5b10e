// Closing an entry as the same party as another.
part of rules

pub fn keep_party_rules(before: State, after: State, edit tx: Tx) {
  kept_naming = tx.keeps_rule(
    "closing as the same party names another entry, less than a week away",
    same_party_is_named(before, after),
  )
  proved require kept_naming
}

pub fn keep_party_invariants(before: State, after: State, edit checks: Checks) {
  kept_parties = checks.keeps_rule(
    "an entry that's named as the same party stays in the results",
    named_entries_count(before, after),
  )
  proved require kept_parties

  // This step keeps the proof of `every_party_counts` short at a start, when every row is new.
  proved require every id: Text {
    if checks.have_passed() and before.evenings.row(id) is none {
      after.evenings.row(id) is not some(evening) or names_one_that_counts(after, evening)
    }
  }
}

fn same_party_is_named(before: State, after: State) -> Bool {
  after.evenings.all_changes(before.evenings, (id, was, now) => {
    evening = now else return true
    previous = was else return evening.named.is_empty()
    if evening.call == previous.call or evening.call is not :closed(:duplicate) {
      return evening.named == previous.named
    }

    named_id = evening.same_party_as() else return false
    other = after.evenings.get(named_id) else return false
    named_id != id and -7 < time.days_between(evening.complaint.day, other.complaint.day) < 7
  })
}

fn named_entries_count(before: State, after: State) -> Bool {
  counts_when_named = after.evenings.all_changes(before.evenings, (_, was, now) => {
    named_id = now?.same_party_as() else return true
    was?.same_party_as() == named_id or counts(after.evenings.get(named_id))
  })

  keeps_counting = after.evenings.all_changes(before.evenings, (id, was, now) => {
    counts(now) or not counts(was) or is_unnamed(after, id)
  })

  counts_when_named and keeps_counting
}

fn is_unnamed(db: State, id: Str) -> Bool {
  claim result == every other_id: Text { db.evenings.row(other_id)?.same_party_as() != id }

  parties.closed_into(db, id).is_empty()
}

// Whether the results count this entry.
fn counts(evening: Evening?) -> Bool {
  evening is some(saved) and saved.call is not :closed(:duplicate | :mistake)
}

spec fn names_one_that_counts(db: State, evening: Evening) -> Bool {
  if evening.same_party_as() is some(named_id) { counts(db.evenings.row(named_id)) }
}

pub spec fn every_party_counts(db: State) -> Bool {
  every id: Text {
    if db.evenings.row(id) is some(evening) { names_one_that_counts(db, evening) }
  }
}

pub proof fn new_book_counts_every_party() { claim every_party_counts(State {}) }
