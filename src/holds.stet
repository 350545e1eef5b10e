// Promises that can't be honored until a manager has looked at them. A hold is worked out from the
// book each time and is never saved, so it doesn't matter how or when two entries became similar.
import ./candidates
import ./comparing
import ./rows { Promise }
import ./similarity { are_similar }
import ./state { State }

// Of two promises that were made at the very same time, the later entry's counts as the later.
pub spec fn is_held_by(db: State, id: Str, other_id: Str) -> Bool {
  (some(ours), some(theirs)) = (db.promises.row(id), db.promises.row(other_id)) else return false
  is_later = theirs.made.at < ours.made.at or (theirs.made.at == ours.made.at and other_id < id)
  ours.honored is none
    and (is_later or theirs.honored is not none)
    and not ours.set_apart.has(other_id)
    and not theirs.set_apart.has(id)
    and are_similar(db, id, other_id)
}

pub spec fn is_free(db: State, id: Str) -> Bool {
  every other_id: Text { not is_held_by(db, id, other_id) }
}

// Returns the ids of the entries that hold this one's promise.
pub fn holders(db: State, id: Str) -> List<Text> {
  claim every other_id: Text { result.has(other_id) == is_held_by(db, id, other_id) }

  ours = db.promises.get(id) else return []
  if ours.honored is not none { return [] }
  candidates.maybe_similar(db, id).filter(other_id => {
    db.promises.get(other_id) is some(theirs)
      and gives_way(id, ours, other_id, theirs)
      and comparing.why_similar(db, id, other_id) is not none
  })
}

fn gives_way(id: Str, ours: Promise, other_id: Str, theirs: Promise) -> Bool {
  if ours.set_apart.has(other_id) or theirs.set_apart.has(id) { return false }
  theirs.honored is not none or (theirs.made.at, other_id) < (ours.made.at, id)
}

pub fn is_held(db: State, id: Str) -> Bool {
  claim result == not is_free(db, id)

  not holders(db, id).is_empty()
}
