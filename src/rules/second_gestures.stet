// Keeping an evening that's in the book twice from getting two gestures.
part of rules

pub fn keep_second_gesture_rules(before: State, after: State, edit tx: Tx) {
  kept_confirming = tx.keeps_rule(
    "a promise sets apart each similar evening that has a gesture",
    similar_evenings_are_confirmed(before, after),
  )
  proved require kept_confirming

  kept_confirmer = tx.keeps_rule(
    "the history says who set a similar evening apart",
    confirmations_are_in_history(before, after),
  )
  proved require kept_confirmer

  kept_one_occasion = tx.keeps_rule(
    "no gesture is honored after a similar entry's, unless they've been set apart",
    second_gestures_are_confirmed(before, after),
  )
  proved require kept_one_occasion
}

fn similar_evenings_are_confirmed(before: State, after: State) -> Bool {
  after.promises.all_changes(before.promises, (id, was, now) => {
    (none, some(promise)) = (was, now) else return true
    are_set_apart(after, id, promise.set_apart)
  })
}

// The claim shows that nothing is missed by looking only at the candidates.
fn are_set_apart(db: State, id: Str, set_apart: [Text]) -> Bool {
  claim result == confirming.are_confirmed(db, id, set_apart)

  candidates.maybe_similar(db, id).all(other_id => {
    other_id == id
      or not db.promises.has(other_id)
      or set_apart.has(other_id)
      or comparing.why_similar(db, id, other_id) is none
  })
}

fn confirmations_are_in_history(before: State, after: State) -> Bool {
  after.promises.all_changes(before.promises, (id, was, now) => {
    promise = now else return true
    is_unchanged = if was is some(previous) {
      promise.set_apart == previous.set_apart
    } else {
      promise.set_apart.is_empty()
    }

    is_unchanged or is_logged(before, after, id, :set_apart)
  })
}

// This is the harm itself, and doesn't go by which promise is held.
fn second_gestures_are_confirmed(before: State, after: State) -> Bool {
  after.promises.all_changes(before.promises, (id, was, now) => {
    was?.honored is not none or now?.honored is none or is_apart_from_honored(after, id)
  })
}

fn is_apart_from_honored(db: State, id: Str) -> Bool {
  claim result == every other_id: Text { not repeats(db, id, other_id) }

  ours = db.promises.get(id) else return true
  candidates.maybe_similar(db, id).all(other_id => {
    theirs = db.promises.get(other_id) else return true
    other_id == id
      or theirs.honored is none
      or ours.set_apart.has(other_id)
      or theirs.set_apart.has(id)
      or comparing.why_similar(db, id, other_id) is none
  })
}

// Whether the other entry has had its gesture, and may be the same occasion as this one.
spec fn repeats(db: State, id: Str, other_id: Str) -> Bool {
  (some(ours), some(theirs)) = (db.promises.row(id), db.promises.row(other_id)) else return false
  other_id != id
    and theirs.honored is not none
    and not ours.set_apart.has(other_id)
    and not theirs.set_apart.has(id)
    and are_similar(db, id, other_id)
}

// This goes by the managers' closings alone, so it holds whatever else counts as similar.
pub spec fn parties_get_one_gesture(before: State, after: State) -> Bool {
  every id: Text {
    every other_id: Text {
      if before.promises.row(id)?.honored is none
          and after.promises.row(id) is some(ours)
          and after.promises.row(other_id) is some(theirs)
          and ours.honored is not none
          and theirs.honored is not none
          and were_one_party(after, id, other_id) {
        id == other_id or ours.set_apart.has(other_id) or theirs.set_apart.has(id)
      }
    }
  }
}

spec fn were_one_party(db: State, id: Str, other_id: Str) -> Bool {
  any head_id: Text {
    was_in_party(db, id, head_id) and was_in_party(db, other_id, head_id)
  }
}

spec fn was_in_party(db: State, id: Str, head_id: Text) -> Bool {
  db.evenings.row(id) is some(evening) and (id == head_id or evening.named.has(head_id))
}
