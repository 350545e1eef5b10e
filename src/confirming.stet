// Having a manager confirm, as they promise, that each similar entry with a gesture was another
// occasion.
import calls
import ./account { name_of }
import ./candidates { maybe_similar }
import ./comparing { why_similar }
import ./similarity { are_similar }
import ./state { State }
import ./summaries

spec fn needs_confirming(db: State, id: Str, other_id: Str) -> Bool {
  other_id != id and db.promises.row(other_id) is not none and are_similar(db, id, other_id)
}

pub spec fn are_confirmed(db: State, id: Str, confirmed: [Text]) -> Bool {
  every other_id: Text {
    if needs_confirming(db, id, other_id) { confirmed.has(other_id) }
  }
}

// `confirmed` has the ids of the entries that the manager says were another occasion. This returns
// those of them that needed it.
pub fn set_apart(db: State, id: Str, confirmed: [Text]) -> List<Text> {
  claim succeeds == are_confirmed(db, id, confirmed)
  claim if succeeds {
    every other_id: Text { result.has(other_id) == needs_confirming(db, id, other_id) }
  }

  needed = maybe_similar(db, id).filter(other_id => {
    other_id != id and db.promises.has(other_id) and why_similar(db, id, other_id) is not none
  })

  if needed.first_where(other_id => not confirmed.has(other_id)) is some(other_id) {
    fail calls.invalid(
      "{warning(db, other_id)} Confirm that it isn't, or close this one as the same party."
    )
  }

  needed
}

pub fn warning(db: State, id: Str) -> Text {
  (some(evening), some(promise)) = (db.evenings.get(id), db.promises.get(id))
    else panic("only an evening that has a gesture needs confirming")
  (manager, guest) = (name_of(db, promise.made.by), summaries.guest_name(db, evening.guest_id).name)
  "This may be the evening for which {manager} promised {guest} “{promise.name}”."
}
