// The entries that may be one bad evening, recorded twice. The book itself refuses the same guest
// on the same date, so these are the ways in which a second entry can still get in.
//
// similarity.stet says what's similar, candidates.stet gathers the entries that may be, and
// comparing.stet decides.
import time { Date }
import ./candidates { maybe_similar }
import ./comparing { Likeness, why_similar }
import ./similarity { are_similar }
import ./state { State }
import ./summaries { Summary }

pub data Lookalike { summary: Summary, likeness: Likeness }

// What a manager is shown, and so can confirm, is just what the rule on promises asks about.
pub fn find(db: State, id: Str, today: Date) -> List<Lookalike> {
  claim every other_id: Text {
    (any found in result { found.summary.id == other_id })
      == (other_id != id and are_similar(db, id, other_id))
  }

  found = maybe_similar(db, id)
    .filter(other_id => other_id != id and why_similar(db, id, other_id) is not none)
  found.map(other_id => Lookalike {
    summary: summaries.of(db, other_id, today),
    likeness: why_similar(db, id, other_id) else panic("it was just found similar"),
  })
}
