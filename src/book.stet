// Every bad evening, a page at a time.
import calls
import text_search
import extra/data_table { Query, ServerPage }
import server/backend { Now, User }
import ../share/calendar
import ./searching
import ./state { State }
import ./summaries { Summary, summary }

// Reading a filter or an order takes time by the square of its size. With every box ticked, they
// come to about 200 bytes.
const max_choices_size = 2_000

export query page(user: User, db: State, now: Now, query: Query) -> ServerPage<Summary> {
  if query.filter.size + query.sort.size > max_choices_size {
    fail calls.invalid("That's more filters than the book has.")
  }

  (stages, problems) = (query.filter_values("stage"), query.filter_values("problem"))
  today = calendar.day_of(now)
  var found = searching.matching(db, user, query.search)
    .map(((id, evening)) => summary(db, id, evening, today))
  found.retain(it => stages.is_empty() or stages.has(it.stage.name))
  found.retain(it => problems.is_empty() or problems.has(it.complaint.problem.name))

  order = query.order("-day")
  found.reverse()
  match order.field {
    "guest" => found.sort_by(it => text_search.fold(it.guest.name))
    "problem" => found.sort_by(it => it.complaint.problem.label)
    "stage" => found.sort_by(it => Int(it.stage))
    else => {}  // They're by day now, oldest first.
  }

  if order.is_descending { found.reverse() }
  query.page_of(found)
}
