// The whole book, to search, filter and sort.
import calls
import locale
import extra/data_table { FilterOption, Query }
import ../../share/complaints { Problem }
import ../../share/stages { Stage }
import ../../src/book
import ../../src/summaries { Summary }
import ./layout { Shell }
import ./parts { StageBadge }

// This may be a phone number, so it's kept out of the address. It's up here so that it's still
// there after Back, and it goes with a reload or a sign-out.
var search = ""

view BookScreen(
  edit filter: Text = "",
  edit sort: Text = "",
  edit page: Int = 1,
  edit page_size: Int = 25,
) at "/book" in Shell {
  live query = Query {
    search: @search,
    filter: @filter,
    sort: @sort,
    page: @page,
    page_size: @page_size,
  }

  live found = Server.book.page(@query)
  live latest = calls.keep_previous(@found)
  live table = data_table.table(
    @latest.value?.rows,
    row => row.id,
    columns(),
    @query,
    default_sort: "-day",
    server_total: @latest.value?.total else 0,
    is_loading: @found is none,
    on.query: (@search, @filter, @sort, @page, @page_size) = value.parts(),
  )

  <title>"The book"</title>
  <header>
    <hgroup>
      <h1>"The book"</h1><p>"Every bad evening, and how far its apology has come."</p>
    </hgroup>
  </header>
  <div data-never-store="">
    <data_table.DataTable
      table={@table}
      label="Bad evenings"
      empty="No bad evenings have been recorded."
    >
      view cell(summary, field) { <Cell summary={summary} field={field}/> }
    </data_table.DataTable>
  </div>
}

fn columns() -> List<data_table.Column> {
  problems = Problem.all.map(it => FilterOption { value: it.name, label: it.label })
  stages = Stage.all.map(it => FilterOption { value: it.name, label: it.label })
  [
    data_table.column("guest", "Guest"),
    data_table.column("day", "Evening"),
    data_table.column("problem", "What went wrong", options: problems),
    data_table.column("gesture", "Gesture", sortable: false),
    data_table.column("stage", "Stage", options: stages, cell_class: "card-top"),
  ]
}

view Cell(summary: Summary, field: Str) {
  match field {
    "guest" => <a class="row-link" href="/evenings/{summary.id}">{summary.guest.name}</a>
    "day" => "{locale.date(summary.complaint.day)}"
    "problem" => "{summary.complaint.problem.label}"
    "gesture" => "{summary.gesture?.name else "—"}"
    else => <StageBadge stage={summary.stage}/>
  }
}
