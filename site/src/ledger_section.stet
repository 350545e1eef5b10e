// The promises that a month's budget has paid for.
import extra/data_table
import ../../share/money { pesos }
import ../../src/budget { Charge }
import ./dates { short_day }
import ./parts { StageBadge }

pub view LedgerSection(charges: List<Charge>) {
  live columns = [
    data_table.column("guest", "Guest"),
    data_table.column("day", "Promised"),
    data_table.column("manager", "By"),
    data_table.column("gesture", "Gesture"),
    data_table.column("stage", "Stage", cell_class: "card-top"),
    data_table.column("cost", "Cost"),
  ]
  live table =
    data_table.table(charges, charge => charge.evening_id, @columns, default_sort: "-day")

  <section id="ledger">
    <h2>"Promises"</h2>
    <data_table.Table
      table={@table}
      label="Promises"
      empty="Nothing has been promised in this month."
    >
      view cell(charge, field) {
        match field {
          "guest" => <a class="row-link" href="/evenings/{charge.evening_id}">{charge.guest}</a>
          "day" => "{short_day(charge.day)}{if charge.is_renewal { ", renewed" } else { "" }}"
          "stage" => <StageBadge stage={charge.stage}/>
          "cost" => "{pesos(charge.cost)}"
          else => "{@table.cell_text(charge, field)}"
        }
      }
    </data_table.Table>
    if @table.page_count > 1 { <data_table.Footer table={@table}/> }
  </section>
}
