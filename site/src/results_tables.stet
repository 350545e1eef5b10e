// The two tables on the results' screen.
import fields
import locale
import time
import extra/data_table
import ../../share/money { pesos }
import ../../src/results { GestureTally, Outcome }
import ./parts { Bar, percent }

// `rate` and `cost_per_return` are none until there's something to divide by.
pub data GestureRow {
  id: Text,
  name: Text,
  promised: Int,
  lapsed: Int,
  honored: Int,
  won_back: Int,
  rate: Int?,
  cost_per_return: Int?,
}

pub GestureRow is fields.Fields

fn row_for(gesture: GestureTally) -> GestureRow {
  tally = gesture.tally
  GestureRow {
    id: gesture.id,
    name: gesture.name,
    promised: tally.promised,
    lapsed: tally.lapsed,
    honored: tally.honored,
    won_back: tally.won_back,
    rate: if tally.honored > 0 { percent(tally.won_back, tally.honored) } else { none },
    cost_per_return: if tally.won_back > 0 { tally.spent / tally.won_back } else { none },
  }
}

pub view GestureTable(gestures: [GestureTally]) {
  live columns = [
    data_table.column("name", "Gesture"),
    data_table.column("promised", "Promised"),
    data_table.column("lapsed", "Lapsed"),
    data_table.column("honored", "Honored"),
    data_table.column("won_back", "Won back"),
    data_table.column("rate", "Of those honored"),
    data_table.column("cost_per_return", "Cost per return"),
  ]
  live table =
    data_table.table(gestures.map(row_for), row => row.id, @columns, default_sort: "-rate")

  <data_table.Table table={@table} label="Gestures" empty="Nothing has been promised yet.">
    view cell(row, field) {
      match field {
        "rate" => if row.rate is some(rate) {
          <div class="rate"><Bar part={rate} whole={100}/>"{rate}%"</div>
        } else {
          "—"
        }
        "cost_per_return" => "{row.cost_per_return.map(cost => pesos(cost)) else "—"}"
        else => "{@table.cell_text(row, field)}"
      }
    }
  </data_table.Table>
  if @table.page_count > 1 { <data_table.Footer table={@table}/> }
}

pub view OutcomeTable(outcomes: List<Outcome>) {
  live columns = [
    data_table.column("guest", "Guest"),
    data_table.column("gesture", "Gesture", filter: true),
    data_table.column("honored_on", "Honored"),
    data_table.column("won_back_on", "Back at full price"),
  ]
  live table =
    data_table.table(outcomes, row => row.evening_id, @columns, default_sort: "-honored_on")

  <data_table.DataTable
    table={@table}
    label="Honored gestures"
    empty="No gesture has been honored yet."
  >
    view cell(row, field) {
      match field {
        "guest" => <a class="row-link" href="/evenings/{row.evening_id}">{row.guest}</a>
        "honored_on" => "{locale.date(row.honored_on)}"
        "won_back_on" => <Return outcome={row}/>
        else => "{@table.cell_text(row, field)}"
      }
    }
  </data_table.DataTable>
}

view Return(outcome: Outcome) {
  if outcome.won_back_on is some(day) {
    days = time.days_between(outcome.honored_on, day)
    <span class="status success">"{locale.date(day)}, {days.with_noun("day", "days")} later"</span>
  } else {
    <span class="muted">"Not yet"</span>
  }
}
