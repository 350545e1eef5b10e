// What the apologies have come to: which gestures were followed by a visit at full price.
import locale
import ../../share/money { pesos }
import ../../share/periods { Period }
import ../../src/results { ProblemTally, Report, Tally }
import ./layout { Shell }
import ./parts { Bar, percent }
import ./results_tables { GestureTable, OutcomeTable }

view ResultsScreen(edit period: Period = :year) at "/results" in Shell {
  live report = await Server.results.report(@period)

  <title>"Results"</title>
  <header>
    <hgroup>
      <h1>"Results"</h1>
      <p>
        if @report.since is some(day) {
          "For the bad evenings since {locale.date(day, :long)}"
        } else {
          "For every bad evening in the book"
        }
      </p>
    </hgroup>
    <div class="segmented" role="group" aria-label="Period">
      for choice in Period.all {
        <button aria-pressed={choice == @period} on.click={@period = choice}>{choice.label}</button>
      }
    </div>
  </header>
  if @report.total.evenings == 0 {
    <p class="empty">"There were no bad evenings in this time."</p>
    return
  }
  <Headlines report={@report}/>
  <section id="gestures">
    <h2>"Which gestures bring them back"</h2>
    <GestureTable gestures={@report.gestures}/>
  </section>
  <div class="columns">
    <Funnel total={@report.total}/>
    <Problems problems={@report.problems} out_of={@report.total.evenings}/>
  </div>
  <section id="outcomes">
    <h2>"What followed each gesture"</h2>
    <OutcomeTable outcomes={@report.outcomes}/>
  </section>
}

view Headlines(report: Report) {
  (total, takings) = (report.total, report.takings)

  <dl class="stats card">
    <div>
      <dt>"Guests won back"</dt>
      <dd>"{report.guests_won_back}"</dd>
      <dd>"after {total.evenings.with_noun("bad evening", "bad evenings")}"</dd>
    </div>
    <div>
      <dt>"Gestures that worked"</dt>
      <dd>
        if total.honored == 0 { "—" } else { "{percent(total.won_back, total.honored)}%" }
      </dd>
      <dd>"{total.won_back} of {total.honored} honored"</dd>
    </div>
    <div>
      <dt>"Given away"</dt>
      <dd>{pesos(total.spent)}</dd>
      <dd>"in gestures honored"</dd>
    </div>
    <div>
      <dt>"Billed since"</dt>
      <dd>{pesos(takings.billed)}</dd>
      <dd>
        "from {takings.visits.with_noun("full-price visit", "full-price visits")}"
        if takings.with_bill < takings.visits {
          ", {takings.visits - takings.with_bill} with no amount"
        }
      </dd>
    </div>
  </dl>
}

view Funnel(total: Tally) {
  <section id="funnel">
    <h2>"From apology to return"</h2>
    <BarRow label="Bad evenings" count={total.evenings} out_of={total.evenings}/>
    <BarRow
      label="Promised a gesture"
      count={total.promised}
      out_of={total.evenings}
      note="{total.lapsed} lapsed"
    />
    <BarRow label="Came back for it" count={total.honored} out_of={total.evenings}/>
    <BarRow label="Came again at full price" count={total.won_back} out_of={total.evenings}/>
  </section>
}

view Problems(problems: [ProblemTally], out_of: Int) {
  <section id="problems">
    <h2>"What went wrong"</h2>
    for row in problems key row.problem {
      <BarRow
        label={row.problem.label}
        count={row.tally.evenings}
        out_of={out_of}
        note="{row.tally.won_back} won back"
      />
    }
  </section>
}

view BarRow(label: Str, count: Int, out_of: Int, note: Str = "") {
  <div class="bar-row">
    <span>{label}</span>
    <small class="muted">{note}</small>
    <b class="number">"{count}"</b>
    <Bar part={count} whole={out_of}/>
  </div>
}
