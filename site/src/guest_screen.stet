// One guest: each of their bad evenings, and each time that they've paid in full since.
import calls
import editing { Draft }
import icons { Icon }
import locale
import widgets/dialog
import ../../share/money { pesos }
import ../../src/guests { Details }
import ../../src/summaries { Summary }
import ../../src/visits { ListedVisit }
import ./layout { Shell }
import ./parts { Field, FormButtons, FormDialog, StageBadge }
import ./track { Track }
import ./visit_dialog { VisitButton, VisitDialog }

view GuestScreen(id: Text) at "/guests/{id}" in Shell {
  live page = await Server.guests.one(id)
  var is_correcting = false
  var is_visiting = false

  <title>{@page.guest.name}</title>
  <header>
    <hgroup>
      <h1>{@page.guest.name}</h1>
      <p>{@page.details?.phone else "Phone ends in {@page.guest.last_four}"}</p>
    </hgroup>
    <div class="row">
      if @page.details is not none {
        <button class="ghost" on.click={@is_correcting = true}>
          <Icon name={icons.pencil}/>"Correct"
        </button>
      }
      <VisitButton class="primary" guest={@page.guest} on.click={@is_visiting = true}/>
    </div>
  </header>
  <div class="main-and-side">
    <div class="stack" id="evenings">
      <h2>"Bad evenings"</h2>
      for summary in @page.evenings { <EveningCard summary={summary}/> }
    </div>
    <aside class="stack" id="visits">
      <h2>"Full-price visits"</h2>
      if @page.visits.is_empty() { <p class="empty">"None yet."</p> }
      <ul class="list">
        for listed in @page.visits key listed.visit.day { <VisitRow listed={listed}/> }
      </ul>
    </aside>
  </div>
  if @is_visiting {
    <VisitDialog guest={@page.guest} on.close={@is_visiting = false}/>
  }
  if @is_correcting and @page.details is some(details) {
    <DetailsDialog id={id} details={details} on.close={@is_correcting = false}/>
  }
}

view EveningCard(summary: Summary) {
  <article class="card ticket">
    <div class="row">
      <h3><a class="cover" href="/evenings/{summary.id}">{summary.complaint.problem.label}</a></h3>
      <span class="end"><StageBadge stage={summary.stage}/></span>
    </div>
    <p class="excerpt">"{locale.date(summary.complaint.day)}: {summary.complaint.story}"</p>
    if summary.gesture is some(gesture) { <p class="gesture">{gesture.name}</p> }
    <Track summary={summary}/>
  </article>
}

view VisitRow(listed: ListedVisit) {
  live day = locale.date(listed.visit.day)
  live decision = calls.deciding_on(listed.visit)

  <li>
    <div>
      {@day}
      <small>
        if listed.had_gesture {
          "They had a gesture that day, so it doesn't count"
        } else {
          "Recorded by {listed.recorded_by}"
        }
      </small>
    </div>
    if listed.visit.bill is some(bill) { <span class="number">{pesos(bill)}</span> }
    if listed.may_remove {
      <button
        class="ghost icon"
        aria-label="Remove the visit of {@day}"
        on.click={
          if await dialog.confirm(
            "Remove the visit of {@day}?",
            accept: "Remove",
            is_destructive: true,
          ) {
            await Server.visits.remove(@decision.seen)
          }
        }
      >
        <Icon name={icons.x}/>
      </button>
    }
  </li>
}

view DetailsDialog(id: Text, details: Details, on.close) {
  var draft = Draft.of(details)

  <FormDialog title="Correct the guest's details" on.close={on.close()}>
    <form
      edits={edit @draft}
      key={id}
      data-never-store=""
      on.submit={
        await Server.guests.correct(id, form)
        on.close()
      }
    >
      <Field label="Guest's name" value={edit @draft.name} required/>
      <Field label="Phone" type="tel" value={edit @draft.phone} required/>
      <FormButtons submit="Save" on.cancel={on.close()}/>
    </form>
  </FormDialog>
}
