// One bad evening: what happened, how far its apology has come, and what to do next.
import icons { Icon }
import locale
import ../../src/evenings
import ../../src/summaries { Summary }
import ./call_card { CallCard }
import ./complaint_card { ComplaintCard }
import ./gesture_card { GestureCard }
import ./history_section { HistorySection }
import ./honor_dialog { HonorDialog }
import ./layout { Shell }
import ./parts { EntryLink, StageBadge }
import ./reminder_card { ReminderCard }
import ./renewal_card { RenewalCard }
import ./track { Track }

view EveningScreen(id: Text) at "/evenings/{id}" in Shell {
  live page = await Server.evenings.one(id)
  live summary = @page.summary
  live complaint = @summary.complaint
  var honoring: Summary? = none

  <title>{@summary.guest.name}</title>
  <header>
    <hgroup>
      <h1>{@summary.guest.name}</h1>
      <p>
        {locale.date(@complaint.day, :full)}
        if @complaint.table_number is some(number) { " · Table {number}" }
        " · Phone ends in {@summary.guest.last_four}"
      </p>
    </hgroup>
    <div class="row">
      <StageBadge stage={@summary.stage}/>
      <a class="button" href="/guests/{@summary.guest.id}">
        <Icon name={icons.user}/>"Guest's page"
      </a>
    </div>
  </header>
  <div class="main-and-side">
    <div class="stack">
      <Track summary={@summary}/>
      <ComplaintCard id={id} complaint={@complaint} may_correct={@page.may_correct}/>
      if @summary.gesture is some(gesture) {
        <GestureCard page={@page} gesture={gesture} on.honor={@honoring = @summary}/>
      } else {
        <CallCard page={@page}/>
      }
      if @page.reminder is some(reminder) {
        <ReminderCard reminder={reminder} phone={@page.phone else ""}/>
      }
      if @page.renewal is some(renewal) { <RenewalCard renewal={renewal}/> }
      <PartyCard entries={@page.closed_into}/>
    </div>
    <HistorySection evening_id={id} lines={@page.history}/>
  </div>

  // This isn't in the gesture's card, which goes if the promise is taken back.
  if @honoring is some(chosen) {
    <HonorDialog summary={chosen} on.close={@honoring = none}/>
  }
}

view PartyCard(entries: [Summary]) {
  if entries.is_empty() { return }

  <article class="card stack" id="party">
    <h2>"Closed as the same party as this entry"</h2>
    for entry in entries { <p><EntryLink summary={entry}/></p> }
  </article>
}
