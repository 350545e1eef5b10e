// An evening's gesture, and what's left to do about it.
import calls
import icons { Icon }
import widgets/dialog
import ../../share/money { pesos }
import ../../src/evenings { EveningPage }
import ../../src/honored_days { HonoredDay }
import ../../src/lookalikes { Lookalike }
import ../../src/promises
import ../../src/summaries { PromisedGesture, Summary }
import ./dates { last_day_text, short_day }
import ./honor_dialog { HonorButton }
import ./honored_day_dialog { HonoredDayDialog }
import ./lookalike_notice { LookalikeNotice, SetApartBoxes }
import ./visit_dialog { VisitButton, VisitDialog }

pub view GestureCard(page: EveningPage, gesture: PromisedGesture, on.honor) {
  var is_visiting = false
  var correcting: HonoredDay? = none
  live holders = page.lookalikes.filter(other => page.held_by.has(other.summary.id))

  <LookalikeNotice lookalikes={@holders}/>
  <article class="card stack voucher" id="gesture">
    <hgroup>
      <h2>{gesture.name}</h2>
      <p>
        "Promised by {gesture.promised_by} on {short_day(gesture.promised_on)}"
        if gesture.renewed_on is some(day) { ", and renewed on {short_day(day)}" }
        if page.cost is some(cost) { ", at a cost of {pesos(cost)}" }
      </p>
    </hgroup>
    <p class="last-day">{last_day_text(gesture.last_day)}</p>
    if gesture.honored_on is some(day) {
      <div class="row honored-day">
        <p>"“{gesture.name}” was honored on {short_day(day)}."</p>
        if page.day_to_correct is some(saved) {
          <button class="ghost" on.click={@correcting = saved}>
            <Icon name={icons.pencil}/>"Correct the gesture's day"
          </button>
        }
      </div>
    }
    <div class="row">
      if not @holders.is_empty() {
        <span class="badge warning">
          if page.may_call { "On hold" } else { "On hold. Ask a manager." }
        </span>
      } else if page.may_honor {
        <HonorButton
          class.primary={page.renewal is none and page.reminder?.is_mine != true}
          summary={page.summary}
          on.click={on.honor()}
        />
      } else if page.summary.stage is :lapsed {
        <span class="badge lapsed">"Lapsed. Ask a manager."</span>
      } else if gesture.won_back_on is some(day) {
        <p class="success">"They came back on {short_day(day)} and paid in full."</p>
      } else {
        <VisitButton class="primary" guest={page.summary.guest} on.click={@is_visiting = true}/>
      }
      if page.may_take_back {
        <TakeBackButton summary={page.summary} name={gesture.name}/>
      }
    </div>
    if page.may_call and not @holders.is_empty() {
      <FreeForm id={page.summary.id} holders={@holders}/>
    }
  </article>
  if @is_visiting {
    <VisitDialog guest={page.summary.guest} on.close={@is_visiting = false}/>
  }
  if @correcting is some(opened) {
    <HonoredDayDialog opened={opened} on.close={@correcting = none}/>
  }
}

view FreeForm(id: Text, holders: [Lookalike]) {
  // allow(unchecked-edit): No box starts out ticked.
  <form on.submit={await Server.promises.free(id, form)}>
    <SetApartBoxes lookalikes={holders}/>
    <footer><button class="primary">"Free the promise"</button></footer>
  </form>
}

view TakeBackButton(summary: Summary, name: Text) {
  live decision = calls.deciding_on(summary)

  <button
    class="ghost"
    on.click={
      detail = "This is for a slip. Hosts will no longer find the promise, and its cost goes back to the month that bore it."
      if await dialog.confirm(
        "Take back “{name}”?",
        detail: detail,
        accept: "Take it back",
        is_destructive: true,
      ) {
        await Server.promises.take_back(@decision.seen)
      }
    }
  >
    "Take back"
  </button>
}
