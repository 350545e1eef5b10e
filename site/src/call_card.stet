// The call to the guest: taking it, making it, and writing down how it ended.
import calls
import icons { Icon }
import ../../share/complaints { Closing }
import ../../src/calling
import ../../src/evenings { EveningPage }
import ../../src/lookalikes { Lookalike }
import ../../src/summaries { Summary }
import ./dates { short_day }
import ./lookalike_notice { LookalikeNotice, SetApartBoxes }
import ./parts { EntryLink, FormButtons, FormDialog }
import ./promise_form { PromiseForm }
import ./ringing_parts { DialHeading, PutBackButtons, TakeOverButton }

// This is for an evening that has no gesture.
pub view CallCard(page: EveningPage) {
  live summary = page.summary

  if @summary.closing is none { <LookalikeNotice lookalikes={page.lookalikes}/> }
  <article class="card stack" id="call">
    if @summary.closing is some(closing) {
      <h2>"Closed with no gesture"</h2>
      if page.same_party_as is some(named) {
        <p>"Same party as "<EntryLink summary={named}/>"."</p>
      } else {
        <p>"{closing.label}."</p>
      }
      if page.may_call {
        <div><button on.click={await Server.calling.reopen(@summary.id)}>"Reopen"</button></div>
      }
    } else if page.has_call {
      <OwnCall summary={@summary} lookalikes={page.lookalikes} phone={page.phone else ""}/>
    } else if @summary.caller is some(caller) {
      <h2>"{caller} has this call"</h2>
      <p>"Nobody else can promise anything for this evening meanwhile."</p>
      if page.may_call { <TakeOverCall summary={@summary} caller={caller}/> }
    } else {
      <h2>"Waiting for a manager's call"</h2>
      <p>"Nothing has been promised yet."</p>
      if page.may_call { <TakeButton summary={@summary}/> }
    }
  </article>
}

view TakeButton(summary: Summary) {
  live decision = calls.deciding_on(summary)

  <div>
    <button class="primary" on.click={await Server.calling.take_call(@decision.seen)}>
      <Icon name={icons.phone}/>"Take this call"
    </button>
  </div>
}

view TakeOverCall(summary: Summary, caller: Text) {
  live decision = calls.deciding_on(summary)

  <TakeOverButton
    caller={caller}
    warning="They may already have offered something on the phone."
    on.confirm={await Server.calling.take_call(@decision.seen)}
  />
}

view OwnCall(summary: Summary, lookalikes: [Lookalike], phone: Text) {
  var is_closing = false

  <DialHeading title="Your call" phone={phone}/>
  <PromiseForm id={summary.id}><SetApartBoxes lookalikes={lookalikes}/></PromiseForm>
  <div class="row other-endings">
    <PutBackButtons on.put_back={await Server.calling.put_back(summary.id, value)}>
      <button on.click={@is_closing = true}>"Close with no gesture"</button>
    </PutBackButtons>
  </div>
  if @is_closing {
    <CloseDialog id={summary.id} on.close={@is_closing = false}/>
  }
}

view CloseDialog(id: Text, on.close) {
  var is_same_party = false

  <FormDialog title="Why is there no gesture?" on.close={on.close()}>
    // allow(unchecked-edit): No reason or entry starts out chosen.
    <form on.submit={await Server.calling.close(id, form)}>
      <fieldset name="closing" aria-label="Reason">
        for closing in Closing.all {
          <label>
            <input
              type="radio"
              name="closing"
              value={closing.name}
              required
              on.change={@is_same_party = closing is :duplicate}
            />
            {closing.label}
          </label>
        }
      </fieldset>
      if @is_same_party { <PartyField id={id}/> }
      <FormButtons submit="Close the call" on.cancel={on.close()}/>
    </form>
  </FormDialog>
}

view PartyField(id: Text) {
  live found = Server.calling.possible_parties(id)
  entries = @found else return

  <div>
    <label>
      "Which entry?"
      <select name="same_party_as" required>
        <option value="">
          if entries.is_empty() { "There's none less than a week away" } else { "Choose one" }
        </option>
        for entry in entries { <option value={entry.id}>{describe(entry)}</option> }
      </select>
    </label>
  </div>
}

fn describe(entry: Summary) -> Text {
  var text = "{entry.guest.name} (…{entry.guest.last_four}), {short_day(entry.complaint.day)}"
  if entry.complaint.table_number is some(number) { text.add(", table {number}") }
  text
}
