// The host's screen: find a guest who has come back, and honor what they were promised.
import calls
import icons { Icon }
import locale
import ../../src/account
import ../../src/desk { Companion, Shelf }
import ../../src/summaries { GuestName, Summary }
import ./dates { last_day_text, short_day }
import ./first_steps { FirstSteps }
import ./honor_dialog { HonorButton, HonorDialog }
import ./layout { Shell }
import ./parts { StageBadge }
import ./visit_dialog { VisitButton, VisitDialog }

view DeskScreen() at "/" in Shell {
  // This may be a phone number, so it's kept out of the address.
  var search = ""
  var honoring: Summary? = none
  var visiting: GuestName? = none
  live me = await Server.account.me()
  live everyone = await Server.desk.look_up("")
  live found = Server.desk.look_up(@search)
  live latest = calls.keep_previous(@found)
  live shown = if @search.is_blank() { @everyone } else { @latest.value else @everyone }

  <title>"Front desk"</title>
  <header>
    <hgroup><h1>"Front desk"</h1><p>{locale.date(@everyone.today, :full)}</p></hgroup>
    <a class="button primary" href="/record">
      <Icon name={icons.notebook_pen}/>"Record a bad evening"
    </a>
  </header>
  if @me.may.has(:set_budget) { <FirstSteps/> }
  <input
    class="look-up"
    type="search"
    aria-label="Find a guest"
    placeholder="Name, phone or its last 4 digits"
    data-never-store=""
    value={edit @search}
  />
  if @shown.promised.total + @shown.lapsed.total + @shown.honored.total + @shown.others.total == 0 {
    <p class="empty">
      if @search.is_blank() {
        "No guest is owed anything. Promises appear here as managers make them."
      } else if @found is none {
        // What's shown is still the answer to an earlier search.
        "Searching…"
      } else {
        "Nobody in the book matches that. For a phone, type all of it or its last four digits."
      }
    </p>
  }
  <ShelfOf id="promised" title="Owed a gesture" shelf={@shown.promised}>
    view footer(summary) {
      if @shown.held.has(summary.id) {
        <span class="badge warning">"On hold. Ask a manager."</span>
      } else {
        <HonorButton summary={summary} on.click={@honoring = summary}/>
      }
    }
  </ShelfOf>
  <ShelfOf id="lapsed" title="Past their last day" shelf={@shown.lapsed}>
    view footer(_) { <span class="badge lapsed">"Lapsed. Ask a manager."</span> }
  </ShelfOf>
  <ShelfOf id="honored" title="Had their gesture, not back since" shelf={@shown.honored}>
    view footer(summary) {
      <VisitButton guest={summary.guest} on.click={@visiting = summary.guest}/>
    }
  </ShelfOf>
  <ShelfOf id="others" title="Nothing owed" shelf={@shown.others}>
    view footer(summary) {
      <StageBadge stage={summary.stage}/>
      if summary.stage is :won_back {
        <VisitButton guest={summary.guest} on.click={@visiting = summary.guest}/>
      }
    }
  </ShelfOf>
  if @honoring is some(summary) {
    <HonorDialog summary={summary} on.close={@honoring = none}/>
  }
  if @visiting is some(guest) { <VisitDialog guest={guest} on.close={@visiting = none}/> }
}

view ShelfOf(title: Str, shelf: Shelf, footer: view(Summary), ...div) {
  if shelf.total == 0 { return }

  <div class="stack shelf" ...>
    <h2>"{title} " <span class="muted">"{shelf.total}"</span></h2>
    <ul class="tickets">
      for summary in shelf.newest {
        companions = shelf.companions.filter(it => it.evening_id == summary.id)
        <Ticket summary={summary} companions={companions}>footer(summary)</Ticket>
      }
    </ul>
    if shelf.total > shelf.newest.size {
      <p class="muted">
        "These are the latest {shelf.newest.size}. Search to find any of the others."
      </p>
    }
  </div>
}

view Ticket(summary: Summary, companions: [Companion], children: view()) {
  <li class="card ticket" class.voucher={summary.stage is :promised}>
    <div class="row">
      <h3><a class="cover" href="/evenings/{summary.id}">{summary.guest.name}</a></h3>
      <small class="muted end">"Tel. …{summary.guest.last_four}"</small>
    </div>
    if not companions.is_empty() {
      names = companions.map(it => "{it.guest.name} (…{it.guest.last_four})")
      <p class="companions">"Same party: {names.join(", ")}"</p>
    }
    if summary.gesture is some(gesture) {
      <p class="gesture">{gesture.name}</p>
      <p class="muted detail">
        if gesture.honored_on is some(day) {
          "Honored on {short_day(day)}"
        } else {
          "Promised by {gesture.promised_by} on {short_day(gesture.promised_on)}"
        }
      </p>
      if gesture.honored_on is none {
        <p class="muted last-day">{last_day_text(gesture.last_day)}</p>
      }
    }
    <p class="muted">"{summary.complaint.problem.label}, {short_day(summary.complaint.day)}"</p>
    <div class="row">children()</div>
  </li>
}
