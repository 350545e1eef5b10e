// Where a host writes down a guest who left unhappy.
import router
import widgets/toasts
import ../../share/calendar
import ../../share/complaints { Problem }
import ../../src/evenings
import ../../src/summaries { GuestName }
import ./layout { Shell }
import ./parts { Field }

view RecordScreen() at "/record" in Shell {
  var today = calendar.day_of(Clock.now())
  var has_begun = false
  var typed_phone = ""
  live found = Server.evenings.guest_with(@typed_phone)
  live known = @found else none

  // The form may be left open for days. Once the host has begun, its date mustn't change.
  task turn_days {
    run while not @has_begun

    loop {
      await sleep(calendar.until_tomorrow(Clock.now()))
      @today = calendar.day_of(Clock.now())
    }
  }

  // This reads the clock again, since a tablet that has been asleep runs its timers late.
  fn begin() {
    if not @has_begun { @today = calendar.day_of(Clock.now()) }
    @has_begun = true
  }

  <title>"Record a bad evening"</title>
  <header>
    <hgroup>
      <h1>"Record a bad evening"</h1>
      <p>"One entry for the whole table. A manager will call them."</p>
    </hgroup>
  </header>
  <form
    class="card form-card"
    on.input={begin()}
    on.submit={
      // allow(unchecked-edit): This only adds an evening, and suggests today for it.
      id = await Server.evenings.record(form)
      toasts.show("It's in the book, and in the managers' calls.", kind: :success)
      router.replace("/evenings/{id}")
    }
  >
    <div class="pair">
      <Field
        label="Phone"
        name="phone"
        type="tel"
        placeholder="11 4321-5678"
        autocomplete="off"
        data-never-store=""
        required
        autofocus
        on.input={@typed_phone = value}
      />
      <Field
        label="Guest's name"
        name="name"
        value={@known?.name else ""}
        autocomplete="off"
        required
      />
    </div>
    if @known is some(guest) { <KnownGuest guest={guest}/> }
    <div class="pair">
      <Field label="Evening" name="day" type="date" value={@today} required/>
      <Field label="Table (if known)" name="table_number" inputmode="numeric" autocomplete="off"/>
    </div>
    <fieldset class="choices" name="problem">
      <legend>"What went wrong?"</legend>
      for problem in Problem.all {
        <label>
          <input type="radio" name="problem" value={problem.name} required/>{problem.label}
        </label>
      }
    </fieldset>
    <label>
      "What happened"
      <textarea
        name="story"
        rows="4"
        placeholder="What the manager should know before calling"
        required
      ></textarea>
    </label>
    <footer>
      <button class="primary">"Put it in the book"</button>
      <button type="button" on.click={router.push("/")}>"Cancel"</button>
    </footer>
  </form>
}

view KnownGuest(guest: GuestName) {
  <p class="alert" role="status">
    <span>
      "That number is in the book as "
      <a href="/guests/{guest.id}">{guest.name}</a>
      ", so this evening will go under that name."
    </span>
  </p>
}
