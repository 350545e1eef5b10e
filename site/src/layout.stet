// The frames that go around the screens.
import avatar { Avatar }
import icons { Icon }
import router
import widgets/dialog
import widgets/toasts
import ../../share/calendar
import ../../src/account
import ../../src/calling
import ./sign_in { SignInAgain }

// Goes around every screen.
pub view Layout(children: view()) {
  <title>"Bring the Table Back"</title>
  if Server.session_ended { <SignInAgain/> }

  // An invisible screen keeps its typing and its scroll position.
  <div class.signed-out={Server.session_ended}>children()</div>
  <dialog.ConfirmDialog/>
  <toasts.ToastList/>

  // The last title wins, and the screen's may be private.
  if Server.session_ended { <title>"Sign in again"</title> }
}

// Goes around the screens that need no account. It isn't a layout, since the error page is drawn
// only in those that it shares with the screen that was refused.
pub view Doorway(children: view()) {
  <div class="doorway">
    <aside class="dark">
      <Icon name={icons.beef}/>
      <p class="wordmark">"Bring the Table Back"</p>
      <p>"Every apology, followed all the way to the next dinner."</p>
    </aside>
    <main class="stack">children()</main>
  </div>
}

// Goes around the staff's screens.
pub view Shell(children: view()) in Layout {
  live me = await Server.account.me()

  task live { await Server.follow_changes() }

  // The desk's tablet is left on overnight, and nothing is saved when a day or a month turns.
  task turn_days {
    loop {
      await sleep(calendar.until_tomorrow(Clock.now()) + 1m)
      Server.refresh()
    }
  }

  <div class="shell side">
    <header class="dark">
      <a class="brand" href="/"><Icon name={icons.beef}/>"Bring the Table Back"</a>
      <nav>
        <a href="/" aria-current={current("")}><Icon name={icons.concierge_bell}/>"Front desk"</a>
        if @me.may.has(:call_guests) {
          <a href="/calls" aria-current={current("calls")}>
            <Icon name={icons.phone}/>"Calls"<WaitingCount/>
          </a>
        }
        <a href="/book" aria-current={current("book")}><Icon name={icons.book_open}/>"The book"</a>
        if @me.may.has(:see_money) {
          <a href="/results" aria-current={current("results")}>
            <Icon name={icons.trending_up}/>"Results"
          </a>
          <a href="/budget" aria-current={current("budget")}><Icon name={icons.wallet}/>"Budget"</a>
        }
        if @me.may.has(:invite_hosts) {
          <a class="wide-only" href="/people" aria-current={current("people")}>
            <Icon name={icons.users}/>
            "Staff"
          </a>
        }
      </nav>
      <div class="row account">
        <a href="/account" aria-label="Your account">
          <Avatar name={@me.name}/>
          <span class="wide-only">{@me.name}<small>{@me.role.name}</small></span>
        </a>
        <button
          class="ghost icon"
          aria-label="Sign out"
          title="Sign out"
          on.click={Server.sign_out("/")}
        >
          <Icon name={icons.log_out}/>
        </button>
      </div>
    </header>
    <main class="flow">children()</main>
  </div>
}

view WaitingCount() {
  live waiting = Server.calling.waiting_count()

  if @waiting is some(count) and count > 0 { <span class="badge count">"{count}"</span> }
}

fn current(section: Str) -> Literal? {
  if (router.segments().first() else "") == section { "page" } else { none }
}
