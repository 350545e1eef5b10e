// What the server saves. Rows are held in memory, and each change is synced to a log on disk before
// the reply is sent.
import time { Date, YearMonth }
import server/members
import server/saved_state
import server/store
import ../share/lifetimes { Lifetime }
import ../share/money { Pesos }
import ./phone_book { Contacts }
import ./roles { Role }
import ./rows {
  Evening, EveningIndexes, Event, Gesture, Stamp, Guest, Line, Month, Name, Promise, Visit,
}
import ./rules
import ./similarity

pub type State {
  pub names: store.Table<Text, Name> = store.Table(),  // the staff's, by user id
  pub guests: store.Table<Text, Guest> = store.Table(),
  pub contacts: Contacts = store.Table(),  // by guest id
  pub evenings: store.Table<Text, Evening, store.InMemory, EveningIndexes> = store.Table(),
  pub history: store.Table<(Text, Text), Line> = store.Table(),  // by evening id, oldest first
  pub gestures: store.Table<Text, Gesture> = store.Table(),
  pub promises: store.Table<Text, Promise> = store.Table(),  // by evening id
  pub months: store.Table<YearMonth, Month> = store.Table(),
  pub visits: store.Table<(Text, Date), Visit> = store.Table(),  // by guest id and day
  pub lifetime: Lifetime = 60,

  // Who last invited each account, both by user id. An earlier release's invitations have no row.
  pub inviters: store.Table<Text, Text> = store.Table(),
}

pub State is store.Tables

pub const database = saved_state.Database<State>.new()

// Users sign in with an email address that they've shown is theirs. Their session is in a cookie.
pub const store_options: saved_state.Options = saved_state.Options {
  members: members.Options {
    token_transport: :cookie,
    names: :confirmed_emails,
    top_role: Role.owner.rank(),  // So that an owner who leaves can be removed by another.
  },
}

pub State is saved_state.Stored {
  keeps_members = true
  keeps_jobs = true
  staff_role = Role.manager.rank()  // The lowest rank for an export that takes `Staff`.

  // This runs after every change, whichever mutation made it. If a rule is broken, nothing is
  // saved.
  fn rules(before: State, after: State, edit tx: saved_state.Tx) {
    // A new table won't compile until it's listed here. Give it a rule in rules/.
    State {
      names: _,
      guests: _,
      contacts: _,
      evenings: _,
      history: _,
      gestures: _,
      promises: _,
      months: _,
      visits: _,
      lifetime: _,
      inviters: _,
    } = after

    rules.keep_staff_rules(before, after, edit tx)
    rules.keep_guest_rules(before, after, edit tx)
    rules.keep_evening_rules(before, after, edit tx)
    rules.keep_party_rules(before, after, edit tx)
    rules.keep_promise_rules(before, after, edit tx)
    rules.keep_honoring_rules(before, after, edit tx)
    rules.keep_second_gesture_rules(before, after, edit tx)
    rules.keep_last_day_rules(before, after, edit tx)
    rules.keep_reminder_rules(before, after, edit tx)
    rules.keep_money_rules(before, after, edit tx)
    rules.keep_visit_rules(before, after, edit tx)
    rules.keep_history_rules(before, after, edit tx)

    // These two are only proved, and never run. Since this function has such lines of its own,
    // those in the functions above are also proved of every mutation.
    if not tx.skips_proof {
      proved require rules.parties_get_one_gesture(before, after)

      // `similarity.entries_stay_similar` rests on this.
      proved require similarity.loses_nothing(before, after)
    }
  }

  // These are proved too, and a release tests them on the rows that it starts with.
  fn invariants(before: State, after: State, edit checks: saved_state.Checks) {
    rules.keep_money_invariants(before, after, edit checks)
    rules.keep_honoring_invariants(before, after, edit checks)
    rules.keep_guest_invariants(before, after, edit checks)
    rules.keep_party_invariants(before, after, edit checks)
    proved require if rules.every_party_counts(before) and checks.have_passed() {
      rules.every_party_counts(after)
    }
  }
}

// Returns the guest's entry for this date. The store keeps them from having two.
pub fn State.entry_of(self, guest_id: Str, day: Date) -> Evening? {
  claim (result is none) == every id: Text {
    if @evenings.row(id) is some(evening) {
      evening.guest_id != guest_id or evening.complaint.day != day
    }
  }

  @evenings.find(it => it.guest_and_day, (guest_id, day))?.1
}

// Adds a line to an evening's history, in the name of whoever is making this change.
pub fn State.log(edit self, edit tx: saved_state.Tx, evening_id: Str, take event: Event) {
  @history.insert((evening_id, tx.new_id()), Line { stamp: stamp(tx), event })
}

// Adds the same line to the history of each of a guest's evenings.
pub fn State.log_for_guest(edit self, edit tx: saved_state.Tx, guest_id: Str, take event: Event) {
  spec wanted = Line { stamp: stamp(old tx), event: old event }
  claim every key: (Text, Text) {
    @history.row(key) == (old @history).row(key)
      or ((old @history).row(key) is none and @history.row(key) == wanted)
  }

  claim every id: Text {
    if @evenings.row(id)?.guest_id == guest_id {
      any line_id: Text {
        (old @history).row((id, line_id)) is none and @history.row((id, line_id)) == wanted
      }
    }
  }

  (line_id, line) = (tx.new_id(), Line { stamp: stamp(tx), event })
  spec earlier = @history
  evening_ids = @evenings.all_with_key(it => it.guest, guest_id).keys()
  for done, evening_id in evening_ids {
    // Each evening so far has gained the line.
    invariant every i in 0..done {
      earlier.row((evening_ids[i], line_id)) is none
        and @history.row((evening_ids[i], line_id)) == line
    }

    // So far, the history has only gained copies of this line.
    invariant every key: (Text, Text) {
      @history.row(key) == earlier.row(key)
        or (earlier.row(key) is none and @history.row(key) == line)
    }

    @history.insert((evening_id, line_id), line)
  }
}

pub fn stamp(tx: saved_state.Tx) -> Stamp { Stamp { by: tx.user_id, at: tx.now } }

// A month that has no row yet has the latest earlier budget, and nothing promised from it. The rule
// on budgets calls this too, so it can't notice a slip here, and the claims have to.
pub fn State.month(self, month: YearMonth) -> Month {
  claim result.promised == (@months.row(month)?.promised else 0)
  claim every set_in: YearMonth {
    if @is_latest_row(set_in, month) { @months.row(set_in)?.budget == result.budget }
  }

  claim if every earlier: YearMonth { earlier > month or @months.row(earlier) is none } {
    result.budget == 0
  }

  @months.get(month) else Month { budget: carried_budget(@months, month), promised: 0 }
}

// Whether `set_in` is the last month, up to and including `month`, that has a row.
pub spec fn State.is_latest_row(self, set_in: YearMonth, month: YearMonth) -> Bool {
  set_in <= month and @months.row(set_in) is not none and every later: YearMonth {
    if set_in < later <= month { @months.row(later) is none }
  }
}

fn carried_budget(months: store.Table<YearMonth, Month>, month: YearMonth) -> Pesos {
  latest = months.all().before(month).keys().max() else return 0
  months.get(latest)?.budget else panic("that month has a row")
}
