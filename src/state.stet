// What the server saves. Rows are held in memory, and each change is synced to a log on disk before
// the reply is sent.
import time { Date, YearMonth }
import server/members
import server/saved_state
import server/store
import ../share/lifetimes { Lifetime }
import ../share/money { Pesos }
import ./phone_book { Contacts }
import ./roles { Role }
import ./rows {
  Evening, EveningIndexes, Event, Gesture, Stamp, Guest, Line, Month, Name, Promise, Visit,
}
import ./rules
import ./similarity

pub type State {
  pub names: store.Table<Text, Name> = store.Table(),  // the staff's, by user id
  pub guests: store.Table<Text, Guest> = store.Table(),
  pub contacts: Contacts = store.Table(),  // by guest id
  pub evenings: store.Table<Text, Evening, store.InMemory, EveningIndexes> = store.Table(),
  pub history: store.Table<(Text, Text), Line> = store.Table(),  // by evening id, oldest first
  pub gestures: store.Table<Text, Gesture> = store.Table(),
  pub promises: store.Table<Text, Promise> = store.Table(),  // by evening id
  pub months: store.Table<YearMonth, Month> = store.Table(),
  pub visits: store.Table<(Text, Date), Visit> = store.Table(),  // by guest id and day
  pub lifetime: Lifetime = 60,

  // Who last invited each account, both by user id. An earlier release's invitations have no row.
  pub inviters: store.Table<Text, Text> = store.Table(),
}

pub State is store.Tables

pub const database = saved_state.Database<State>.new()

// Users sign in with an email address that they've shown is theirs. Their session is in a cookie.
pub const store_options: saved_state.Options = saved_state.Options {
  members: members.Options {
    token_transport: :cookie,
    names: :confirmed_emails,
    top_role: Role.owner.rank(),  // So that an owner who leaves can be removed by another.
  },
}

pub State is saved_state.Stored {
  keeps_members = true
  keeps_jobs = true
  staff_role = Role.manager.rank()  // The lowest rank for an export that takes `Staff`.

  // This runs after every change, whichever mutation made it. If a rule is broken, nothing is
  // saved.
  fn rules(before: State, after: State, edit tx: saved_state.Tx) {
    // A new table won't compile until it's listed here. Give it a rule in rules.stet.
    State {
      names: _,
      guests: _,
      contacts: _,
      evenings: _,
      history: _,
      gestures: _,
      promises: _,
      months: _,
      visits: _,
      lifetime: _,
      inviters: _,
    } = after

    tx.guard_rule(
      "only a manager can set someone else's name",
      rules.names_set_by_managers(before, after, tx),
    )

    tx.guard_rule(
      "an invitation is saved in its sender's name, which stays as long as the account",
      rules.invitations_keep_their_senders(before, after, tx),
    )

    kept_menu = tx.keeps_rule(
      "only an owner can change the menu",
      rules.menu_set_by_owners(before, after, tx),
    )
    proved require kept_menu

    kept_lifetime = tx.keeps_rule(
      "only an owner can change how long promises last",
      rules.lifetime_set_by_owners(before, after, tx),
    )
    proved require kept_lifetime

    kept_guests = tx.keeps_rule(
      "only a manager can correct a guest",
      rules.guests_corrected_by_managers(before, after, tx),
    )
    proved require kept_guests

    kept_past = tx.keeps_rule(
      "a guest stays in the book, with every name and number that they've had",
      rules.guests_keep_their_past(before, after),
    )
    proved require kept_past

    kept_evenings = tx.keeps_rule(
      "an evening stays in the book, under its guest and whoever recorded it",
      rules.evenings_stay(before, after, tx),
    )
    proved require kept_evenings

    kept_seatings = tx.keeps_rule(
      "an entry keeps all that it has been compared by",
      rules.evenings_keep_their_past(before, after),
    )
    proved require kept_seatings

    kept_dates = tx.keeps_rule(
      "an evening isn't recorded before it happens",
      rules.evenings_have_happened(before, after, tx),
    )
    proved require kept_dates

    kept_calls = tx.keeps_rule(
      "only managers handle calls, each in their own name",
      rules.calls_made_by_managers(before, after, tx),
    )
    proved require kept_calls

    kept_naming = tx.keeps_rule(
      "closing as the same party names another entry, less than a week away",
      rules.same_party_is_named(before, after),
    )
    proved require kept_naming

    kept_history = tx.keeps_rule(
      "the history is only added to, in one's own name",
      rules.history_only_grows(before, after, tx),
    )
    proved require kept_history

    kept_promising = tx.keeps_rule(
      "only the manager who has the call promises, and on today's terms",
      rules.promises_start_right(before, after, tx),
    )
    proved require kept_promising

    kept_confirming = tx.keeps_rule(
      "a promise sets apart each similar evening that has a gesture",
      rules.similar_evenings_are_confirmed(before, after),
    )
    proved require kept_confirming

    kept_confirmer = tx.keeps_rule(
      "the history says who set a similar evening apart",
      rules.confirmations_are_in_history(before, after),
    )
    proved require kept_confirmer

    kept_one_gesture = tx.keeps_rule(
      "a promise is never replaced, and until it's honored only a manager edits it",
      rules.promises_are_never_replaced(before, after, tx),
    )
    proved require kept_one_gesture

    kept_honoring = tx.keeps_rule(
      "a gesture is honored in one's own name, which changes nothing else of it",
      rules.honoring_changes_nothing_else(before, after, tx),
    )
    proved require kept_honoring

    kept_once = tx.keeps_rule(
      "a gesture is honored only once, and then only its day can change",
      rules.gestures_are_honored_once(before, after),
    )
    proved require kept_once

    kept_days = tx.keeps_rule(
      "a gesture is honored for a day from its promise until today",
      rules.honored_days_have_come(before, after, tx),
    )
    proved require kept_days

    kept_honored_days = tx.keeps_rule(
      "only whoever honored a gesture, or a manager, corrects its day",
      rules.days_corrected_by_honorers_or_managers(before, after, tx),
    )
    proved require kept_honored_days

    kept_terms = tx.keeps_rule(
      "a promise's cost, month or last day is replaced only by renewing it, on today's terms",
      rules.terms_change_by_renewing(before, after, tx),
    )
    proved require kept_terms

    kept_reminders = tx.keeps_rule(
      "a reminder is taken in one's own name, and only whoever has it ends it",
      rules.reminders_ended_by_their_takers(before, after, tx),
    )
    proved require kept_reminders

    kept_lapsing = tx.keeps_rule(
      "only a manager honors a lapsed promise",
      rules.lapsed_promises_honored_by_managers(before, after, tx),
    )
    proved require kept_lapsing

    kept_one_occasion = tx.keeps_rule(
      "no gesture is honored after a similar entry's, unless they've been set apart",
      rules.second_gestures_are_confirmed(before, after),
    )
    proved require kept_one_occasion

    kept_taking_back = tx.keeps_rule(
      "only its manager or an owner takes a promise back, and never once it's honored",
      rules.promises_stay(before, after, tx),
    )
    proved require kept_taking_back

    kept_entry = tx.keeps_rule(
      "an evening that has a gesture can't be changed",
      rules.promised_evenings_are_fixed(before, after),
    )
    proved require kept_entry

    kept_budget = tx.keeps_rule(
      "only an owner sets a budget, and not for a month that's over",
      rules.budgets_set_by_owners(before, after, tx),
    )
    proved require kept_budget

    kept_visits = tx.keeps_rule(
      "a visit is recorded once it has happened, and removed by its recorder or a manager",
      rules.visits_have_happened(before, after, tx),
    )
    proved require kept_visits

    kept_evening_lines = tx.keeps_rule(
      "the history shows each step of an entry and its call",
      rules.evenings_are_in_history(before, after),
    )
    proved require kept_evening_lines

    kept_promise_lines = tx.keeps_rule(
      "the history shows each promise that's made, renewed, honored or taken back",
      rules.promises_are_in_history(before, after),
    )
    proved require kept_promise_lines

    kept_day_lines = tx.keeps_rule(
      "the history shows each correction of a gesture's day, from what and to what",
      rules.corrected_days_are_in_history(before, after),
    )
    proved require kept_day_lines

    kept_reminder_lines = tx.keeps_rule(
      "the history shows each step of a reminder",
      rules.reminders_are_in_history(before, after),
    )
    proved require kept_reminder_lines

    kept_guest_lines = tx.keeps_rule(
      "a guest's correction shows in the history of each of their evenings",
      rules.corrected_guests_are_in_history(before, after),
    )
    proved require kept_guest_lines

    if not tx.skips_proof {
      proved require rules.parties_get_one_gesture(before, after)

      // `similarity.entries_stay_similar` rests on this.
      proved require similarity.loses_nothing(before, after)
    }
  }

  // These are proved too, and a release tests them on the rows that it starts with.
  fn invariants(before: State, after: State, edit checks: saved_state.Checks) {
    // A Month's type keeps this total within its budget.
    totals_add_up = after.promises.totals_match(
      before.promises,
      key: promise => promise.month,
      amount: promise => promise.cost,
      totals: after.months,
      totals_before: before.months,
      total: month => month.promised,
    )
    kept_totals = checks.keeps_rule("a month's total is the sum of its promises", totals_add_up)
    proved require kept_totals

    kept_in_time = checks.keeps_rule(
      "no gesture is honored for a day after its last, or before its latest renewal",
      rules.gestures_are_honored_in_time(before, after),
    )
    proved require kept_in_time

    kept_references = checks.keeps_rule(
      "every evening has a guest, whose number is sealed for the managers",
      rules.evenings_have_guests(before, after),
    )
    proved require kept_references

    kept_parties = checks.keeps_rule(
      "an entry that's named as the same party stays in the results",
      rules.named_entries_count(before, after),
    )
    proved require kept_parties

    // This step keeps the next one's proof short at a start, when every row is new.
    proved require every id: Text {
      if checks.have_passed() and before.evenings.row(id) is none {
        after.evenings.row(id) is not some(evening) or rules.names_one_that_counts(after, evening)
      }
    }

    proved require if rules.every_party_counts(before) and checks.have_passed() {
      rules.every_party_counts(after)
    }
  }
}

pub proof fn new_book_counts_every_party() { claim rules.every_party_counts(State {}) }

// Returns the guest's entry for this date. The store keeps them from having two.
pub fn State.entry_of(self, guest_id: Str, day: Date) -> Evening? {
  claim (result is none) == every id: Text {
    if @evenings.row(id) is some(evening) {
      evening.guest_id != guest_id or evening.complaint.day != day
    }
  }

  @evenings.find(it => it.guest_and_day, (guest_id, day))?.1
}

// Adds a line to an evening's history, in the name of whoever is making this change.
pub fn State.log(edit self, edit tx: saved_state.Tx, evening_id: Str, take event: Event) {
  @history.insert((evening_id, tx.new_id()), Line { stamp: stamp(tx), event })
}

// Adds the same line to the history of each of a guest's evenings.
pub fn State.log_for_guest(edit self, edit tx: saved_state.Tx, guest_id: Str, take event: Event) {
  spec wanted = Line { stamp: stamp(old tx), event: old event }
  claim every key: (Text, Text) {
    @history.row(key) == (old @history).row(key)
      or ((old @history).row(key) is none and @history.row(key) == wanted)
  }

  claim every id: Text {
    if @evenings.row(id)?.guest_id == guest_id {
      any line_id: Text {
        (old @history).row((id, line_id)) is none and @history.row((id, line_id)) == wanted
      }
    }
  }

  (line_id, line) = (tx.new_id(), Line { stamp: stamp(tx), event })
  spec earlier = @history
  evening_ids = @evenings.all_with_key(it => it.guest, guest_id).keys()
  for done, evening_id in evening_ids {
    // Each evening so far has gained the line.
    invariant every i in 0..done {
      earlier.row((evening_ids[i], line_id)) is none
        and @history.row((evening_ids[i], line_id)) == line
    }

    // So far, the history has only gained copies of this line.
    invariant every key: (Text, Text) {
      @history.row(key) == earlier.row(key)
        or (earlier.row(key) is none and @history.row(key) == line)
    }

    @history.insert((evening_id, line_id), line)
  }
}

pub fn stamp(tx: saved_state.Tx) -> Stamp { Stamp { by: tx.user_id, at: tx.now } }

// A month that has no row yet has the latest earlier budget, and nothing promised from it. The rule
// on budgets calls this too, so it can't notice a slip here, and the claims have to.
pub fn State.month(self, month: YearMonth) -> Month {
  claim result.promised == (@months.row(month)?.promised else 0)
  claim every set_in: YearMonth {
    if @is_latest_row(set_in, month) { @months.row(set_in)?.budget == result.budget }
  }

  claim if every earlier: YearMonth { earlier > month or @months.row(earlier) is none } {
    result.budget == 0
  }

  @months.get(month) else Month { budget: carried_budget(@months, month), promised: 0 }
}

// Whether `set_in` is the last month, up to and including `month`, that has a row.
pub spec fn State.is_latest_row(self, set_in: YearMonth, month: YearMonth) -> Bool {
  set_in <= month and @months.row(set_in) is not none and every later: YearMonth {
    if set_in < later <= month { @months.row(later) is none }
  }
}

fn carried_budget(months: store.Table<YearMonth, Month>, month: YearMonth) -> Pesos {
  latest = months.all().before(month).keys().max() else return 0
  months.get(latest)?.budget else panic("that month has a row")
}
