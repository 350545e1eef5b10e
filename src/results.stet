// Which gestures were followed by a further visit at full price.
import fields
import time { Date }
import server/backend { Now, User }
import ../share/calendar
import ../share/complaints { Problem }
import ../share/periods { Period }
import ./access
import ./rows { Promise }
import ./state { State }
import ./summaries { Summary }
import ./won_back

// Of those promised, some are honored and some are lapsed. `spent` is the cost of those honored.
pub data Tally {
  evenings: Int,
  promised: Int,
  lapsed: Int,
  honored: Int,
  won_back: Int,
  spent: Int,
}

pub data GestureTally { key id: Text, name: Text, tally: Tally }
pub data ProblemTally { problem: Problem, tally: Tally }

// A gesture that was honored, and what came of it.
pub data Outcome {
  evening_id: Text,
  guest: Text,
  gesture: Text,
  honored_on: Date,
  won_back_on: Date?,
}

pub Outcome is fields.Fields

// The full-price visits that followed a gesture. `with_bill` of them have an amount.
pub data Takings { visits: Int, with_bill: Int, billed: Int }

pub data Report {
  since: Date?,
  total: Tally,
  guests_won_back: Int,
  takings: Takings,
  gestures: List<GestureTally>,
  problems: List<ProblemTally>,
  outcomes: List<Outcome>,
}

data Case { summary: Summary, promise: Promise? }

export query report(user: User, db: State, now: Now, period: Period) -> Report {
  claim if succeeds {
    is_tally(db, covered(db, result.since), calendar.day_of(now), result.total)
  }

  claim if succeeds {
    are_by_gesture(db, covered(db, result.since), calendar.day_of(now), result.gestures)
  }

  claim if succeeds { are_takings(db, covered(db, result.since), result.takings) }
  claim if succeeds {
    every listed in result.outcomes { has_menu_name(db, listed) }
  }

  access.permit(user.role, :see_money)
  today = calendar.day_of(now)
  since = period.first_day(today)
  cases = cases_since(db, user, since, today)
  wins = cases.filter(it => it.summary.stage is :won_back)
  Report {
    since,
    total: tally(db, cases, today),
    guests_won_back: Set.of(wins.map(it => it.summary.guest.id)).size,
    takings: takings(db, cases),
    gestures: by_gesture(db, user, cases, today),
    problems: by_problem(db, cases, today),
    outcomes: outcomes(db, cases),
  }
}

fn cases_since(db: State, user: User, since: Date?, today: Date) -> List<Case> {
  claim ids_of(result) == covered(db, since) and are_from(db, result)

  rows = access.evenings_as_recorded(db, user).filter(((_, evening)) => {
    if since is some(first) and evening.complaint.day < first { return false }
    if evening.call is :closed(closing) { closing.was_real } else { true }
  })

  rows.map(((id, evening)) => Case {
    summary: summaries.summary(db, id, evening, today),
    promise: db.promises.get(id),
  })
}

fn tally(db: State, cases: [Case], today: Date) -> Tally {
  proved require are_from(db, cases)
  claim is_tally(db, ids_of(cases), today, result)

  Tally {
    evenings: cases.size,
    promised: cases.count(it => it.promise is not none),
    lapsed: cases.count(it => it.promise is some(made) and made.is_lapsed(today)),
    honored: cases.count(it => it.promise?.honored is not none),
    won_back: cases.count(it => it.summary.stage is :won_back),
    spent: cases.sum(it => if it.promise is some(made) and made.honored is not none {
      Int(made.cost)
    } else {
      0
    }),
  }
}

// A gesture that has been renamed goes by its new name.
fn by_gesture(db: State, user: User, cases: [Case], today: Date) -> List<GestureTally> {
  proved require are_from(db, cases)
  claim if succeeds { are_by_gesture(db, ids_of(cases), today, result) }

  tallies = access.menu(db, user).map(((id, gesture)) => GestureTally {
    id,
    name: gesture.name,
    tally: tally(db, with_gesture(db, cases, id), today),
  })

  tallies.filter(it => it.tally.promised > 0)
}

fn with_gesture(db: State, cases: [Case], gesture_id: Str) -> List<Case> {
  proved require are_from(db, cases)
  claim ids_of(result) == given(db, ids_of(cases), gesture_id) and are_from(db, result)

  cases.filter(it => it.promise?.gesture_id == gesture_id)
}

// The commonest come first.
fn by_problem(db: State, cases: [Case], today: Date) -> List<ProblemTally> {
  proved require are_from(db, cases)

  tallies = Problem.all.map(problem => ProblemTally {
    problem,
    tally: tally(db, cases.filter(it => it.summary.complaint.problem == problem), today),
  })

  tallies.filter(it => it.tally.evenings > 0).sorted_by(it => -it.tally.evenings)
}

// The latest evenings come first.
fn outcomes(db: State, cases: [Case]) -> List<Outcome> {
  dated = cases.filter_map(it => (it.summary.complaint.day, try outcome(db, it.summary)))
  dated.sorted_by(it => it.0).reversed().map(it => copy it.1)
}

fn outcome(db: State, summary: Summary) -> Outcome? {
  (gesture, promise) = (try summary.gesture, try db.promises.get(summary.id))
  Outcome {
    evening_id: summary.id,
    guest: summary.guest.name,
    gesture: db.gestures.get(promise.gesture_id)?.name else panic("a gesture stays on the menu"),
    honored_on: try gesture.honored_on,
    won_back_on: gesture.won_back_on,
  }
}

// One visit can follow two of a guest's gestures, and counts once.
fn takings(db: State, cases: [Case]) -> Takings {
  proved require are_from(db, cases)
  claim are_takings(db, ids_of(cases), result)

  keys = visits_after(db, cases)
  visits = db.visits.all().to_list().filter(((key, _)) => keys.has(key))
  Takings {
    visits: visits.size,
    with_bill: visits.count(((_, visit)) => visit.bill is not none),
    billed: visits.sum(((_, visit)) => Int(visit.bill else 0)),
  }
}

// Returns the keys of the full-price visits that followed any of these gestures.
fn visits_after(db: State, cases: [Case]) -> Set<(Text, Date)> {
  proved require are_from(db, cases)
  claim every key: (Text, Date) { result.has(key) == follows_any(db, ids_of(cases), key) }

  var keys = Set<(Text, Date)>()
  for done, case in cases {
    invariant every key: (Text, Date) {
      keys.has(key) == any i in 0..done { won_back.by_visit(db, cases[i].summary.id, key.0, key.1) }
    }

    spec earlier = keys
    days = days_after(db, case)
    for at, day in days {
      invariant every key: (Text, Date) {
        keys.has(key)
          == (earlier.has(key) or (key.0 == case.summary.guest.id and days[..at].has(key.1)))
      }

      keys.add((case.summary.guest.id, day))
    }
  }

  keys
}

fn days_after(db: State, case: Case) -> List<Date> {
  proved require is_from(db, case)
  claim every day: Date {
    result.has(day) == won_back.by_visit(db, case.summary.id, case.summary.guest.id, day)
  }

  honor = case.promise?.honored else return []
  returns = summaries.returns_of(db, case.summary.guest.id)
  returns.paid_days.filter(day => returns.counts(day, honor.day))
}

// ## What the figures mean
// Only the claims use these. Each `ids` is a list of evenings.

// The evenings from `since` on, apart from those that shouldn't have been in the book.
spec fn covered(db: State, since: Date?) -> [Text] {
  rows = db.evenings.entries().filter(((_, evening)) => {
    (if since is some(first) { first <= evening.complaint.day })
      and evening.call is not :closed(:duplicate | :mistake)
  })

  rows.map(row => row.0)
}

spec fn is_tally(db: State, ids: [Text], today: Date, figures: Tally) -> Bool {
  figures.evenings == ids.size
    and figures.promised == ids.count(id => db.promises.row(id) is not none)
    and figures.lapsed == ids.count(id => summaries.has_lapsed(db, id, today))
    and figures.honored == ids.count(id => db.promises.row(id)?.honored is not none)
    and figures.won_back == ids.count(id => won_back.after(db, id))
    and figures.spent == ids.sum(id => spent_on(db, id))
}

spec fn spent_on(db: State, id: Str) -> Int {
  if db.promises.row(id) is some(promise) and promise.honored is not none {
    promise.cost
  } else {
    0
  }
}

spec fn given(db: State, ids: [Text], gesture_id: Str) -> [Text] {
  ids.filter(id => db.promises.row(id)?.gesture_id == gesture_id)
}

spec fn are_by_gesture(db: State, ids: [Text], today: Date, rows: [GestureTally]) -> Bool {
  (every row in rows { is_tally(db, given(db, ids, row.id), today, row.tally) })
    and every (gesture_id, _) in db.gestures.entries() {
      given(db, ids, gesture_id).is_empty() or any row in rows { row.id == gesture_id }
    }
}

spec fn has_menu_name(db: State, listed: Outcome) -> Bool {
  db.promises.row(listed.evening_id) is some(promise)
    and db.gestures.row(promise.gesture_id)?.name == listed.gesture
}

spec fn follows_any(db: State, ids: [Text], visit: (Text, Date)) -> Bool {
  any id in ids { won_back.by_visit(db, id, visit.0, visit.1) }
}

spec fn are_takings(db: State, ids: [Text], figures: Takings) -> Bool {
  visits = db.visits.entries().filter(((key, _)) => follows_any(db, ids, key))
  figures.visits == visits.size
    and figures.with_bill == visits.count(((_, visit)) => visit.bill is not none)
    and figures.billed == visits.sum(((_, visit)) => visit.bill else 0)
}

spec fn ids_of(cases: [Case]) -> [Text] { cases.map(it => it.summary.id) }

spec fn are_from(db: State, cases: [Case]) -> Bool {
  every case in cases { is_from(db, case) }
}

// Whether a case says what the book does.
spec fn is_from(db: State, case: Case) -> Bool {
  id = case.summary.id
  db.evenings.row(id)?.guest_id == case.summary.guest.id
    and case.promise == db.promises.row(id)
    and (case.summary.stage is :won_back) == won_back.after(db, id)
}
