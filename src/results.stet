// Which gestures were followed by a further visit at full price.
import fields
import time { Date }
import server/backend { Now, User }
import ../share/calendar
import ../share/complaints { Problem }
import ../share/periods { Period }
import ./access
import ./rows { Promise }
import ./state { State }
import ./summaries { Summary }

// Each count includes those after it. `spent` is the cost of the gestures that were honored.
pub data Tally { evenings: Int, promised: Int, honored: Int, won_back: Int, spent: Int }

pub data GestureTally { key id: Text, name: Text, tally: Tally }
pub data ProblemTally { problem: Problem, tally: Tally }

// A gesture that was honored, and what came of it.
pub data Outcome {
  evening_id: Text,
  guest: Text,
  gesture: Text,
  honored_on: Date,
  won_back_on: Date?,
}

pub Outcome is fields.Fields

// The full-price visits that followed a gesture. `with_bill` of them have an amount.
pub data Takings { visits: Int, with_bill: Int, billed: Int }

pub data Report {
  since: Date?,
  total: Tally,
  guests_won_back: Int,
  takings: Takings,
  gestures: List<GestureTally>,
  problems: List<ProblemTally>,
  outcomes: List<Outcome>,
}

data Case { summary: Summary, promise: Promise? }

export query report(user: User, db: State, now: Now, period: Period) -> Report {
  access.permit(user.role, :see_money)
  since = period.first_day(calendar.day_of(now))
  cases = cases_since(db, user, since)
  won_back = cases.filter(it => it.summary.stage is :won_back)
  Report {
    since,
    total: tally(cases),
    guests_won_back: Set.of(won_back.map(it => it.summary.guest.id)).size,
    takings: takings(db, won_back),
    gestures: by_gesture(db, user, cases),
    problems: by_problem(cases),
    outcomes: cases.filter_map(it => outcome(it.summary)),
  }
}

fn cases_since(db: State, user: User, since: Date?) -> List<Case> {
  access.evenings(db, user).filter_map(((id, evening)) => {
    if since is some(first) and evening.complaint.day < first { return none }
    if evening.call is :closed(closing) and not closing.was_real { return none }
    Case { summary: summaries.summary(db, id, evening), promise: db.promises.get(id) }
  })
}

fn tally(cases: [Case]) -> Tally {
  promises = cases.filter_map(it => it.promise)
  honored = promises.filter(it => it.honored is not none)
  Tally {
    evenings: cases.size,
    promised: promises.size,
    honored: honored.size,
    won_back: cases.count(it => it.summary.stage is :won_back),
    spent: honored.sum(it => Int(it.cost)),
  }
}

// A gesture that has been renamed goes by its new name.
fn by_gesture(db: State, user: User, cases: [Case]) -> List<GestureTally> {
  tallies = access.menu(db, user).map(((id, gesture)) => GestureTally {
    id,
    name: gesture.name,
    tally: tally(cases.filter(it => it.promise?.gesture_id == id)),
  })

  tallies.filter(it => it.tally.promised > 0)
}

// The commonest come first.
fn by_problem(cases: [Case]) -> List<ProblemTally> {
  tallies = Problem.all.map(problem => ProblemTally {
    problem,
    tally: tally(cases.filter(it => it.summary.complaint.problem == problem)),
  })

  tallies.filter(it => it.tally.evenings > 0).sorted_by(it => -it.tally.evenings)
}

fn outcome(summary: Summary) -> Outcome? {
  gesture = try summary.gesture
  Outcome {
    evening_id: summary.id,
    guest: summary.guest.name,
    gesture: gesture.name,
    honored_on: try gesture.honored_on,
    won_back_on: gesture.won_back_on,
  }
}

// One visit can follow two of a guest's gestures, so the visits are gathered in a Map.
fn takings(db: State, won_back: [Case]) -> Takings {
  var bills = Map<(Text, Date), Int?>()
  for case in won_back {
    guest_id = case.summary.guest.id
    honor = case.promise?.honored else continue
    returns = summaries.returns_of(db, guest_id)
    for (key, visit) in db.visits.all().under(guest_id).to_list() {
      if returns.counts(key.1, honor.day) { bills[key] = visit.bill }
    }
  }

  amounts = bills.values().filter_map(bill => bill)
  Takings { visits: bills.size, with_bill: amounts.size, billed: amounts.sum() }
}
