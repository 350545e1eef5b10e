// Recording a bad evening, reading it, and adding to it.
import calls { Edit }
import time { Date }
import server/backend { Now, Tx, User }
import ../share/calendar { day_text }
import ../share/complaints { Complaint, Problem, Story, TableNumber }
import ../share/phones { Phone }
import ./access
import ./account { name_of }
import ./days
import ./holds
import ./honored_days { HonoredDay }
import ./lookalikes { Lookalike }
import ./numbers
import ./parties
import ./phone_book
import ./reminders { ListedReminder }
import ./renewals { Renewal }
import ./roles { Role }
import ./rows { Evening, Event, Guest, Name }
import ./similarity { are_similar }
import ./state { State }
import ./summaries { GuestName, Summary, summary }

// A correction is sent as `:corrected`, with `old_values`. Its saved event has the story from both
// before and after it, and either may have been replaced since.
pub data HistoryLine {
  key id: Text,
  by: Text,
  at: Moment,
  event: Event,
  old_values: List<OldValue>,
}

// What a correction replaced.
pub type OldValue =
  | day(Date)
  | table_number(TableNumber?)
  | problem(Problem)
  | story(Story)
  | hidden_story

pub data EveningPage {
  summary: Summary,
  phone: Text?,
  cost: Int?,
  reminder: ListedReminder?,
  renewal: Renewal?,
  day_to_correct: HonoredDay?,
  history: List<HistoryLine>,
  lookalikes: List<Lookalike>,
  held_by: List<Text>,  // the ids of the lookalikes that hold its promise
  same_party_as: Summary?,
  closed_into: List<Summary>,  // the entries that are closed as the same party as this one
  may_correct: Bool,
  may_call: Bool,
  has_call: Bool,
  may_honor: Bool,  // once no hold is in the way
  may_take_back: Bool,
}

export query one(user: User, db: State, now: Now, id: Text) -> EveningPage {
  claim if succeeds and user.role < Role.manager.rank() {
    result.phone is none and result.cost is none and result.renewal is none
  }

  claim if succeeds and user.role < Role.manager.rank() {
    every line in result.history { not has_old_story(line) }
  }

  claim if succeeds {
    every other_id: Text {
      (any found in result.lookalikes { found.summary.id == other_id })
        == (other_id != id and are_similar(db, id, other_id))
    }
  }

  evening = access.evening(db, user, id)
  may_call = access.may(user.role, :call_guests)
  today = calendar.day_of(now)
  EveningPage {
    summary: summary(db, id, evening, today),
    phone: access.phone(db, user.role, evening.guest_id),
    cost: access.cost(db, user, id),
    reminder: reminders.find(db, user.id, user.role, id, today),
    renewal: renewals.offer(db, user.role, id, today),
    day_to_correct: honored_days.to_correct(db, user, id),
    history: history_of(db, user, id),
    lookalikes: lookalikes.find(db, id, today),
    held_by: holds.holders(db, id),
    same_party_as: evening.same_party_as().map(other_id => summaries.of(db, other_id, today)),
    closed_into: parties.closed_into(db, id).map(other_id => summaries.of(db, other_id, today)),
    may_correct: access.may_amend(user.id, user.role, evening.recorded) and not db.promises.has(id),
    may_call,
    has_call: may_call and access.has_call(user.id, evening),
    may_honor: db.promises.get(id) is some(promise) and access.may_honor(user.role, promise, today),
    may_take_back: db.promises.get(id) is some(promise)
      and access.may_take_back(user.id, user.role, promise),
  }
}

spec fn has_old_story(line: HistoryLine) -> Bool {
  line.event is :corrected_from(_, _) or any value in line.old_values { value is :story(_) }
}

fn history_of(db: State, user: User, evening_id: Str) -> List<HistoryLine> {
  db.history.all().under(evening_id).to_list().map((((_, id), line)) => {
    (event, old_values) = match line.event {
      :corrected_from(was, now) => (Event.corrected, replaced(user, was, now))
      else => (line.event, List<OldValue>())
    }

    HistoryLine { id, by: name_of(db, line.stamp.by), at: line.stamp.at, event, old_values }
  })
}

fn replaced(user: User, was: Complaint, now: Complaint) -> List<OldValue> {
  var values = List<OldValue>()
  if was.day != now.day { values.push(:day(was.day)) }
  if was.table_number != now.table_number { values.push(:table_number(was.table_number)) }
  if was.problem != now.problem { values.push(:problem(was.problem)) }
  if was.story != now.story {
    values.push(if access.may_read_old_stories(user) { :story(was.story) } else { :hidden_story })
  }

  values
}

// Lets the form say, as a number is typed, that the book already knows it.
export query guest_with(db: State, phone: Text) -> GuestName? {
  phone_book.guest_with(db, phone).map(id => summaries.guest_name(db, id))
}

// Returns the evening's id.
export mutation record(
  edit db: State,
  edit tx: Tx,
  name: Name,
  phone: Phone,
  complaint: Complaint,
) -> Text {
  claim succeeds
    == (0 <= time.days_between(complaint.day, calendar.day_of(old tx.now)) <= 366
      and not phone_book.has_entry(old db, phone, complaint.day))
  claim if succeeds {
    db.evenings.row(result) is some(saved)
      and saved.complaint == complaint
      and (phone_book.is_meant_by(old db, saved.guest_id, phone)
        or db.contacts.row(saved.guest_id) == numbers.first(phone))
  }

  check_is_recent(complaint.day, tx.now)
  if phone_book.entry_for(db, phone, complaint.day) is some(earlier) {
    fail already_recorded(db, earlier)
  }

  guest_id = phone_book.guest_with(db, phone) else add_guest(edit db, edit tx, name, phone)
  id = tx.new_id()
  db.evenings.insert(id, Evening { guest_id, complaint, recorded: state.stamp(tx) })
  db.log(edit tx, id, :recorded)
  id
}

fn add_guest(edit db: State, edit tx: Tx, name: Name, phone: Phone) -> Text {
  id = tx.new_id()
  db.guests.insert(id, Guest { name, last_four: phones.last_four(phone) })
  db.contacts.insert(id, numbers.first(phone))
  id
}

export mutation correct(
  user: User,
  edit db: State,
  edit tx: Tx,
  id: Text,
  change: Edit<Complaint>,
) -> Complaint {
  evening = access.evening(db, user, id)
  access.permit_amending(tx, evening.recorded)
  if db.promises.has(id) {
    fail calls.invalid("This evening has its gesture, so the entry is final. Add a note instead.")
  }

  complaint = change.over(evening.complaint)
  if complaint == evening.complaint { return complaint }
  if complaint.day != evening.complaint.day {
    check_is_recent(complaint.day, tx.now)
    if db.entry_of(evening.guest_id, complaint.day) is some(earlier) {
      fail already_recorded(db, earlier)
    }
  }

  db.evenings.put(id, corrected(evening, complaint))
  db.log(edit tx, id, :corrected_from(evening.complaint, complaint))
  complaint
}

fn corrected(evening: Evening, complaint: Complaint) -> Evening {
  var changed = Evening { ..evening, complaint }
  if not changed.seatings().has(evening.seating()) {
    changed.former_seatings.push(evening.seating())
  }

  changed
}

export mutation add_note(user: User, edit db: State, edit tx: Tx, id: Text, note: Story) {
  _ = access.evening(db, user, id)
  db.log(edit tx, id, :noted(note))
}

fn check_is_recent(day: Date, now: Moment) {
  days.check_has_come(day, now)
  if time.days_between(day, calendar.day_of(now)) > 366 {
    fail calls.invalid("That's over a year ago. Check the date.", field: "day")
  }
}

fn already_recorded(db: State, earlier: Evening) -> calls.CallError {
  guest = summaries.guest_name(db, earlier.guest_id).name
  (recorder, day) = (name_of(db, earlier.recorded.by), day_text(earlier.complaint.day))
  calls.invalid(
    "{recorder} has already recorded {guest}'s evening of {day}. Add a note to that entry instead."
  )
}
