// The rows that the server saves, and their indexes.
import time { Date, YearMonth }
import server/store
import ../share/complaints { Closing, Complaint, Story, TableNumber }
import ../share/money { Pesos }
import ../share/phones { Phone }

// A form shows the message that follows each `where`.
pub type Name = Text
  where not it.is_blank() and it.char_count() <= 100, "Enter a name of up to 100 characters."

// Who did something, by their user id, and when.
pub data Stamp { by: Text, at: Moment }

// ## Guests

// The whole number is in a table of its own, in phone_book.stet, which only managers can read.
// What a correction replaces is kept, only to recognize an evening that's recorded again under it.
pub data Guest { name: Name, last_four: Text, former_names: List<Name> = [] }

pub data Contact { phone: Phone, former_phones: List<Phone> = [] }

// ## Evenings

// A call stays taken once it has led to a promise.
pub type Call = waiting | taken(Stamp) | closed(Closing)

// A date that an entry has had, and a table that it had on that date.
pub data Seating { day: Date, table_number: TableNumber? }

pub data Evening {
  guest_id: Text,
  complaint: Complaint,
  recorded: Stamp,
  call: Call = :waiting,
  former_seatings: List<Seating> = [],  // what corrections have replaced
  named: List<Text> = [],  // each entry that it has been closed as the same party as, in order
}

// The entry that this one is closed as the same party as. An earlier release's closings name none.
pub fn Evening.same_party_as(self) -> Text? {
  if @call is :closed(:duplicate) { @named.last() } else { none }
}

pub fn Evening.seating(self) -> Seating {
  Seating { day: @complaint.day, table_number: @complaint.table_number }
}

pub spec fn Evening.has_had(self, seating: Seating) -> Bool {
  (seating.day == @complaint.day and seating.table_number == @complaint.table_number)
    or @former_seatings.has(seating)
}

pub fn Evening.seatings(self) -> List<Seating> {
  claim every seating: Seating { result.has(seating) == @has_had(seating) }

  @former_seatings + [@seating()]
}

pub data EveningIndexes {
  guest: store.Index<Text>,
  day: store.Index<Date>,
  any_day: store.Index<Date>,  // each date that an entry has had
  named: store.Index<Text>,
  guest_and_day: store.Index<(Text, Date)>,
}

pub EveningIndexes is store.Indexes<Text, Evening> {
  fn add_keys(edit self, _id: Text, evening: Evening) {
    @guest.add(evening.guest_id)
    @day.add(evening.complaint.day)
    add_each(edit @any_day, evening.seatings().map(it => it.day))
    add_each(edit @named, evening.named)

    // This is what keeps a guest's evening from being in the book twice.
    @guest_and_day.add_unique((evening.guest_id, evening.complaint.day))
  }
}

fn add_each<K: store.SavedKey + Equal>(edit index: store.Index<K>, keys: [K]) {
  claim every key: K { index.has(key) == ((old index).has(key) or keys.has(key)) }

  for key in keys { index.add(key) }
}

// Hosts read these, apart from the stories in a correction, so none of them holds a cost.
pub type Event =
  | recorded
  | corrected  // Only earlier releases wrote this, and they didn't keep what the entry had said.
  | guest_corrected
  | noted(Story)
  | call_taken
  | call_put_back
  | no_answer
  | closed(Closing)
  | reopened
  | set_apart
  | promised(gesture: Text)
  | taken_back(gesture: Text)
  | honored(day: Date)
  | corrected_from(was: Complaint, now: Complaint)
  | renewed(last_day: Date)
  | reminder_taken
  | reminder_put_back
  | reminder_unanswered
  | reminded(last_day: Date)
  | day_corrected(was: Date, now: Date)  // the day on which the gesture was honored

// A line of an evening's history.
pub data Line { stamp: Stamp, event: Event }

// ## Gestures

// Something on the owner's menu that a manager can promise, and what it costs the house.
pub data Gesture { name: Name, cost: Pesos, is_offered: Bool = true }

// A promise is saved under its evening's id, so there's no room for a second. It keeps the name
// that the gesture had that day. `cost` and `month`, whose budget paid for it, change only by
// renewing.
pub data Promise {
  gesture_id: Text,
  name: Name,
  cost: Pesos,
  month: YearMonth,
  made: Stamp,
  honored: Honor? = none,
  // the similar evenings that its manager confirmed were other occasions
  set_apart: List<Text> = [],
  last_day: Date? = none,  // An earlier release's promises have none.
  renewed: Stamp? = none,  // the latest renewal
  reminder: Reminder = :waiting,
}

// How far the reminder for a promise's present last day has come, whether or not it's due yet.
pub type Reminder = waiting | taken(Stamp) | unanswered(tried_on: Date) | reached

// Lapsing is never saved, so that it needs nobody to do anything.
pub fn Promise.is_lapsed(self, today: Date) -> Bool {
  @honored is none and @last_day is some(last) and last < today
}

pub data Honor { day: Date, recorded: Stamp }

pub data Month { budget: Pesos, promised: Pesos } where promised <= budget

// A visit at which the guest paid in full.
pub data Visit { bill: Pesos?, recorded: Stamp }
