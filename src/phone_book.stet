// Finding a guest by their phone number. A number is one guest's, however it's written, and anyone
// who already has a whole number may learn whose it is. The last section has the one exception.
import time { Date }
import server/private_rows { Private }
import server/store
import ../share/phones { Phone }
import ./rows { Contact, Evening }
import ./state { State }

pub type Contacts = store.Table<Text, Private<Contact>, store.InMemory, ContactIndexes>

// These keys are whole numbers, which a walk or a page's cursor would give away. So the fields
// are private, and other modules can only ask about a number that they already know.
pub type ContactIndexes { number: store.Index<Text>, prefixed_number: store.Index<Text> }

pub ContactIndexes is store.Indexes<Text, Private<Contact>> {
  may edit, build

  fn add_keys(edit self, _guest_id: Text, contact: Private<Contact>) {
    phone = contact.read_for_index(@number).phone
    if phones.key_of(phone) is some(key) { @number.add(key) }
    if phones.prefixed_key_of(phone) is some(key) { @prefixed_number.add_unique(key) }
  }
}

// Returns the ids of the guests whom a search for this text finds by their number.
pub fn search(db: State, typed: Str) -> List<Text> {
  claim every guest_id: Text { result.has(guest_id) == has_number(db, guest_id, typed) }

  db.contacts.all_with_key(it => it.number, phones.key_of(typed) else return []).keys()
}

spec fn has_number(db: State, guest_id: Str, typed: Str) -> Bool {
  phones.key_of(typed) is some(key)
    and db.contacts.rows_with(it => it.number, key).get(guest_id) is not none
}

// Returns the id of the guest whose number this is.
pub fn guest_with(db: State, typed: Str) -> Text? { guests_meant_by(db, typed).first() }

// The same, but none if the number is this guest's own.
pub fn other_guest_with(db: State, phone: Phone, guest_id: Str) -> Text? {
  ids = guests_meant_by(db, phone)
  if ids.has(guest_id) { none } else { ids.first() }
}

// Returns the entry that the book already has for this number and date.
pub fn entry_for(db: State, phone: Phone, day: Date) -> Evening? {
  claim (result is not none) == has_entry(db, phone, day)

  guests_meant_by(db, phone).filter_map(guest_id => db.entry_of(guest_id, day)).first()
}

pub spec fn has_entry(db: State, phone: Phone, day: Date) -> Bool {
  any id: Text {
    db.evenings.row(id) is some(evening)
      and evening.complaint.day == day
      and is_meant_by(db, evening.guest_id, phone)
  }
}

// ## Older books
// An earlier release took a foreign number with a prefix, as in +598 099 123 456, for another than
// the same one without. So a book that it saved may have several guests with one number, and they
// stay apart. That's why only `prefixed_number` is unique, since such a book has to open.

// In any other book, this is at most one guest. Of several, it's the one who has the prefix that
// was typed, or else all of them.
fn guests_meant_by(db: State, typed: Str) -> List<Text> {
  claim every guest_id: Text { result.has(guest_id) == is_meant_by(db, guest_id, typed) }

  key = phones.prefixed_key_of(typed) else return []
  if db.contacts.find(it => it.prefixed_number, key) is some((id, _)) { return [id] }
  search(db, typed)
}

pub spec fn is_meant_by(db: State, guest_id: Str, typed: Str) -> Bool {
  key = phones.prefixed_key_of(typed) else return false
  with_prefix = db.contacts.rows_with(it => it.prefixed_number, key)
  if any holder: Text { with_prefix.get(holder) is not none } {
    with_prefix.get(guest_id) is not none
  } else {
    has_number(db, guest_id, typed)
  }
}
