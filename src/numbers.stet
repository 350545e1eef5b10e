// The numbers that a guest has had. These functions look inside a saved contact, but none of them
// gives a number out, so anyone may call them.
import server/private_rows { Private }
import ../share/phones { Phone }
import ./rows { Contact }

pub const owner = "managers"

pub fn first(phone: Phone) -> Private<Contact> { Private(owner, Contact { phone }) }

// The number that's replaced is kept, since an evening may yet be recorded under it.
pub fn corrected(saved: Private<Contact>, phone: Phone) -> Private<Contact> {
  claim every had in all_of(saved) { all_of(result).has(had) }

  var contact = copy (saved.read(private_rows.read_as(owner)) else panic("managers own these"))
  if contact.phone != phone { contact.former_phones.push(contact.phone) }
  Private(owner, Contact { ..contact, phone })
}

// Whether `now` still has every number that `was` had.
pub fn are_kept(was: Private<Contact>, now: Private<Contact>) -> Bool {
  reader = private_rows.read_as(owner)
  (some(previous), some(contact)) = (was.read(reader), now.read(reader)) else return false
  (contact.phone == previous.phone or contact.former_phones.has(previous.phone))
    and previous.former_phones.all(phone => contact.former_phones.has(phone))
}

// Whether two guests have ever had the same number, however it was written.
pub spec fn have_shared(ours: Private<Contact>, theirs: Private<Contact>) -> Bool {
  any one in all_of(ours) {
    any other in all_of(theirs) { phones.are_same(one, other) }
  }
}

pub fn overlap(ours: Private<Contact>, theirs: Private<Contact>) -> Bool {
  claim result == have_shared(ours, theirs)

  reader = private_rows.read_as(owner)
  (some(our), some(their)) = (ours.read(reader), theirs.read(reader)) else return false
  has_had(their, our.phone) or our.former_phones.any(phone => has_had(their, phone))
}

fn has_had(contact: Contact, phone: Phone) -> Bool {
  phones.are_same(phone, contact.phone)
    or contact.former_phones.any(it => phones.are_same(phone, it))
}

pub spec fn all_of(saved: Private<Contact>) -> [Phone] {
  contact = saved.read(private_rows.read_as(owner)) else return []
  [contact.phone] + contact.former_phones
}
