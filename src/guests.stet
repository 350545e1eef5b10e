// One guest's page: their bad evenings, their visits, and how to reach them.
import calls { Edit }
import server/backend { Now, Tx, User }
import ../share/calendar
import ../share/phones { Phone }
import ./access
import ./numbers
import ./phone_book
import ./roles { Role }
import ./rows { Guest, Name }
import ./rules
import ./state { State }
import ./summaries { GuestName, Summary, summary }
import ./visits { ListedVisit }

pub data Details { name: Name, phone: Phone }

// Only those who may correct the details are sent them.
pub data GuestPage {
  guest: GuestName,
  details: Details?,
  evenings: List<Summary>,
  visits: List<ListedVisit>,
}

export query one(user: User, db: State, now: Now, id: Text) -> GuestPage {
  claim if succeeds and user.role < Role.manager.rank() { result.details is none }

  (name, today) = (access.guest(db, user, id).name, calendar.day_of(now))
  GuestPage {
    guest: summaries.guest_name(db, id),
    details: access.phone(db, user.role, id).map(phone => Details { name, phone }),
    evenings: access.evenings_of(db, user, id)
      .map(((key, evening)) => summary(db, key, evening, today)),
    visits: visits.list(db, user, id),
  }
}

export mutation correct(
  user: User,
  edit db: State,
  edit tx: Tx,
  id: Text,
  change: Edit<Details>,
) -> Details {
  claim if succeeds { old tx.role >= Role.manager.rank() }
  claim if succeeds {
    identical(db, old db)
      or (db.guests.differs_only_at(old db.guests, id)
        and db.contacts.differs_only_at(old db.contacts, id)
        and rules.shows_correction(old db, db, id))
  }

  access.permit(tx.role, :call_guests)
  guest = access.guest(db, user, id)
  contact = db.contacts.get(id) else panic("every guest has a number")
  saved = Details {
    name: guest.name,
    phone: access.phone(db, tx.role, id) else panic("every guest has a number"),
  }

  details = change.over(saved)
  if details == saved { return details }
  if phone_book.other_guest_with(db, details.phone, id) is some(other_id) {
    other = access.guest(db, user, other_id)
    fail calls.invalid("That number is already in the book, as {other.name}'s.", field: "phone")
  }

  db.guests.put(id, corrected(guest, details))
  db.contacts.put(id, numbers.corrected(contact, details.phone))

  // A new name or number changes who can claim a promise, so it shows in each evening's history.
  db.log_for_guest(edit tx, id, :guest_corrected)
  details
}

fn corrected(guest: Guest, details: Details) -> Guest {
  var former_names = copy guest.former_names
  if guest.name != details.name { former_names.push(guest.name) }
  Guest { name: details.name, last_four: phones.last_four(details.phone), former_names }
}
