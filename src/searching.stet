// The search that the desk and the book share.
import server/backend { User }
import ./access
import ./names { words_of }
import ./phone_book
import ./rows { Evening }
import ./state { State }
import ./summaries { GuestName }

// Finds evenings by any words of the guest's name, by their whole number or by its last four
// digits. The newest come first.
pub fn matching(db: State, user: User, search: Str) -> List<(Text, Evening)> {
  claim every (id, evening) in result { db.evenings.row(id) == evening }

  var found = access.evenings(db, user)
  words = Set.of(words_of(search))  // so that repeating a word adds no work
  if words.is_empty() { return found }
  by_number = phone_book.search(db, search)
  found.retain(((_, evening)) => {
    by_number.has(evening.guest_id) or has_words(summaries.guest_name(db, evening.guest_id), words)
  })

  found
}

// A word may be just a part of one in the name, since the desk searches as the host types.
fn has_words(guest: GuestName, words: Set<Text>) -> Bool {
  name = words_of(guest.name).join(" ")
  words.all(word => word == guest.last_four or name.contains(word))
}
