// Proves that the budgets and the menu make no difference to what a host is shown. Nothing calls
// this code. What a promise cost is left to the two worlds in access.tests.
import time { YearMonth }
import extra/data_table { Query }
import server/backend { Now, User }
import server/store
import ./account
import ./book
import ./desk
import ./evenings
import ./guests
import ./roles { Role }
import ./rows { Gesture, Month }
import ./state { State }

// Every query on the book that a host may use. Add a case for each new one.
pub type HostQuery =
  | me
  | evening(id: Text)
  | guest(id: Text)
  | guest_with(phone: Text)
  | desk(search: Text)
  | book(Query)

pub fn money_changes_no_reply(
  db: State,
  user: User,
  now: Now,
  query: HostQuery,
  take months: store.Table<YearMonth, Month>,
  take gestures: store.Table<Text, Gesture>,
) -> ProofOnly<Bool> fails nothing {
  claim result

  if user.role >= Role.manager.rank() { return proof_only(true) }
  other = with_money(copy db, months, gestures)
  match query {
    :me => agree(db, other, it => account.me(user, it))
    :evening(id) => agree(db, other, it => evenings.one(user, it, now, id))
    :guest(id) => agree(db, other, it => guests.one(user, it, now, id))
    :guest_with(phone) => agree(db, other, it => evenings.guest_with(it, phone))
    :desk(search) => agree(db, other, it => desk.look_up(user, it, now, search))
    :book(wanted) => agree(db, other, it => book.page(user, it, now, wanted))
  }
}

fn with_money(
  take db: State,
  take months: store.Table<YearMonth, Month>,
  take gestures: store.Table<Text, Gesture>,
) -> State {
  State { ..db, months, gestures }
}

type Outcome<T, E> = replied(T) | refused(E)

// This compares refusals too, since one could name a secret.
fn agree<T, E>(one: State, other: State, ask: fn(State) -> T fails E) -> ProofOnly<Bool> {
  (first, second) = (outcome(() => ask(one)), outcome(() => ask(other)))
  proof_only(identical(first, second))
}

fn outcome<T, E>(ask: fn() -> T fails E) -> Outcome<T, E> {
  :replied(ask() catch refusal { return :refused(refusal) })
}
