// Who may see and do what. Queries and mutations get their rows from these functions, and don't
// test the user themselves. A `rank` is `user.role` in a query, and `tx.role` in a mutation.
import calls
import time { YearMonth }
import server/backend { User }
import ../share/permissions { Permission }
import ./roles { Role }
import ./rows { Gesture, Month }
import ./state { State }

table lowest_role(permission: Permission) -> Role {
  :call_guests or :see_money or :invite_hosts => :manager
  :set_budget or :give_roles                  => :owner
}

table refusal(permission: Permission) -> Str {
  :call_guests or :invite_hosts => "Only a manager can do that."
  :see_money                    => "Only managers and owners can see the money."
  :set_budget                   => "Only an owner can change the budget or the menu."
  :give_roles                   => "Only an owner can give someone a role."
}

pub fn may(rank: Int, permission: Permission) -> Bool { rank >= lowest_role(permission).rank() }

pub fn permit(rank: Int, permission: Permission) {
  if not may(rank, permission) { fail calls.forbidden(refusal(permission)) }
}

// ## Money

pub fn menu(db: State, user: User) -> List<(Text, Gesture)> {
  permit(user.role, :see_money)
  db.gestures.all().to_list()
}

pub fn gesture(db: State, rank: Int, id: Str) -> Gesture {
  permit(rank, :see_money)
  db.gestures.get(id) else fail calls.not_found("That gesture isn't on the menu.")
}

pub fn month(db: State, rank: Int, wanted: YearMonth) -> Month {
  permit(rank, :see_money)
  db.month(wanted)
}
