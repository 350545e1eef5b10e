// The menu of gestures, which the owner keeps and managers promise from.
import calls { Edit }
import unicode
import server/backend { Tx, User }
import ../share/money { Pesos }
import ./access
import ./rows { Name }
import ./state { State }

pub data Terms { name: Name, cost: Pesos, is_offered: Bool }
pub data MenuItem { key id: Text, terms: Terms }

fn terms_of(gesture: rows.Gesture) -> Terms {
  Terms { name: gesture.name, cost: gesture.cost, is_offered: gesture.is_offered }
}

export query list(user: User, db: State) -> List<MenuItem> { items(db, user) }

// The cheapest come first, and those that are no longer offered come last.
pub fn items(db: State, user: User) -> List<MenuItem> {
  unsorted = access.menu(db, user).map(((id, gesture)) => MenuItem { id, terms: terms_of(gesture) })
  unsorted.sorted_by(item => (not item.terms.is_offered, item.terms.cost))
}

export mutation add(edit db: State, edit tx: Tx, name: Name, cost: Pesos) {
  access.permit(tx.role, :set_budget)
  id = tx.new_id()
  check_name_is_free(db, id, name)
  db.gestures.insert(id, rows.Gesture { name, cost })
}

// Promises that were already made keep the name and the cost that they had.
export mutation update(edit db: State, edit tx: Tx, id: Text, change: Edit<Terms>) -> Terms {
  access.permit(tx.role, :set_budget)
  terms = change.over(terms_of(access.gesture(db, tx.role, id)))
  check_name_is_free(db, id, terms.name)
  db.gestures.put(id, rows.Gesture {
    name: terms.name,
    cost: terms.cost,
    is_offered: terms.is_offered,
  })

  terms
}

// Two gestures with one name couldn't be told apart at the door or in the results.
fn check_name_is_free(db: State, id: Str, name: Str) {
  for (other_id, other) in db.gestures.all().to_list() {
    if other_id != id and unicode.name_key(other.name) == unicode.name_key(name) {
      fail calls.invalid("The menu already has “{other.name}”.", field: "name")
    }
  }
}
