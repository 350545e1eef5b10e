// The menu of gestures, which the owner keeps and managers promise from.
import server/backend { User }
import ../share/money { Pesos }
import ./access
import ./rows { Name }
import ./state { State }

pub data Terms { name: Name, cost: Pesos, is_offered: Bool }
pub data MenuItem { key id: Text, terms: Terms }

fn terms_of(gesture: rows.Gesture) -> Terms {
  Terms { name: gesture.name, cost: gesture.cost, is_offered: gesture.is_offered }
}

// The cheapest come first, and those that are no longer offered come last.
export query list(user: User, db: State) -> List<MenuItem> {
  items = access.menu(db, user).map(((id, gesture)) => MenuItem { id, terms: terms_of(gesture) })
  items.sorted_by(item => (not item.terms.is_offered, item.terms.cost))
}
