// The money: what may be promised each month, and what each gesture costs.
import ../../share/money { pesos }
import ../../src/menu
import ./layout { Shell }

view BudgetScreen() at "/" in Shell {
  live items = await Server.menu.list()

  <title>"Budget"</title>
  <h1>"Budget"</h1>
  if @items.is_empty() {
    <p class="empty">"There are no gestures on the menu yet."</p>
  }
  <ul class="list">
    for item in @items {
      <li><div>{item.terms.name}</div>{pesos(item.terms.cost)}</li>
    }
  </ul>
}
