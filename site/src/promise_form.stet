// The gestures that the manager who has the call can choose from.
import calls
import ../../share/money { pesos }
import ../../src/budget
import ../../src/menu { MenuItem }
import ../../src/promises

pub view PromiseForm(id: Text, children: view()) {
  live items = Server.menu.list()
  live balance = Server.budget.balance(none)

  if @items is some(items) and @balance is some(balance) {
    if items.any(item => item.terms.is_offered) {
      <Offers id={id} items={items} left={balance.left}>children()</Offers>
    } else {
      <p class="empty">"There's nothing to promise until the owner puts a gesture on the menu."</p>
    }
  }
}

view Offers(id: Text, items: List<MenuItem>, left: Int, children: view()) {
  live decision = calls.deciding_on(items)

  <form on.submit={await Server.promises.make(id, @decision.seen, form)}>
    <fieldset class="choices offers" name="gesture_id">
      <legend>"What will you promise? {pesos(left)} is left this month."</legend>
      for item in items if item.terms.is_offered {
        is_too_dear = item.terms.cost > left
        <label>
          <input
            type="radio"
            name="gesture_id"
            value={item.id}
            aria-label={item.terms.name}
            disabled={is_too_dear}
            required
          />
          <span>
            {item.terms.name}
            <small>
              {pesos(item.terms.cost)} if is_too_dear { " · over the budget" }
            </small>
          </span>
        </label>
      }
    </fieldset>
    children()
    <footer><button class="primary">"Promise it"</button></footer>
  </form>
}
