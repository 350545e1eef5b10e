// The gestures that the manager who has the call can choose from.
import calls
import time { Date }
import ../../share/money { pesos }
import ../../src/budget
import ../../src/last_days
import ../../src/menu { MenuItem }
import ../../src/promises
import ./dates { last_day_text }

pub view PromiseForm(id: Text, children: view()) {
  live items = Server.menu.list()
  live balance = Server.budget.balance(none)
  live setting = Server.last_days.setting()

  if @items is some(items) and @balance is some(balance) and @setting is some(setting) {
    if items.any(item => item.terms.is_offered) {
      <Offers id={id} items={items} last_day={setting.last_day} left={balance.left}>
        children()
      </Offers>
    } else {
      <p class="empty">"There's nothing to promise until the owner puts a gesture on the menu."</p>
    }
  }
}

view Offers(id: Text, items: List<MenuItem>, last_day: Date, left: Int, children: view()) {
  live decision = calls.deciding_on(items)
  live told = calls.deciding_on(last_day)

  <form on.submit={await Server.promises.make(id, @decision.seen, @told.seen, form)}>
    <fieldset class="choices offers" name="gesture_id">
      <legend>"What will you promise? {pesos(left)} is left this month."</legend>
      for item in items if item.terms.is_offered {
        is_too_dear = item.terms.cost > left
        <label>
          <input
            type="radio"
            name="gesture_id"
            value={item.id}
            aria-label={item.terms.name}
            disabled={is_too_dear}
            required
          />
          <span>
            {item.terms.name}
            <small>
              {pesos(item.terms.cost)} if is_too_dear { " · over the budget" }
            </small>
          </span>
        </label>
      }
    </fieldset>
    <p class="last-day"><b>{last_day_text(last_day)}</b>". Tell the guest."</p>
    children()
    <footer><button class="primary">"Promise it"</button></footer>
  </form>
}
