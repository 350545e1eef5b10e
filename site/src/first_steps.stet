// Tells the owner what's missing before a manager can promise anything.
import icons { Icon }
import ../../src/budget
import ../../src/menu

pub view FirstSteps() {
  live items = Server.menu.list()
  live balance = Server.budget.balance(none)
  live needs_menu = @items is some(items) and not items.any(item => item.terms.is_offered)
  live needs_budget = @balance?.budget == 0

  if not @needs_menu and not @needs_budget { return }

  <div class="alert warning" id="first-steps">
    <Icon name={icons.flag}/>
    <div>
      <b>"Your managers can't promise anything yet"</b>
      if @needs_budget { <p><a href="/budget">"Set this month's budget"</a></p> }
      if @needs_menu {
        <p><a href="/budget#menu">"Put a gesture on the menu"</a></p>
      }
    </div>
  </div>
}
