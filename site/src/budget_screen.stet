// The money: what may be promised each month, and what each gesture costs.
import editing { Draft }
import icons { Icon }
import time { YearMonth }
import ../../share/calendar { month_text }
import ../../share/money { pesos }
import ../../src/account
import ../../src/budget { Balance, Owed }
import ../../src/last_days
import ../../src/menu
import ./layout { Shell }
import ./ledger_section { LedgerSection }
import ./lifetime_section { LifetimeSection }
import ./menu_section { MenuSection }
import ./parts { Bar, FormButtons, FormDialog, PesosField }

view BudgetScreen(month: YearMonth? = none) at "/budget" in Shell {
  live me = await Server.account.me()
  live balance = await Server.budget.balance(month)
  live charges = await Server.budget.charges(month)
  live owed = await Server.budget.owed()
  live items = await Server.menu.list()
  live setting = await Server.last_days.setting()
  var is_setting = false

  <title>"Budget"</title>
  <header>
    <hgroup>
      <h1>"Budget for {month_text(@balance.month)}"</h1>
      <p>"A promise counts from the moment it's made. The budget carries on until it's changed."</p>
    </hgroup>
    <div class="row">
      <MonthLink label="Earlier month" month={@balance.month.plus_months(-1)}>
        <Icon name={icons.chevron_left}/>
      </MonthLink>
      <MonthLink label="Later month" month={@balance.month.plus_months(1)}>
        <Icon name={icons.chevron_right}/>
      </MonthLink>
      if @balance.may_set {
        <button class="primary" on.click={@is_setting = true}>"Set the budget"</button>
      }
    </div>
  </header>
  <div class="card stack">
    <dl class="stats">
      <div><dt>"Budget"</dt><dd>{pesos(@balance.budget)}</dd></div>
      <div><dt>"Promised"</dt><dd>{pesos(@balance.promised)}</dd></div>
      <div><dt>"Left"</dt><dd>{pesos(@balance.left)}</dd></div>
    </dl>
    <Bar part={@balance.promised} whole={@balance.budget}/>
  </div>
  <OwedSection owed={@owed}/>
  <LedgerSection charges={@charges}/>
  <MenuSection items={@items} may_edit={@me.may.has(:set_budget)}/>
  <LifetimeSection lifetime={@setting.lifetime} may_edit={@me.may.has(:set_lifetime)}/>
  if @is_setting {
    <BudgetDialog balance={@balance} on.close={@is_setting = false}/>
  }
}

view OwedSection(owed: Owed) {
  <section id="owed">
    <h2>"What we owe"</h2>
    <p>
      <b>"{owed.count.with_noun("promise", "promises")}, at {pesos(owed.cost)}"</b>
      ". That's all that is neither honored nor lapsed today, from any month."
    </p>
  </section>
}

view MonthLink(label: Str, month: YearMonth?, children: view()) {
  target = month else return

  <a class="button icon" aria-label={label} href="/budget?month={target}">children()</a>
}

view BudgetDialog(balance: Balance, on.close) {
  // The month mustn't change under the person's typing when a new one begins.
  var month = balance.month
  var draft = Draft.of(balance.budget)

  <FormDialog title="Budget for {month_text(@month)}" on.close={on.close()}>
    <form
      edits={edit @draft}
      key={@month}
      on.submit={
        await Server.budget.set(@month, form)
        on.close()
      }
    >
      <PesosField label="Pesos a month" value={edit @draft} required autofocus/>
      <FormButtons submit="Save" on.cancel={on.close()}/>
    </form>
  </FormDialog>
}
