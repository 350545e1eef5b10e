// The menu of gestures, and each month's budget and total.
part of rules

pub fn keep_money_rules(before: State, after: State, edit tx: Tx) {
  kept_menu =
    tx.keeps_rule("only an owner can change the menu", menu_set_by_owners(before, after, tx))
  proved require kept_menu

  kept_budget = tx.keeps_rule(
    "only an owner sets a budget, and not for a month that's over",
    budgets_set_by_owners(before, after, tx),
  )
  proved require kept_budget
}

pub fn keep_money_invariants(before: State, after: State, edit checks: Checks) {
  kept_totals =
    checks.keeps_rule("a month's total is the sum of its promises", totals_add_up(before, after))
  proved require kept_totals
}

fn menu_set_by_owners(before: State, after: State, tx: Tx) -> Bool {
  after.gestures.all_changes(before.gestures, (_, _, _) => is_owner(tx))
}

// A manager's promise may add a month's row, but only with the budget that it had anyway.
fn budgets_set_by_owners(before: State, after: State, tx: Tx) -> Bool {
  after.months.all_changes(before.months, (month, _, now) => {
    row = now else return false
    row.budget == before.month(month).budget
      or (is_owner(tx) and month >= calendar.month_of(tx.now))
  })
}

// A Month's type keeps this total within its budget.
fn totals_add_up(before: State, after: State) -> Bool {
  after.promises.totals_match(
    before.promises,
    key: promise => promise.month,
    amount: promise => promise.cost,
    totals: after.months,
    totals_before: before.months,
    total: month => month.promised,
  )
}
