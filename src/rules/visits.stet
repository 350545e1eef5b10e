// The visits at which a guest paid in full.
part of rules

pub fn keep_visit_rules(before: State, after: State, edit tx: Tx) {
  kept_visits = tx.keeps_rule(
    "a visit is recorded once it has happened, and removed by its recorder or a manager",
    visits_have_happened(before, after, tx),
  )
  proved require kept_visits
}

fn visits_have_happened(before: State, after: State, tx: Tx) -> Bool {
  after.visits.all_changes(before.visits, ((_, day), was, now) => match (was, now) {
    (none, some(visit)) => is_own(visit.recorded, tx) and day <= calendar.day_of(tx.now)
    (some(visit), none) => visit.recorded.by == tx.user_id or is_manager(tx)
    else => false
  })
}
