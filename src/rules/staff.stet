// The staff's names, and who invited them.
part of rules

pub fn keep_staff_rules(before: State, after: State, edit tx: Tx) {
  kept_names = tx.keeps_rule(
    "only a manager can set someone else's name",
    names_set_by_managers(before, after, tx),
  )
  proved require kept_names

  // This is checked as each change is saved, but isn't proved. The prover can't tell that Stet's
  // `withdraw_invitation` has removed the account by the time that its sender's row goes.
  tx.guard_rule(
    "an invitation is saved in its sender's name, which stays as long as the account",
    invitations_keep_their_senders(before, after, tx),
  )
}

fn names_set_by_managers(before: State, after: State, tx: Tx) -> Bool {
  after.names.all_changes(before.names, (user_id, _, _) => user_id == tx.user_id or is_manager(tx))
}

// Otherwise it could outlast its sender's place on the staff.
fn invitations_keep_their_senders(before: State, after: State, tx: Tx) -> Bool {
  after.inviters.all_changes(before.inviters, (id, _, now) => {
    is_manager(tx) and if now is none { tx.members.get(id) is none } else { now == tx.user_id }
  })
}
