import server/members
import ../sample_book { now, sample }
import ../state { database }

test "only a manager can set someone else's name" {
  rule = "only a manager can set someone else's name"
  expect verdict("hugo", db => db.names.put("hugo", "Hugo")) is none
  expect verdict("hugo", db => db.names.put("mora", "Mora")) == rule
  expect verdict("mora", db => db.names.put("hugo", "Hugo")) is none
}

test "an invitation is saved in its sender's name" {
  rule = "an invitation is saved in its sender's name, which stays as long as the account"
  expect verdict("mora", db => db.inviters.put("ines", "mora")) is none
  expect verdict("mora", db => db.inviters.put("ines", "olga")) == rule
  expect verdict("hugo", db => db.inviters.put("ines", "hugo")) == rule
}

test "an invitation's sender isn't forgotten while its account is there" {
  var before = sample(), tx = saved_state.fake_tx("olga", now(), Role.owner.rank())
  ines = members.add_account(edit tx, "ines", members.no_password(), database)
  before.inviters.put(ines.id, "mora")
  expect not invitations_keep_their_senders(before, sample(), tx)
}
