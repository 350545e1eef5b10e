import server/access_test { Customer }
import server/scenarios { anonymous }
import server/two_worlds
import ./account { signed_in }
import ./main { play }
import ./people { invited }

// The whole house shares one book, so this tests the roles, and that a visitor sees none of it. It
// finds each export by itself.
test "each role is refused what isn't for it" with scenarios {
  set_time_limit(5m)
  access_test.run(play, set_up_staff, [:shared("/*")])
}

// Each of these lists what the role may use after `except`, so that a new export is refused too.
const not_for_hosts = """
  /_calls/* except /_calls/account/* /_calls/reset/* /_calls/session /_calls/sign_out /_calls/live
  /_calls/evenings/* /_calls/desk/* /_calls/promises/honor /_calls/visits/*
  /_calls/guests/one /_calls/book/*
  """

const not_for_managers = """
  /_calls/people/* /_calls/menu/* /_calls/budget/* except /_calls/people/list /_calls/people/invite
  /_calls/people/withdraw /_calls/people/set_disabled /_calls/menu/list /_calls/budget/balance
  /_calls/budget/charges
  """

const not_for_leavers = """
  /_calls/* except /_calls/account/sign_in /_calls/reset/* /_calls/session /_calls/sign_out
  /_calls/live
  """

// This is called twice, on one server.
fn set_up_staff(name: Str) -> Customer {
  (owner, (host, _), (manager, _)) =
    (signed_in("owner"), invited(name), invited("boss-{name}", :manager))
  (signed_out, _) = invited("old-{name}")
  expect signed_out.post("/_calls/sign_out", "").status() == 204
  (leaver, leaver_id) = invited("left-{name}", :manager)
  owner.send(Server.people.set_disabled(leaver_id, true))
  Customer {
    people: [owner, copy manager, copy host],
    refused: [
      (host, not_for_hosts),
      (manager, not_for_managers),
      (signed_out, not_for_leavers),
      (leaver, not_for_leavers),
    ],
  }
}

// ## Secrets
// Each of these plays a scene twice, changing only a secret, and fails if any route then sends an
// outsider something different.

test "a host can't tell what a colleague's email address is" with scenarios {
  set_time_limit(5m)
  two_worlds.run(play, worlds => {
    (owner, (bo, _)) = (signed_in("owner"), invited("bo"))
    _ = worlds.secretly_either(
      owner: owner,
      outsiders: [bo, anonymous()],
      () => owner.post_call(Server.people.invite("Ann", "ann@example.com", :host)),
      () => owner.post_call(Server.people.invite("Ann", "amy@example.com", :host)),
    )
  })
}
