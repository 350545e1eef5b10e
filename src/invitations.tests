// An invitation lasts only while whoever sent it keeps their place.
import calls { ExportCall }
import random
import tasks
import test_tabs
import server/scenarios { TestClient, anonymous, checkpoint, kill, start, wait }
import ./account { email_of, mailed_code, signed_in }
import ./house { open_house, shows }
import ./main { play }
import ./people { Person, id_of, invite_as, invited }
import ./reset
import ./roles { Role }

fn lets_in(code: Str) -> Bool {
  anonymous().send(Server.reset.set_password(code, "a-password")) catch refusal {
    expect refusal.kind is :invalid
    return false
  }

  true
}

// Whether asking for a new password sends them a link. It first waits out the limit on asking.
fn is_sent_a_new_link(name: Str) -> Bool {
  wait(11m)
  (address, since) = (email_of(name), checkpoint())
  anonymous().send(Server.reset.send_link(address))
  wait(20s)
  not since.outgoing_calls("MAIL {address}").is_empty()
}

fn role_of(name: Str) -> Role { signed_in(name).send(Server.account.me()).role }

test "an owner who has been disabled can't come back by her own invitation" with scenarios {
  play(() => {
    (house, (ann, ann_id)) = (open_house(), invited("Ann", :owner))
    way_back = invite_as(ann, "Ann2", :owner)
    expect lets_in(invite_as(ann, "Bea"))
    for_ines = invite_as(house.mora, "Ines")
    kill()
    start([])
    for is_disabled in [true, false] {
      house.owner.send(Server.people.set_disabled(ann_id, is_disabled))
      expect not lets_in(way_back) and not is_sent_a_new_link("Ann2")
    }

    expect role_of("Bea") is :host and lets_in(for_ines)
    again = invite_as(house.owner, "Ann2")
    expect not lets_in(way_back) and lets_in(again) and role_of("Ann2") is :host
  })
}

test "an invitation ends if whoever last sent it is demoted or disabled, and only then"
    with scenarios {
  play(() => {
    (house, (ann, ann_id)) = (open_house(), invited("Ann", :owner))
    owner = house.owner
    from_ann = invite_as(ann, "Olga", :owner)
    owner.send(Server.people.set_role(ann_id, :manager))
    expect not lets_in(from_ann)

    from_mora = invite_as(house.mora, "Bea")
    owner.send(Server.people.set_disabled(id_of(owner, "Mora"), true))
    expect not lets_in(from_mora)

    from_mateo = invite_as(house.mateo, "Cora")
    owner.send(Server.people.set_role(id_of(owner, "Mateo"), :owner))
    expect lets_in(from_mateo)

    _ = invite_as(ann, "Dani")
    newer = invite_as(owner, "Dani")
    owner.send(Server.people.set_disabled(ann_id, true))
    expect lets_in(newer)
  })
}

test "no state of her invitations keeps an owner from being disabled" with scenarios {
  (role, is_invitee_disabled, is_expired) =
    (Role.all[each(0..Role.all.size)], each(true, false), each(true, false))
  set_time_limit(5m)
  play(() => {
    (ann, ann_id) = invited("Ann", :owner)
    _ = invite_as(ann, "Bea")
    ann.send(Server.people.set_role(id_of(ann, "Bea"), role))
    if is_invitee_disabled {
      ann.send(Server.people.set_disabled(id_of(ann, "Bea"), true))
    }

    if is_expired { scenarios.move_clock(24h * 8) }
    owner = signed_in("owner")
    owner.send(Server.people.set_disabled(ann_id, true))
    expect owner.send(Server.people.list()).map(it => copy it.name).sorted() == ["Ann", "Owner"]
  })
}

test "Staff stops listing an invitation that has ended" with scenarios, test_tabs {
  play(() => {
    _ = invite_as(invited("Ann", :owner).0, "Bea")
    tab = signed_in("owner").open_tab("/people")
    expect shows(tab, "bea@example.com · invited")
    tab.click("Disable ann@example.com")
    expect shows(tab, "ann@example.com · disabled") and not shows(tab, "Bea")
  })
}

test "an owner who invites and joins just as she loses her place leaves no invitation behind"
    with scenarios {
  is_demoted = each(true, false)
  set_time_limit(5m)
  play(() => {
    (owner, (ann, ann_id)) = (signed_in("owner"), invited("Ann", :owner))
    code = invite_as(ann, "Ann2", :owner)
    ousting = if is_demoted {
      Server.people.set_role(ann_id, :manager)
    } else {
      Server.people.set_disabled(ann_id, true)
    }

    simulate(only: [], () => {
      (has_joined, _, status) = tasks.all(
        () => lets_in(code),
        () => ann.post_call(Server.people.invite("Ann3", "ann3@example.com", :owner)),
        () => owner.post_call(ousting).status(),
      )
      staff = owner.send(Server.people.list())
      expect status == 200 and not staff.any(it => it.is_invited)
      expect staff.any(it => it.name == "Ann2") == has_joined
    })
  })
}

// ## Whatever is done to the staff, in any order

data Link { invitee: Text, sender: Text, code: Text, is_good: Bool = true }

// Only the first owner is left alone, so that someone can always list the staff.
type Office {
  owner: TestClient,
  dice: random.Rng,
  links: List<Link> = [],
  joined: List<Text> = ["Ann", "Mora", "Mateo", "Hugo"],
}

fn Office.staff(self) -> List<Person> { @owner.send(Server.people.list()) }

fn Office.pick<T: Copy>(edit self, choices: [T]) -> T { choices[@dice.below(choices.size)] }

fn Office.spoil(edit self, is_spoiled: fn(Link) -> Bool) {
  for edit link in @links {
    if is_spoiled(link) { link.is_good = false }
  }
}

fn Office.try_link(edit self, link: Link) {
  expect lets_in(link.code) == link.is_good
  if link.is_good { @joined.push(link.invitee) }
  @spoil(it => it.code == link.code)
}

// Who may do what is tested elsewhere, so this goes by whether the server accepts a step.
fn accepts(actor: Person, call: ExportCall<()>) -> Bool {
  signed_in(actor.name).send(call) catch refusal {
    expect refusal.kind is :forbidden | :invalid
    return false
  }

  true
}

fn Office.step(edit self) {
  staff = @staff()
  actor =
    @pick(staff.filter(it => it.role is not :host and not it.is_invited and not it.is_disabled))
  others = staff.filter(it => it.name != "Owner")
  senders = others.filter(it => @links.any(link => link.is_good and link.sender == it.name))
  target = @pick(if senders.is_empty() or @dice.below(2) == 0 { others } else { senders })
  role: Role = if actor.role is :owner { @pick(Role.all) } else { :host }
  match @dice.below(12) {
    0..=4 => {
      (invitee, since) = (@pick(["Bea", "Cora", "Dani", "Eva", "Ines"]), checkpoint())
      inviting = Server.people.invite(invitee, email_of(invitee), role)
      if not accepts(actor, inviting) { return }
      @spoil(it => it.invitee == invitee)
      @links.push(Link { invitee, sender: actor.name, code: mailed_code(invitee, since) })
    }
    5..=6 => if accepts(actor, Server.people.set_role(target.id, role)) {
      @spoil(it => it.sender == target.name and role.rank() < target.role.rank())
    }
    7..=8 => if accepts(actor, Server.people.set_disabled(target.id, not target.is_disabled)) {
      @spoil(it => it.sender == target.name or it.invitee == target.name)
    }
    9 => if accepts(actor, Server.people.withdraw(target.id)) {
      @spoil(it => it.invitee == target.name)
    }
    else => if not @links.is_empty() { @try_link(@pick(copy @links)) }
  }
}

test "a link works just until it's used, replaced or withdrawn, or its sender loses their place" (
  seed: u32,
) with scenarios {
  set_time_limit(5m)
  play(() => {
    var office = Office { owner: open_house().owner, dice: random.new(seed) }
    _ = invited("Ann", :owner)
    for _ in 0..60 {
      office.step()
      wait(10s)  // to stay under the limits on signing in
    }

    for link in copy office.links { office.try_link(link) }
    members = office.staff().filter(it => it.name != "Owner" and not it.is_invited)
    expect members.map(it => copy it.name).sorted() == office.joined.sorted()
  })
}
