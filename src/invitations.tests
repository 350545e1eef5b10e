// An invitation lasts only while whoever sent it keeps their place.
import server/scenarios { TestClient, anonymous, checkpoint, kill, start, wait }
import ./account { mailed_code, signed_in }
import ./house { open_house }
import ./main { play }
import ./people { id_of, invited }
import ./reset
import ./roles { Role }

// Returns the code in the link that's mailed to them.
fn invite(sender: TestClient, name: Str, role: Role = :host) -> Text {
  since = checkpoint()
  sender.send(Server.people.invite(name, "{name.lower_ascii()}@example.com", role))
  mailed_code(name, since)
}

fn lets_in(code: Str) -> Bool {
  anonymous().send(Server.reset.set_password(code, "a-password")) catch refusal {
    expect refusal.kind is :forbidden
    return false
  }

  true
}

// Whether asking for a new password sends them a link. It first waits out the limit on asking.
fn is_sent_a_new_link(name: Str) -> Bool {
  wait(11m)
  (address, since) = ("{name.lower_ascii()}@example.com", checkpoint())
  anonymous().send(Server.reset.send_link(address))
  wait(20s)
  not since.outgoing_calls("MAIL {address}").is_empty()
}

fn role_of(name: Str) -> Role { signed_in(name).send(Server.account.me()).role }

test "an owner who has been disabled can't come back by her own invitation" with scenarios {
  play(() => {
    (house, (ann, ann_id)) = (open_house(), invited("Ann", :owner))
    way_back = invite(ann, "Ann2", :owner)
    expect lets_in(invite(ann, "Bea"))
    for_ines = invite(house.mora, "Ines")
    kill()
    start([])
    for is_disabled in [true, false] {
      house.owner.send(Server.people.set_disabled(ann_id, is_disabled))
      expect not lets_in(way_back) and not is_sent_a_new_link("Ann2")
    }

    expect role_of("Bea") is :host and lets_in(for_ines)
    again = invite(house.owner, "Ann2")
    expect not lets_in(way_back) and lets_in(again) and role_of("Ann2") is :host
  })
}

test "an invitation ends if whoever last sent it is demoted or disabled, and only then"
    with scenarios {
  play(() => {
    (house, (ann, ann_id)) = (open_house(), invited("Ann", :owner))
    owner = house.owner
    from_ann = invite(ann, "Olga", :owner)
    owner.send(Server.people.set_role(ann_id, :manager))
    expect not lets_in(from_ann)

    from_mora = invite(house.mora, "Bea")
    owner.send(Server.people.set_disabled(id_of(owner, "Mora"), true))
    expect not lets_in(from_mora)

    from_mateo = invite(house.mateo, "Cora")
    owner.send(Server.people.set_role(id_of(owner, "Mateo"), :owner))
    expect lets_in(from_mateo)

    _ = invite(ann, "Dani")
    newer = invite(owner, "Dani")
    owner.send(Server.people.set_disabled(ann_id, true))
    expect lets_in(newer)
  })
}
