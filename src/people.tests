import test_tabs { open_tab }
import server/scenarios { TestClient, anonymous, checkpoint }
import ./account { lead, mailed_code, signed_in }
import ./main { play }
import ./people
import ./reset
import ./roles { Role }

// Returns someone whom the lead has invited, and their account's id.
pub fn invited(name: Str, role: Role = :worker) -> (TestClient, Text) {
  (inviter, since) = (lead(), checkpoint())
  inviter.send(Server.people.invite(name, "{name.lower_ascii()}@example.com", role))
  anonymous().send(Server.reset.set_password(mailed_code(name, since), "a-password"))
  (signed_in(name), id_of(inviter, name))
}

fn id_of(asker: TestClient, name: Str) -> Text {
  everyone = asker.send(Server.people.list())
  address = "{name.lower_ascii()}@example.com"
  copy (everyone.first_where(it => it.email == address) else panic("not listed")).id
}

test "a lead invites a second lead, demotes them, and disables them" with scenarios, test_tabs {
  play(() => {
    (office, since) = (lead().open_tab("/people"), checkpoint())
    office.type("Their name", "ann")
    office.type("Their email", "ann@example.com")
    office.type("Their role", "Study lead")
    office.click("Invite")
    anonymous().send(Server.reset.set_password(mailed_code("ann", since), "a-password"))

    ann = signed_in("ann")
    expect ann.send(Server.people.list()).size == 2
    office.click("Make ann@example.com a field worker")
    expect ann.send(Server.people.list()) fails e and e.kind is :forbidden
    office.click("Disable ann@example.com")
    expect ann.send(Server.people.list()) fails e and e.kind is :signed_out
  })
}

test "a field worker can't invite anyone, give a role or disable the lead" with scenarios {
  play(() => {
    ((ann, ann_id), lead_id) = (invited("ann"), id_of(lead(), "lead"))
    inviting = Server.people.invite("cy", "cy@example.com", :worker)
    expect ann.send(inviting) fails e and e.kind is :forbidden
    expect ann.send(Server.people.set_role(ann_id, :lead)) fails e and e.kind is :forbidden
    expect ann.send(Server.people.set_disabled(lead_id, true)) fails e and e.kind is :forbidden
  })
}

test "a lead can disable another, even the first, but not themselves" with scenarios {
  play(() => {
    ((ann, ann_id), first) = (invited("ann", :lead), lead())
    ann.send(Server.people.set_disabled(id_of(ann, "lead"), true))
    expect first.send(Server.people.list()) fails e and e.kind is :signed_out
    expect ann.send(Server.people.set_disabled(ann_id, true)) fails e and e.kind is :forbidden
  })
}
