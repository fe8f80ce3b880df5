import tasks
import test_tabs { css, open_tab }
import server/scenarios { TestClient, anonymous, checkpoint, wait }
import ../share/records { Record }
import ./account { lead, mailed_code, signed_in, worker }
import ./birds
import ./fitting
import ./helpers { fitted, reserved, seen_bird, stock_four_colors }
import ./main { play }
import ./people
import ./reservations
import ./reset
import ./roles { Role }
import ./stock

// Returns someone whom the lead has invited, and their account's id.
pub fn invited(name: Str, role: Role = :worker) -> (TestClient, Text) {
  (inviter, since) = (lead(), checkpoint())
  inviter.send(Server.people.invite(name, "{name.lower_ascii()}@example.com", role))
  anonymous().send(Server.reset.set_password(mailed_code(name, since), "a-password"))
  (signed_in(name), id_of(inviter, name))
}

pub fn id_of(asker: TestClient, name: Str) -> Text {
  everyone = asker.send(Server.people.list())
  address = "{name.lower_ascii()}@example.com"
  copy (everyone.first_where(it => it.email == address) else panic("not listed")).id
}

test "a lead invites a second lead, demotes them, and disables them" with scenarios, test_tabs {
  play(() => {
    (office, since) = (lead().open_tab("/people"), checkpoint())
    office.type("Their name", "ann")
    office.type("Their email", "ann@example.com")
    office.type("Their role", "Study lead")
    office.click("Invite")
    anonymous().send(Server.reset.set_password(mailed_code("ann", since), "a-password"))

    ann = signed_in("ann")
    expect ann.send(Server.people.list()).size == 2
    office.click("Make ann@example.com a field worker")
    expect ann.send(Server.people.list()) fails e and e.kind is :forbidden
    office.click("Disable ann@example.com")
    expect ann.send(Server.people.list()) fails e and e.kind is :signed_out
  })
}

test "a field worker can't invite anyone, give a role or disable the lead" with scenarios {
  play(() => {
    ((ann, ann_id), lead_id) = (invited("ann"), id_of(lead(), "lead"))
    inviting = Server.people.invite("cy", "cy@example.com", :worker)
    expect ann.send(inviting) fails e and e.kind is :forbidden
    expect ann.send(Server.people.set_role(ann_id, :lead)) fails e and e.kind is :forbidden
    expect ann.send(Server.people.set_disabled(lead_id, true)) fails e and e.kind is :forbidden
  })
}

test "a lead can disable another, even the first, but not themselves" with scenarios {
  play(() => {
    ((ann, ann_id), first) = (invited("ann", :lead), lead())
    _ = ann.send(Server.people.set_disabled(id_of(ann, "lead"), true))
    expect first.send(Server.people.list()) fails e and e.kind is :signed_out
    expect ann.send(Server.people.set_disabled(ann_id, true)) fails e and e.kind is :forbidden
  })
}

test "a lead who is demoted or disabled can't use the ids that they had" with scenarios {
  play(() => {
    stock_four_colors()
    ((ann, ann_id), bo) = (invited("ann", :lead), worker("bo"))
    (held, bird) = (reserved(bo, "RY-GB"), seen_bird(fitted(bo, "GG-RR")))
    (removal, refusal) = each(
      (Server.people.set_role(ann_id, :worker), 403),
      (Server.people.set_disabled(ann_id, true), 401),
    )

    _ = lead().send(removal)
    for call in [
      Server.reservations.call_back(held),
      Server.reservations.release(held),
      Server.fitting.fit(held, Record {}),
      Server.fitting.undo(bird),
      Server.birds.set_status(bird, :dead),
      Server.stock.add(:red, 1),
    ] {
      expect ann.post_call(call).status() == refusal
    }
  })
}

test "of two leads who remove each other at once, one is left" with scenarios {
  play(() => {
    ((ann, ann_id), first) = (invited("ann", :lead), lead())
    first_id = id_of(first, "lead")
    simulate(only: [], () => {
      statuses = tasks.map_index(2, i => {
        if i == 0 {
          return ann.post_call(Server.people.set_role(first_id, :worker)).status()
        }

        first.post_call(Server.people.set_disabled(ann_id, true)).status()
      })

      expect statuses.count(status => status == 200) == 1
    })
  })
}

// ## Invitations that are waiting when a lead goes

// Has them invited, and returns the code in their link.
pub fn code_for(name: Str, role: Role, inviter: TestClient) -> Text {
  since = checkpoint()
  inviter.send(Server.people.invite(name, "{name.lower_ascii()}@example.com", role))
  mailed_code(name, since)
}

pub fn accepts(code: Str) -> Bool {
  status = anonymous().post_call(Server.reset.set_password(code, "a-password")).status()
  expect status is 200 | 400
  status == 200
}

fn waiting() -> List<Text> {
  lead().send(Server.people.list()).filter(person => person.is_invited).map(person => person.name)
}

test "disabling or demoting a lead withdraws every invitation, whoever sent it" with scenarios {
  play(() => {
    ((cy, cy_id), (_, bo_id)) = (invited("Cy", :lead), invited("Bo"))
    (cys_code, dees_code) = (code_for("Cy2", :lead, cy), code_for("Dee", :worker, lead()))
    _ = lead().send(Server.people.set_disabled(bo_id, true))
    expect waiting() == ["Cy2", "Dee"]

    for call in each(
      [Server.people.set_disabled(cy_id, true), Server.people.set_disabled(cy_id, false)],
      [Server.people.set_role(cy_id, :worker), Server.people.set_role(cy_id, :lead)],
    ) {
      _ = lead().send(call)
      expect not accepts(cys_code) and not accepts(dees_code) and waiting().is_empty()
    }

    new_code = code_for("Dee", :worker, lead())
    expect not accepts(dees_code) and accepts(new_code)
    expect signed_in("Dee").send(Server.account.me()).name == "Dee"
  })
}

test "the page says whose invitations were withdrawn, until they're sent again"
    with scenarios, test_tabs {
  play(() => {
    ((cy, _), _) = (invited("Cy", :lead), invited("Bo"))
    _ = (code_for("Cy2", :lead, cy), code_for("Dee", :worker, lead()))
    office = lead().open_tab("/people")
    office.click("Disable bo@example.com")
    expect office.count(css(".withdrawn")) == 0

    office.set_network(each(:ok, :lost_reply(1)))
    office.click(each("Disable cy@example.com", "Make cy@example.com a field worker"))
    wait(45s)
    office.click("Enable bo@example.com")
    expect office.texts(css(".withdrawn li"))
      == ["Cy2 · Study lead · cy2@example.com", "Dee · Field worker · dee@example.com"]

    office.type("Their name", "Dee")
    office.type("Their email", "dee@example.com")
    office.click("Invite")
    expect office.texts(css(".withdrawn li")) == ["Cy2 · Study lead · cy2@example.com"]
    office.click("Dismiss")
    expect office.count(css(".withdrawn")) == 0
  })
}

test "someone who is only invited as a lead counts as one" with scenarios, test_tabs {
  play(() => {
    _ = (code_for("Cy", :lead, lead()), code_for("Dee", :worker, lead()))
    office = lead().open_tab("/people")
    office.click(each("Disable cy@example.com", "Make cy@example.com a field worker"))
    expect office.count(css(".withdrawn li")) == 2 and waiting().is_empty()
  })
}

test "a withdrawn invitation can't be brought back as a forgotten password" with scenarios {
  play(() => {
    (cy, cy_id) = invited("Cy", :lead)
    _ = code_for("Cy2", :lead, cy)
    _ = lead().send(Server.people.set_disabled(cy_id, true))
    wait(11m)
    since = checkpoint()
    anonymous().send(Server.reset.send_link("cy2@example.com"))
    wait(1m)
    expect since.outgoing_calls("MAIL").is_empty()
  })
}

test "a lead who invites someone while being disabled leaves no invitation" with scenarios {
  play(() => {
    ((cy, cy_id), first) = (invited("Cy", :lead), lead())
    simulate(only: [], () => {
      statuses = tasks.map_index(2, i => {
        if i == 0 {
          return first.post_call(Server.people.set_disabled(cy_id, true)).status()
        }

        cy.post_call(Server.people.invite("Cy2", "cy2@example.com", :lead)).status()
      })

      expect statuses[0] == 200 and waiting().is_empty()
    })
  })
}

test "an invitation that's accepted while its lead is disabled either joins or is withdrawn"
    with scenarios {
  play(() => {
    ((cy, cy_id), first) = (invited("Cy", :lead), lead())
    code = code_for("Cy2", :lead, cy)
    simulate(only: [], () => {
      wins = tasks.map_index(2, i => {
        if i == 0 { return accepts(code) }
        not first.send(Server.people.set_disabled(cy_id, true)).is_empty()
      })

      expect wins[0] != wins[1]
      expect first.send(Server.people.list()).any(person => person.name == "Cy2") == wins[0]
    })
  })
}
