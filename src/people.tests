import test_tabs { css, open_tab }
import server/scenarios { TestClient, anonymous, checkpoint }
import ./account { mailed_code, signed_in }
import ./main { play }
import ./people
import ./reset
import ./roles { Role }

pub fn full_timer(name: Name) -> Newcomer { Newcomer { name, job: "Designer", weekly_hours: 40 } }

// Returns someone whom the director has invited to work 40 hours a week, and their id.
pub fn invited(name: Str, role: Role = :member) -> (TestClient, Text) {
  (director, since) = (signed_in("admin"), checkpoint())
  director.send(Server.people.invite(full_timer(name), "{name.lower_ascii()}@example.com", role))
  anonymous().send(Server.reset.set_password(mailed_code(name, since), "a-password"))
  client = signed_in(name)
  (copy client, client.send(Server.account.me()).id)
}

// Adds a freelancer who works 40 hours a week, and returns their id.
pub fn hire(director: TestClient, name: Name, job: Job = "Designer") -> Text {
  director.send(Server.people.add_freelancer(Newcomer { ..full_timer(name), job }))
}

pub fn disable(director: TestClient, id: Str) {
  director.send(Server.people.set_disabled(id, true))
}

pub fn enable(director: TestClient, id: Str) {
  director.send(Server.people.set_disabled(id, false))
}

test "a director invites a lead, demotes them, and disables them" with scenarios, test_tabs {
  play(() => {
    (office, since) = (signed_in("admin").open_tab("/team"), checkpoint())
    office.click("Add someone")
    office.type("Their name", "ann")
    office.type("Their email", "ann@example.com")
    office.type("Their role", "Account lead")
    office.click("Invite")
    anonymous().send(Server.reset.set_password(mailed_code("ann", since), "a-password"))

    ann = signed_in("ann")
    expect ann.send(Server.account.me()).role is :lead
    office.click("Manage ann")
    office.click("Make team member")
    expect ann.send(Server.account.me()).role is :member
    office.click("Manage ann")
    office.click("Disable account")
    expect ann.send(Server.account.me()) fails e and e.kind is :signed_out
  })
}

test "a director adds a freelancer, and removes them" with scenarios, test_tabs {
  play(() => {
    office = signed_in("admin").open_tab("/team")
    office.click("Add someone")
    office.type("Their name", "Zoe")
    office.type("Their hours a week", "24")
    office.click("Invite them to sign in")
    office.click("Add freelancer")
    expect office.texts(css("tbody td:nth-child(3)")) == ["Director", "Freelancer"]
    expect office.texts(css("tbody td:nth-child(4)")) == ["0", "24"]
    office.click("Manage Zoe")
    office.click("Remove from team")
    office.click("Remove")
    expect office.count(css("tbody tr")) == 1
  })
}

test "a lead can't invite anyone, give a role or disable anyone" with scenarios {
  play(() => {
    ((ann, _), (_, bo_id)) = (invited("ann", :lead), invited("bo"))
    inviting = Server.people.invite(full_timer("cy"), "cy@example.com", :member)
    expect ann.send(inviting) fails e and e.kind is :forbidden
    expect ann.send(Server.people.set_role(bo_id, :lead)) fails e and e.kind is :forbidden
    expect disable(ann, bo_id) fails e and e.kind is :forbidden
  })
}

test "a director can disable another, even the first, but not themselves" with scenarios {
  play(() => {
    ((ann, ann_id), first) = (invited("ann", :director), signed_in("admin"))
    disable(ann, first.send(Server.account.me()).id)
    expect first.send(Server.people.list()) fails e and e.kind is :signed_out
    expect disable(ann, ann_id) fails e and e.kind is :forbidden
  })
}

test "someone who has joined isn't removed" with scenarios {
  play(() => {
    (_, ann_id) = invited("ann")
    expect signed_in("admin").send(Server.people.remove(ann_id)) fails e
      and e.message == "They've joined, so disable their account instead."
  })
}
