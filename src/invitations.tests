// Inviting someone who is already invited, and sending their invitation again.
import test_tabs { css }
import server/scenarios {
  Checkpoint, TestClient, anonymous, checkpoint, day, move_clock, set_peer, wait,
}
import ./account { mailed_code, signed_in }
import ./hours { set_hours }
import ./main { play, span, week }
import ./people { full_timer, invited }
import ./person { TimeOff }
import ./proposals { pitch }
import ./reservations { hire, lines, reserve }
import ./reset

// Invites Cy Ray as an account lead with 40 hours. Returns Cy's id, and the code in the link.
fn invite_cy(director: TestClient) -> (Text, Text) {
  since = checkpoint()
  director.send(Server.people.invite(full_timer("Cy Ray"), "cy@example.com", :lead))
  cy = director.send(Server.people.list()).first_where(it => it.name == "Cy Ray") else never
  (cy.id, mailed_code("cy", since))
}

fn accept(code: Str) {
  anonymous().send(Server.reset.set_password(code, "a-password"))
}

// This waits first, so that it counts any that are still queued.
fn count_mails(since: Checkpoint) -> Int {
  wait(1m)
  since.outgoing_calls("MAIL").size
}

test "adding an address that's already invited is refused, and changes nothing"
    with scenarios, test_tabs {
  play(() => {
    director = signed_in("admin")
    (_, code) = invite_cy(director)
    (office, since) = (director.open_tab("/team"), checkpoint())
    office.click("Add someone")
    office.type("Their name", "Cy Rae")
    office.type("Their hours a week", "24")
    office.type("Their email", "CY@example.com")
    office.click("Invite")

    team = director.send(Server.people.list())
    expect team.map(it => "{it.name} {it.weekly_hours} {it.account?.role.name else ""}")
      == ["Director 0 director", "Cy Ray 40 lead"]
    expect office.texts(css(".form-error")) == [
      "Cy Ray has already been invited. For a new link, choose “Send invitation again” in their menu on the Team screen.",
    ]
    expect ["Their name", "Their hours a week", "Their email"].map(field => office.value(field))
      == ["Cy Rae", "24", "CY@example.com"]
    expect count_mails(since) == 0
    accept(code)
  })
}

test "sending an invitation again replaces the link, and nothing else" with scenarios, test_tabs {
  play(() => {
    director = signed_in("admin")
    ((cy_id, first_code), site) = (invite_cy(director), pitch(director, "Site"))
    set_hours(director, cy_id, week(0), 24)
    director.send(Server.hours.add_time_off(cy_id, TimeOff { span: span(4, 1), hours: 0 }))
    reserve(director, site, cy_id, span(1, 2), 10)
    (hours, reserved) = (director.send(Server.hours.of(cy_id)), lines(director, site))

    (office, since) = (director.open_tab("/team"), checkpoint())
    office.click("Manage Cy Ray")
    office.click("Send invitation again")
    expect office.is_visible("A new invitation is on its way to cy@example.com.")
    expect count_mails(since) == 1
    expect accept(first_code) fails e and e.code == "bad-link"
    accept(mailed_code("cy", since))

    cy = signed_in("cy")
    expect cy.send(Server.account.me()).role is :lead
    expect cy.send(Server.hours.of(cy_id)).usual_hours == 24
    expect director.send(Server.hours.of(cy_id)) == hours and lines(cy, site) == reserved
  })
}

test "an invitation that has expired can be sent again" with scenarios {
  play(() => {
    director = signed_in("admin")
    (cy_id, first_code) = invite_cy(director)
    move_clock(day * 8)
    expect accept(first_code) fails e and e.code == "bad-link"
    since = checkpoint()
    director.send(Server.people.resend_invitation(cy_id))
    accept(mailed_code("cy", since))
  })
}

test "the earlier link ends even while the new one can't be mailed" with scenarios {
  play(() => {
    director = signed_in("admin")
    (cy_id, first_code) = invite_cy(director)
    set_peer("smtp", :down)
    director.send(Server.people.resend_invitation(cy_id))
    expect accept(first_code) fails e and e.code == "bad-link"
  })
}

test "one press sends one invitation, whatever the network does" with scenarios, test_tabs {
  play(() => {
    director = signed_in("admin")
    _ = invite_cy(director)
    (office, since) = (director.open_tab("/team"), checkpoint())
    office.click("Manage Cy Ray")
    office.set_network(each(:lost_request(1), :lost_reply(1), :repeat(5s)))
    office.click("Send invitation again")
    expect count_mails(since) == 1
    accept(mailed_code("cy", since))
  })
}

test "an invitation isn't sent again if the person joins while the request is on its way"
    with scenarios, test_tabs {
  play(() => {
    director = signed_in("admin")
    (_, code) = invite_cy(director)
    (office, since) = (director.open_tab("/team"), checkpoint())
    office.click("Manage Cy Ray")
    office.set_network(:late_request(5s))
    office.click("Send invitation again")
    accept(code)
    wait(6s)
    expect office.is_visible("Cy Ray has already joined.")
    expect count_mails(since) == 0
    expect signed_in("cy").send(Server.account.me()).role is :lead
  })
}

test "only a director sends an invitation again, and only to someone who could accept it"
    with scenarios {
  play(() => {
    (director, (ann, ann_id)) = (signed_in("admin"), invited("ann", :lead))
    ((cy_id, _), zoe_id) = (invite_cy(director), hire(director, "Zoe"))
    since = checkpoint()
    expect ann.send(Server.people.resend_invitation(cy_id)) fails e and e.kind is :forbidden
    expect director.send(Server.people.resend_invitation(ann_id)) fails e
      and e.message == "ann has already joined."
    expect director.send(Server.people.resend_invitation(zoe_id)) fails e
      and e.message == "Zoe is a freelancer, and doesn't sign in."
    director.send(Server.people.set_disabled(cy_id, true))
    expect director.send(Server.people.resend_invitation(cy_id)) fails e
      and e.message == "Cy Ray's account is disabled. Enable it first."
    director.send(Server.people.remove(cy_id))
    expect director.send(Server.people.resend_invitation(cy_id)) fails e
      and e.message == "That person is no longer on the team."
    expect count_mails(since) == 0
  })
}

test "the menu offers it just for someone who is invited and not disabled"
    with scenarios, test_tabs {
  play(() => {
    director = signed_in("admin")
    ((cy_id, _), _, _) = (invite_cy(director), invited("ann"), hire(director, "Zoe"))
    (name, is_disabled) = each(("Cy Ray", false), ("Cy Ray", true), ("ann", false), ("Zoe", false))
    director.send(Server.people.set_disabled(cy_id, is_disabled))
    office = director.open_tab("/team")
    office.click("Manage {name}")
    expect office.is_visible("Set hours and time off")
    expect office.is_visible("Send invitation again") == (name == "Cy Ray" and not is_disabled)
  })
}
