// Inviting someone who is already invited, and sending their invitation again.
import test_tabs { css }
import server/scenarios {
  Checkpoint, TestClient, anonymous, checkpoint, day, move_clock, set_peer, wait,
}
import ./account { code_mailed_to, mailed_code, signed_in }
import ./hours { set_hours, take_off }
import ./main { play, press_just_before, span, week }
import ./people { Account, Colleague, Newcomer, disable, enable, full_timer, hire, invited }
import ./person { WeeklyHours }
import ./proposals { pitch }
import ./reservations { lines, reserve }
import ./reset
import ./roles { Role }
import ./twin { is_accepted }

// Invites Cy Ray as an account lead with 40 hours. Returns Cy's id, and the code in the link.
fn invite_cy(director: TestClient) -> (Text, Text) {
  since = checkpoint()
  director.send(Server.people.invite(full_timer("Cy Ray"), "cy@example.com", :lead))
  cy = director.send(Server.people.list()).first_where(it => it.name == "Cy Ray") else never
  (cy.id, mailed_code("cy", since))
}

fn accept(code: Str) {
  anonymous().send(Server.reset.set_password(code, "a-password"))
}

// This waits first, so that it counts any that are still queued.
fn count_mails(since: Checkpoint) -> Int {
  wait(1m)
  since.outgoing_calls("MAIL").size
}

test "adding an address that's already invited is refused, and changes nothing"
    with scenarios, test_tabs {
  play(() => {
    director = signed_in("admin")
    (_, code) = invite_cy(director)
    (office, since) = (director.open_tab("/team"), checkpoint())
    office.click("Add someone")
    office.type("Their name", "Cy Rae")
    office.type("Their hours a week", "24")
    office.type("Their email", "CY@example.com")
    office.click("Invite")

    team = director.send(Server.people.list())
    expect team.map(it => "{it.name} {it.weekly_hours} {it.account?.role.name else ""}")
      == ["Director 0 director", "Cy Ray 40 lead"]
    expect office.texts(css(".form-error")) == [
      "Cy Ray has already been invited. For a new link, choose “Send invitation again” in their menu on the Team screen.",
    ]
    expect ["Their name", "Their hours a week", "Their email"].map(field => office.value(field))
      == ["Cy Rae", "24", "CY@example.com"]
    expect count_mails(since) == 0
    accept(code)
  })
}

test "sending an invitation again replaces the link, and nothing else" with scenarios, test_tabs {
  play(() => {
    director = signed_in("admin")
    ((cy_id, first_code), site) = (invite_cy(director), pitch(director, "Site"))
    set_hours(director, cy_id, week(0), 24)
    take_off(director, cy_id, span(4, 1))
    reserve(director, site, cy_id, span(1, 2), 10)
    (hours, reserved) = (director.send(Server.hours.of(cy_id)), lines(director, site))

    (office, since) = (director.open_tab("/team"), checkpoint())
    office.click("Manage Cy Ray")
    office.click("Send invitation again")
    expect office.is_visible("A new invitation is on its way to cy@example.com.")
    expect count_mails(since) == 1
    expect accept(first_code) fails e and e.code == "bad-link"
    accept(mailed_code("cy", since))

    cy = signed_in("cy")
    expect cy.send(Server.account.me()).role is :lead
    expect cy.send(Server.hours.of(cy_id)).usual_hours == 24
    expect director.send(Server.hours.of(cy_id)) == hours and lines(cy, site) == reserved
  })
}

test "an invitation that has expired can be sent again" with scenarios {
  play(() => {
    director = signed_in("admin")
    (cy_id, first_code) = invite_cy(director)
    move_clock(day * 8)
    expect accept(first_code) fails e and e.code == "bad-link"
    since = checkpoint()
    director.send(Server.people.resend_invitation(cy_id))
    accept(mailed_code("cy", since))
  })
}

test "the earlier link ends even while the new one can't be mailed" with scenarios {
  play(() => {
    director = signed_in("admin")
    (cy_id, first_code) = invite_cy(director)
    set_peer("smtp", :down)
    director.send(Server.people.resend_invitation(cy_id))
    expect accept(first_code) fails e and e.code == "bad-link"
  })
}

test "one press sends one invitation, whatever the network does" with scenarios, test_tabs {
  play(() => {
    director = signed_in("admin")
    _ = invite_cy(director)
    (office, since) = (director.open_tab("/team"), checkpoint())
    office.click("Manage Cy Ray")
    office.set_network(each(:lost_request(1), :lost_reply(1), :repeat(5s)))
    office.click("Send invitation again")
    expect count_mails(since) == 1
    accept(mailed_code("cy", since))
  })
}

test "an invitation isn't sent again if the person joins while the request is on its way"
    with scenarios, test_tabs {
  play(() => {
    director = signed_in("admin")
    (_, code) = invite_cy(director)
    (office, since) = (director.open_tab("/team"), checkpoint())
    office.click("Manage Cy Ray")
    press_just_before(office, "Send invitation again", () => accept(code))
    expect office.is_visible("Cy Ray has already joined.")
    expect count_mails(since) == 0
    expect signed_in("cy").send(Server.account.me()).role is :lead
  })
}

test "only a director sends an invitation again, and only to someone who could accept it"
    with scenarios {
  play(() => {
    (director, (ann, ann_id)) = (signed_in("admin"), invited("ann", :lead))
    ((cy_id, _), zoe_id) = (invite_cy(director), hire(director, "Zoe"))
    since = checkpoint()
    expect ann.send(Server.people.resend_invitation(cy_id)) fails e and e.kind is :forbidden
    expect director.send(Server.people.resend_invitation(ann_id)) fails e
      and e.message == "ann has already joined."
    expect director.send(Server.people.resend_invitation(zoe_id)) fails e
      and e.message == "Zoe is a freelancer, and doesn't sign in."
    disable(director, cy_id)
    expect director.send(Server.people.resend_invitation(cy_id)) fails e
      and e.message == "Cy Ray's account is disabled. Enable it first."
    director.send(Server.people.remove(cy_id))
    expect director.send(Server.people.resend_invitation(cy_id)) fails e
      and e.message == "That person is no longer on the team."
    expect count_mails(since) == 0
  })
}

test "the menu offers it just for someone who is invited and not disabled"
    with scenarios, test_tabs {
  play(() => {
    director = signed_in("admin")
    ((cy_id, _), _, _) = (invite_cy(director), invited("ann"), hire(director, "Zoe"))
    (name, is_disabled) = each(("Cy Ray", false), ("Cy Ray", true), ("ann", false), ("Zoe", false))
    if is_disabled { disable(director, cy_id) } else { enable(director, cy_id) }
    office = director.open_tab("/team")
    office.click("Manage {name}")
    expect office.is_visible("Set hours and time off")
    expect office.is_visible("Send invitation again") == (name == "Cy Ray" and not is_disabled)
  })
}

// ## Whatever came before

type Guest = cy | di

type Step =
  | invite(Role, WeeklyHours, is_in_capitals: Bool)
  | resend
  | join
  | switch_account
  | remove

test "an invitation adds just what was typed, and changes nobody who is on the team" (
  steps: [(Guest, Step); 16],
) with scenarios {
  set_time_limit(5m)
  play(() => {
    (director, start) = (signed_in("admin"), checkpoint())
    for n, (guest, step) in steps {
      address: Text = "{guest.name}@example.com"
      if step is :invite(role, weekly_hours, is_in_capitals) {
        newcomer = Newcomer { name: "Name {n}", job: "Job {n}", weekly_hours }
        check_invitation(
          director,
          newcomer,
          if is_in_capitals { address.upper_ascii() } else { address },
          role,
        )
      }

      (id, account) = holder_of(director.send(Server.people.list()), address)
          .map(it => (it.id, it.account))
        else continue
      Account { email, is_invited, is_disabled, .. } = account else never
      match step {
        :invite(_, _, _) => {}
        :resend => check_resending(director, id, is_due: is_invited and not is_disabled)
        :switch_account => if is_disabled { enable(director, id) } else { disable(director, id) }

        // These two only set the scene, and may be refused.
        :join => accept(code_mailed_to(email, start)) catch _ {}
        :remove => director.send(Server.people.remove(id)) catch _ {}
      }
    }
  })
}

fn holder_of(team: [Colleague], address: Str) -> Colleague? {
  team.first_where(
    it => it.account is some(account) and account.email.equals_no_case_ascii(address)
  )
}

fn check_invitation(director: TestClient, newcomer: Newcomer, address: Str, role: Role) {
  (before, since) = (director.send(Server.people.list()), checkpoint())
  reply = director.post_call(Server.people.invite(newcomer, address, role))
  after = director.send(Server.people.list())
  expect before.all(it => after.has(it))

  if holder_of(before, address) is some(holder) {
    expect not is_accepted(reply) and after == before and count_mails(since) == 0
    if holder.account?.is_invited == true {
      expect reply.contains(holder.name) and reply.contains("Send invitation again")
    }
  } else {
    expect is_accepted(reply) and after.size == before.size + 1 and count_mails(since) == 1
    Colleague { name, job, weekly_hours, account, .. } = holder_of(after, address) else never
    expect Newcomer { name, job, weekly_hours } == newcomer and account?.role == role
  }
}

fn check_resending(director: TestClient, id: Str, is_due: Bool) {
  (before, since) = (director.send(Server.people.list()), checkpoint())
  expect is_accepted(director.post_call(Server.people.resend_invitation(id))) == is_due
  expect director.send(Server.people.list()) == before
  expect count_mails(since) == if is_due { 1 } else { 0 }
}
