import test_tabs { BrowserTab, css }
import server/scenarios { TestClient, anonymous, becomes_true, kill, start, wait }
import ./account { signed_in }
import ./decisions { lose_deal, reopen_deal, sign_deal }
import ./links { pitch_linked, relink, standings }
import ./main { play, press_just_before }
import ./people { disable, full_timer, invited }
import ./proposal { Title }
import ./roadmap { Roadmap }

pub fn pitch(lead: TestClient, title: Title) -> Text {
  lead.send(Server.proposals.add(NewProposal { brief: Description { title, client: "Acme" } }))
}

pub fn details(planner: TestClient, id: Str) -> Details { planner.send(Server.proposals.one(id)) }

pub fn hand_over_to(director: TestClient, id: Str, lead_id: Text) {
  _ = director.send(Server.proposals.hand_over(id, Edit.of(details(director, id).lead_id, lead_id)))
}

fn save_brief(planner: TestClient, id: Str, typed: Description) {
  _ = planner.send(Server.proposals.describe(id, Edit.of(details(planner, id).brief, typed)))
}

fn retitle(planner: TestClient, id: Str, title: Title) {
  save_brief(planner, id, Description { ..details(planner, id).brief, title })
}

const cola = Description { title: "Cola campaign", client: "Fizz" }

test "a lead enters a proposal, edits it and deletes it" with scenarios, test_tabs {
  play(() => {
    tab = invited("ann", :lead).0.open_tab("/proposals")
    expect tab.is_visible("Nothing has been pitched yet.")
    tab.click("New proposal")
    tab.type("Title", "Site")
    tab.type("Client", " ")
    tab.click("Create")
    expect tab.is_visible("Enter a client of up to 100 characters.")
    tab.type("Client", "Acme")
    tab.click("Create")
    expect tab.is_visible("For Acme · Led by ann")

    tab.click("More")
    tab.click("Edit title and notes")
    tab.type("Notes", "They decide on Friday.")
    tab.click("Save")
    expect tab.texts(css(".notes")) == ["They decide on Friday."]

    tab.click("More")
    tab.click("Delete proposal")
    tab.click("Delete")
    expect tab.is_visible("Nothing has been pitched yet.")
  })
}

test "a lead reads another's proposal, and edits it only once it's handed over"
    with scenarios, test_tabs {
  play(() => {
    ((ann, ann_id), (bo, bo_id)) = (invited("ann", :lead), invited("bo", :lead))
    site = pitch(ann, "Site")
    expect not bo.open_tab("/proposals/{site}").is_visible("More")
    refusal = "That's ann's proposal. You can only edit your own."
    expect retitle(bo, site, "Mine") fails e and e.message == refusal
    expect bo.send(Server.proposals.delete(Seen.of(details(bo, site)))) fails e
      and e.message == refusal
    expect bo.send(Server.proposals.hand_over(site, Edit.of(ann_id, bo_id))) fails e
      and e.kind is :forbidden

    office = signed_in("admin").open_tab("/proposals/{site}")
    office.click("More")
    office.click("Hand over to another lead")
    office.type("New lead", "bo")
    office.click(css("dialog button.primary"))
    retitle(bo, site, "Mine")
    expect retitle(ann, site, "No, mine") fails e and e.kind is :forbidden
  })
}

test "a proposal isn't handed to a lead who has just been disabled" with scenarios, test_tabs {
  play(() => {
    (Roadmap { director, study, .. }, (_, bo)) = (Roadmap(), invited("Bo", :lead))
    office = director.open_tab("/proposals/{study}")
    office.click("More")
    office.click("Hand over to another lead")
    office.type("New lead", "Bo")
    press_just_before(office, "Hand over", () => disable(director, bo))
    expect office.texts(css(".form-error")) == ["Choose an account lead or a director."]
    expect details(director, study).lead == "Ann"
    expect office.texts(css("dialog option")) == ["Ann", "Director"]
  })
}

test "a lead who is only invited can be handed a proposal, and isn't removed while they have it"
    with scenarios {
  play(() => {
    Roadmap { director, ann, audit, .. } = Roadmap()
    director.send(Server.people.invite(full_timer("Cy"), "cy@example.com", :lead))
    cy = director.send(Server.proposals.leads()).first_where(it => it.name == "Cy") else never
    hand_over_to(director, audit, cy.id)
    expect director.send(Server.people.remove(cy.id)) fails e
      and e.message == "They lead a proposal, so hand that over first."
    hand_over_to(director, audit, ann.send(Server.account.me()).id)
    director.send(Server.people.remove(cy.id))
  })
}

test "a signed or lost deal's title and client are a director's, and its notes still its lead's"
    with scenarios {
  play(() => {
    ((ann, _), director) = (invited("ann", :lead), signed_in("admin"))
    (id, standing) =
      (ann.send(Server.proposals.add(NewProposal { brief: cola })), each("signed", "lost"))
    if standing == "signed" { sign_deal(director, id) } else { lose_deal(director, id) }
    for typed in [
      Description { ..cola, client: "Pop" },
      Description { ..cola, title: "Lemonade" },
      Description { ..cola, client: "fizz", notes: "Paid." },
    ] {
      expect save_brief(ann, id, typed) fails e
        and e.kind is :forbidden
        and e.message
          == "This deal is {standing}, so only a director can change its title or client. Nothing was saved."
      expect details(ann, id).brief == cola
    }

    save_brief(ann, id, Description { ..cola, notes: "Paid." })
    expect details(ann, id).brief == Description { ..cola, notes: "Paid." }
    save_brief(director, id, Description { ..cola, client: "Pop" })
    expect details(ann, id).brief == Description { ..cola, client: "Pop" }

    reopen_deal(director, id)
    retitle(ann, id, "Lemonade")
    expect details(ann, id).brief == Description { title: "Lemonade", client: "Pop" }
  })
}

fn open_form(planner: TestClient, id: Str) -> BrowserTab {
  tab = planner.open_tab("/proposals/{id}")
  tab.click("More")
  tab.click("Edit title and notes")
  tab
}

const signed_notice = "This deal is signed, so only a director can change its title or client."

test "the form tells a lead why a signed deal's title and client are fixed, and saves its notes"
    with scenarios, test_tabs {
  play(() => {
    ((ann, _), director) = (invited("ann", :lead), signed_in("admin"))
    id = ann.send(Server.proposals.add(NewProposal { brief: cola }))
    sign_deal(director, id)
    tab = open_form(ann, id)
    expect tab.is_visible(signed_notice) and not tab.is_visible("Put the title and client back")
    expect ["Title", "Client"].all(field => tab.attribute(field, "readonly") is not none)
    tab.type("Notes", "Paid.")
    tab.click("Save")

    office = open_form(director, id)
    expect not office.is_visible(signed_notice)
    office.type("Client", "Pop")
    office.click("Save")
    expect details(ann, id).brief == Description { ..cola, client: "Pop", notes: "Paid." }
  })
}

test "a new client is refused if the deal is signed first, and the typing stays"
    with scenarios, test_tabs {
  play(() => {
    ((ann, _), director) = (invited("ann", :lead), signed_in("admin"))
    id = ann.send(Server.proposals.add(NewProposal { brief: cola }))
    tab = open_form(ann, id)
    tab.type("Client", "Pop")
    tab.type("Notes", "They've been bought.")

    // Her screen may or may not have heard of the signature by the time that she saves.
    if each(true, false) {
      sign_deal(director, id)
      expect becomes_true(10s, () => tab.is_visible(signed_notice))
      tab.click("Save")
    } else {
      press_just_before(tab, "Save", () => sign_deal(director, id))
    }

    wait(10s)
    expect tab.texts(css(".form-error")) == ["{signed_notice} Nothing was saved."]
    expect details(ann, id).brief == cola
    expect tab.value("Client") == "Pop" and tab.value("Notes") == "They've been bought."

    is_reopened = each(true, false)
    if is_reopened { reopen_deal(director, id) } else { tab.click("Put the title and client back") }
    tab.click("Save")
    client: Text = if is_reopened { "Pop" } else { "Fizz" }
    expect details(ann, id).brief == Description { ..cola, client, notes: "They've been bought." }
    expect tab.count(css("dialog")) == 0
  })
}

test "a dropped proposal's title, client and notes are still its lead's" with scenarios {
  play(() => {
    (ann, _) = invited("ann", :lead)
    small = pitch(ann, "Small site")
    sign_deal(signed_in("admin"), pitch_linked(ann, "Big site", :alternative, small))
    typed = Description { title: "Tiny site", client: "Pop", notes: "Try again in May." }
    save_brief(ann, small, typed)
    expect details(ann, small).brief == typed
    expect standings(ann) == ["Tiny site dropped", "Big site signed"]
  })
}

test "team members and visitors have nothing to do with proposals" with scenarios {
  play(() => {
    ((ann, ann_id), (mia, mia_id), director) =
      (invited("ann", :lead), invited("mia"), signed_in("admin"))
    site = pitch(ann, "Site")
    expect pitch(mia, "Mine") fails e and e.kind is :forbidden
    expect details(mia, site) fails e and e.kind is :forbidden
    expect details(anonymous(), site) fails e and e.kind is :signed_out
    expect director.send(Server.proposals.hand_over(site, Edit.of(ann_id, mia_id))) fails e
      and e.message == "Choose an account lead or a director."

    seen = Seen.of(details(ann, site))
    director.send(Server.people.set_role(ann_id, :member))
    expect signed_in("ann").send(Server.proposals.delete(seen)) fails e and e.kind is :forbidden
  })
}

test "a lead has up to 200 open proposals, however many have been decided or dropped"
    with scenarios {
  play(() => {
    ((ann, _), (bo, _), director) =
      (invited("ann", :lead), invited("bo", :lead), signed_in("admin"))
    site = pitch(ann, "Site")
    _ = pitch_linked(ann, "Lite", :alternative, site)
    others = List.filled_by(198, n => pitch(ann, "Deal {n}"))
    refusal = "You can have up to 200 open proposals. Delete some, or have a director decide them."
    expect pitch(ann, "One more") fails e and e.message == refusal
    _ = pitch(bo, "Another lead's")

    // That's one signed, one dropped and one lost.
    sign_deal(director, site)
    lose_deal(director, others[0])
    for n in 0..3 { _ = pitch(ann, "New {n}") }
    expect pitch(ann, "One more") fails e and e.message == refusal
  })
}

fn delete_proposal(planner: TestClient, id: Str) {
  planner.send(Server.proposals.delete(Seen.of(details(planner, id))))
}

test "a refused deletion names the phase that follows, and whom to ask" with scenarios, test_tabs {
  play(() => {
    ((ann, _), (bo, _), director) =
      (invited("Ann", :lead), invited("Bo", :lead), signed_in("admin"))
    rebrand = pitch(ann, "Rebrand")
    rollout = pitch_linked(bo, "Rollout", :later_phase, rebrand)
    named = "A later phase follows it: Rollout, led by Bo."
    tab = ann.open_tab("/proposals/{rebrand}")
    tab.click("More")
    tab.click("Delete proposal")
    tab.click("Delete")
    expect tab.is_visible("{named} Ask Bo or a director to delete or unlink that first.")
    expect delete_proposal(director, rebrand) fails e
      and e.message == "{named} Delete or unlink that first."

    lose_deal(director, rollout)
    expect delete_proposal(ann, rebrand) fails e
      and e.message
        == "{named} That was lost, so ask a director to reopen it, and then delete or unlink it."
    expect delete_proposal(director, rebrand) fails e
      and e.message == "{named} That was lost, so first reopen it, and then delete or unlink it."

    reopen_deal(director, rollout)
    relink(bo, rollout, :alone, "")
    delete_proposal(ann, rebrand)
  })
}

test "a lead is only told to do what they can with their own later phase" with scenarios {
  play(() => {
    ((ann, _), director) = (invited("Ann", :lead), signed_in("admin"))
    rebrand = pitch(ann, "Rebrand")
    rollout = pitch_linked(ann, "Rollout", :later_phase, rebrand)
    named = "A later phase follows it: Rollout, led by Ann."
    expect delete_proposal(ann, rebrand) fails e
      and e.message == "{named} Delete or unlink that first."

    // This drops both, and a dropped proposal's links are fixed.
    sign_deal(director, pitch_linked(ann, "Refresh", :alternative, rebrand))
    expect delete_proposal(ann, rebrand) fails e and e.message == "{named} Delete that first."
    lose_deal(director, rollout)
    expect delete_proposal(ann, rebrand) fails e
      and e.message == "{named} That was lost, so ask a director to reopen it, and then delete it."

    reopen_deal(director, rollout)
    delete_proposal(ann, rollout)
    delete_proposal(ann, rebrand)
  })
}

test "a proposal isn't deleted from a screen that's behind" with scenarios {
  play(() => {
    (ann, _) = invited("ann", :lead)
    site = pitch(ann, "Site")
    stale = Seen.of(details(ann, site))
    retitle(signed_in("admin"), site, "Big site")
    expect ann.send(Server.proposals.delete(stale)) fails e and e.code == "changed_elsewhere"
  })
}

test "a proposal is entered once, even if the reply is lost and the server restarts"
    with scenarios, test_tabs {
  play(() => {
    (ann, _) = invited("ann", :lead)
    tab = ann.open_tab("/proposals")
    tab.click("New proposal")
    tab.type("Title", "Site")
    tab.type("Client", "Acme")
    tab.set_network(:lost_reply(1))
    tab.click("Create")
    kill()
    start([])
    wait(45s)
    expect ann.send(Server.proposals.list()).map(it => it.title) == ["Site"]
    expect tab.is_visible("For Acme · Led by ann")
  })
}
