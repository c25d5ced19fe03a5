import test_tabs { css }
import server/scenarios { TestClient, wait }
import ./account { signed_in }
import ./hours { set_hours, take_off }
import ./main { pass_weeks, play, span, week }
import ./moves { moving_alone }
import ./people { hire, invited }
import ./proposals { details, pitch }
import ./reservations { reserve, revise }
import ./impact
import ./links { LinkKind }
import ./model { Model }
import ./proposal { Status }
import ./random_walk { Few, Step, take_step }
import ./twin { Twin }

pub fn deal_of(planner: TestClient, id: Str) -> Deal {
  planner.send(Server.decisions.outlook(id)).deal
}

pub fn sign_deal(director: TestClient, id: Str) {
  director.send(Server.decisions.sign(Seen.of(deal_of(director, id))))
}

pub fn lose_deal(director: TestClient, id: Str) {
  director.send(Server.decisions.lose(Seen.of(deal_of(director, id))))
}

pub fn reopen_deal(director: TestClient, id: Str) {
  director.send(Server.decisions.reopen(Seen.of(deal_of(director, id))))
}

test "a director signs a deal, reopens it and records it as lost" with scenarios, test_tabs {
  play(() => {
    site = pitch(invited("ann", :lead).0, "Site")
    office = signed_in("admin").open_tab("/proposals/{site}")
    office.click("Record as signed")
    office.click("Sign")
    expect office.texts(css("#decision p")) == ["Signed Recorded by Director on Mar 1, 2027."]
    office.click("Reopen")
    expect office.has_text(css("dialog"), "It goes back to being a proposal")
    office.click("Reopen it")
    expect office.texts(css("#decision p")) == ["Open No hours are reserved for it yet."]
    office.click("Record as lost")
    office.click("It was lost")
    office.click("Proposals")
    expect office.texts(css("tbody .badge")) == ["Lost"]
  })
}

test "a deal that would overload someone can't be signed, until it just fits"
    with scenarios, test_tabs {
  play(() => {
    director = signed_in("admin")
    (site, app, mia) = (pitch(director, "Site"), pitch(director, "App"), hire(director, "Mia"))
    reserve(director, site, mia, span(0, 4), 25)
    reserve(director, app, mia, span(1, 5), 16)
    sign_deal(director, site)
    office = director.open_tab("/proposals/{app}")
    expect office.is_disabled("Record as signed")
    expect office.texts(css(".obstacles li")) == [
      "Mia would have 41 h in the week of Mar 8, 2027, with 40 h available. They'd be over in 2 other weeks too. Find cover",
    ]
    expect sign_deal(director, app) fails e
      and e.message
        == "Mia would have 41 h of signed work in the week of Mar 8, 2027, but only 40 h to do it in."
    expect deal_of(director, app).standing is :open

    revise(director, app, it => { it.hours = 15 })
    sign_deal(director, app)
  })
}

test "a proposal's own reservations add up, and signed work can't be made not to fit"
    with scenarios {
  play(() => {
    director = signed_in("admin")
    (site, mia, raj) = (pitch(director, "Site"), hire(director, "Mia"), hire(director, "Raj"))
    reserve(director, site, mia, span(1, 2), 30)
    reserve(director, site, mia, span(2, 1), 11)
    expect sign_deal(director, site) fails e and e.message.contains("41 h of signed work")
    revise(director, site, it => { it.hours = 29 })
    sign_deal(director, site)

    set_hours(director, raj, week(0), 20)
    expect set_hours(director, mia, week(2), 39) fails e and e.message.contains("only 39 h")
    expect take_off(director, mia, span(1, 1), works: 28) fails e
      and e.message.contains("only 28 h")
    expect reserve(director, site, mia, span(2, 1), 1) fails e and e.message.contains("41 h")
    expect revise(director, site, it => { it.person_id = raj }) fails e
      and e.message.contains("Raj would have 29 h")

    // Work that's finished by then doesn't keep her from going part-time, and can't be moved there.
    set_hours(director, mia, week(3), 10)
    moving = moving_alone(site, deal_of(director, site).lines, 2)
    expect director.send(moving) fails e and e.message.contains("only 10 h")
  })
}

test "a deal has to fit in all of its weeks, and its preview has them all" with scenarios {
  play(() => {
    director = signed_in("admin")
    (site, mia) = (pitch(director, "Site"), hire(director, "Mia"))
    reserve(director, site, mia, span(0, 1), 10)
    reserve(director, site, mia, span(104, 104), 30)
    take_off(director, mia, span(104, 104), works: 29)
    expect director.send(Server.impact.of(site))?.people.map(it => it.weeks.size) == [208]
    obstacles = director.send(Server.decisions.outlook(site)).obstacles
    expect obstacles.size == 104 and obstacles.last()?.week == week(207)
    expect sign_deal(director, site) fails e and e.message.contains("only 29 h")
  })
}

test "a deal isn't signed if its hours have changed since the director saw them"
    with scenarios, test_tabs {
  play(() => {
    ((ann, ann_id), director) = (invited("ann", :lead), signed_in("admin"))
    site = pitch(ann, "Site")
    reserve(ann, site, ann_id, span(1, 2), 8)
    office = director.open_tab("/proposals/{site}")
    office.click("Record as signed")
    revise(ann, site, it => { it.hours = 40 })
    wait(15s)
    office.click("Sign")
    expect office.has_text(css("body"), "changed since")
      and deal_of(director, site).standing is :open
  })
}

test "a decision that arrives late doesn't undo a newer one" with scenarios {
  play(() => {
    (director, (dee, _)) = (signed_in("admin"), invited("dee", :director))
    site = pitch(director, "Site")
    late_signature = Server.decisions.sign(Seen.of(deal_of(director, site)))
    sign_deal(dee, site)
    late_reopening = Server.decisions.reopen(Seen.of(deal_of(director, site)))
    reopen_deal(dee, site)
    expect director.send(late_signature) fails e and e.code == "changed_elsewhere"
    sign_deal(dee, site)
    expect director.send(late_reopening) fails e and e.code == "changed_elsewhere"
  })
}

test "a lead doesn't decide their own deal, or restaff it once it's decided"
    with scenarios, test_tabs {
  play(() => {
    ((ann, ann_id), director) = (invited("ann", :lead), signed_in("admin"))
    (site, app) = (pitch(ann, "Site"), pitch(ann, "App"))
    expect ann.open_tab("/proposals/{site}").count(css("#decision button")) == 0
    expect sign_deal(ann, site) fails e and e.kind is :forbidden
    expect lose_deal(ann, site) fails e and e.kind is :forbidden
    sign_deal(director, site)
    lose_deal(director, app)
    expect reopen_deal(ann, site) fails e and e.kind is :forbidden
    expect not ann.open_tab("/proposals/{site}").is_visible("Reserve hours")
    expect reserve(ann, site, ann_id, span(0, 1), 8) fails e
      and e.message == "It's been signed, so only a director can change its hours."
    expect reserve(ann, app, ann_id, span(0, 1), 8) fails e and e.message.contains("was lost")
    expect sign_deal(director, app) fails e and e.message == "It's already lost."
    expect director.send(Server.proposals.delete(Seen.of(details(director, site)))) fails e
      and e.message.contains("Reopen it first")
  })
}

test "a deal whose start has passed says so, and can still be signed" with scenarios, test_tabs {
  play(() => {
    director = signed_in("admin")
    site = pitch(director, "Site")
    reserve(director, site, hire(director, "Mia"), span(0, 2), 8)
    expect director.open_tab("/proposals/{site}").count(css(".late")) == 0
    pass_weeks(1)
    expect signed_in("admin").open_tab("/proposals/{site}").count(css(".late")) == 1
    sign_deal(signed_in("admin"), site)
  })
}

// ## Against a plain model

// The steps that change what a decision would do.
type Turn = pitch(LinkKind, Few) | relink(Few, LinkKind, Few) | sign(Few) | lose(Few) | reopen(Few)

fn Turn.as_step(self) -> Step {
  match self {
    :pitch(kind, other) => :pitch(kind, other, none)
    :relink(n, kind, other) => :relink(n, kind, other)
    :sign(n) => :sign(n)
    :lose(n) => :lose(n)
    :reopen(n) => :reopen(n)
  }
}

fn dropped_in(model: Model) -> List<Int> {
  outcomes = model.outcomes()
  model.ids().filter(it => model.deals[it].status is :open and not outcomes.any(won => won.has(it)))
}

// A decision that could be made: what the director is shown, and what the model says it would do.
// `times_decided` counts reopenings too.
data Offer { shown: Deal, status: Status, times_decided: Int, drops: List<Int> }

fn offers(twin: Twin) -> List<Offer> {
  (model, dropped) = (twin.model, dropped_in(twin.model))
  model.ids().flat_map(deal => {
    shown = deal_of(twin.client(:admin), twin.deal_ids[deal])
    Status.all.filter_map(status => {
      after = try model.after(:admin, :decide(deal, status))
      drops = dropped_in(after).filter(it => not dropped.has(it))
      Offer { shown, status, times_decided: model.deals[deal].times_decided, drops }
    })
  })
}

fn check_is_as_shown(twin: Twin, offer: Offer) {
  shown = offer.shown
  promised: List<Text> = match offer.status {
    :signed => shown.dropped_if_signed.map(it => it.id)
    :lost => shown.dropped_if_lost.map(it => it.id)
    :open => if shown.is_dropped_if_reopened { [shown.id] } else { [] }
  }

  expect promised.sorted() == offer.drops.map(deal => twin.deal_ids[deal])
}

// However late a decision arrives, it's accepted if its deal looks as it did. These deals all have
// one title and one client.
test "a deal shows what deciding it drops, and only looks the same while that is so" (
  turns: [Turn; 24],
) with scenarios {
  set_time_limit(5m)
  play(() => {
    var twin = Twin(), history = List<Offer>()
    for turn in turns {
      take_step(edit twin, :admin, turn.as_step())
      for offer in offers(twin) {
        check_is_as_shown(twin, offer)
        alike = history.first_where(it => it.shown == offer.shown and it.status == offer.status)
        if alike is some(earlier) { expect earlier == offer } else { history.push(offer) }
      }
    }
  })
}
