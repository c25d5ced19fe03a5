import calls { Seen }
import test_tabs { css }
import server/scenarios { TestClient }
import ./account { signed_in }
import ./decisions { deal_of, lose_deal, reopen_deal, sign_deal }
import ./main { pass_weeks, play, span }
import ./people { hire, invited }
import ./proposal { Title }
import ./proposals { Description, NewProposal, details, pitch }
import ./reservations { reserve }

pub fn pitch_linked(lead: TestClient, title: Title, kind: LinkKind, other_id: Str) -> Text {
  lead.send(Server.proposals.add(NewProposal {
    brief: Description { title, client: "Acme" },
    link: Link { kind, other_id },
  }))
}

// The call that gives a proposal this link, from what's shown to this planner now.
pub fn relinking(planner: TestClient, id: Str, link: Link) -> calls.ExportCall<Link> {
  shown = planner.send(Server.links.of(id))
  known = shown.family + planner.send(Server.links.linkable())
  after: Text? = match link.kind {
    :alone => none
    :alternative => known.first_where(it => it.id == link.other_id)?.follows
    :later_phase => link.other_id
  }

  seen = Seen.of(Following { before: known.first_where(it => it.id == id)?.follows, after })
  Server.links.change(id, seen, Edit.of(shown.link, link))
}

pub fn relink(planner: TestClient, id: Str, kind: LinkKind, other_id: Str) {
  _ = planner.send(relinking(planner, id, Link { kind, other_id }))
}

// Each proposal's title and standing, oldest first.
pub fn standings(planner: TestClient) -> List<Text> {
  all = planner.send(Server.proposals.list()).sorted_by(it => it.id)
  all.map(it => "{it.title} {it.standing.name}")
}

test "signing drops alternatives and their phases, and reopening brings them back" with scenarios {
  play(() => {
    ((ann, ann_id), (bo, _), director) =
      (invited("ann", :lead), invited("bo", :lead), signed_in("admin"))
    big = pitch(ann, "Big")
    (small, build) =
      (pitch_linked(bo, "Small", :alternative, big), pitch_linked(ann, "Build", :later_phase, big))
    _ = pitch_linked(ann, "Tiny", :alternative, small)
    expect deal_of(director, small).dropped_if_signed.map(it => it.title)
      == ["Big", "Tiny", "Build"]
    sign_deal(director, small)
    expect standings(ann) == ["Big dropped", "Small signed", "Build dropped", "Tiny dropped"]
    expect sign_deal(director, big) fails e
      and e.message == "One of its alternatives has been signed."
    expect reserve(ann, build, ann_id, span(0, 1), 8) fails e and e.message.contains("was dropped")
    expect relink(ann, big, :alone, "") fails e and e.message.contains("no longer open")
    expect pitch_linked(ann, "Late", :alternative, small) fails e
      and e.message.contains("has been signed")
    expect pitch_linked(ann, "Late", :later_phase, big) fails e
      and e.message.contains("has been dropped")

    reopen_deal(director, small)
    lose_deal(director, big)
    expect standings(ann) == ["Big lost", "Small open", "Build dropped", "Tiny open"]
  })
}

test "phases are signed in order, and reopened in reverse" with scenarios {
  play(() => {
    director = signed_in("admin")
    first = pitch(director, "First")
    second = pitch_linked(director, "Second", :later_phase, first)
    instead = pitch_linked(director, "Instead", :alternative, second)
    for later in [copy second, copy instead] {
      expect sign_deal(director, later) fails e
        and e.message == "It can't be signed before First, which it follows."
    }

    sign_deal(director, first)
    sign_deal(director, second)
    expect reopen_deal(director, first) fails e and e.message.contains("Reopen that first")
    expect relink(director, second, :alone, "") fails e and e.message.contains("no longer open")
    reopen_deal(director, second)
    reopen_deal(director, first)
  })
}

test "a proposal never comes to follow itself, or one that's gone" with scenarios {
  play(() => {
    ((ann, _), (bo, _)) = (invited("ann", :lead), invited("bo", :lead))
    first = pitch(ann, "First")
    second = pitch_linked(bo, "Second", :later_phase, first)
    third = pitch_linked(bo, "Third", :later_phase, second)
    for (kind, other) in [
      (LinkKind.later_phase, copy first),
      (LinkKind.later_phase, copy third),
      (LinkKind.alternative, copy second),
    ] {
      expect relink(ann, first, kind, other) fails e and e.message.contains("later phase of itself")
    }

    expect relink(ann, first, :alternative, "gone") fails e
      and e.message.contains("has been deleted")
    expect relink(ann, second, :alone, "") fails e and e.kind is :forbidden
    expect ann.send(Server.proposals.delete(Seen.of(details(ann, first)))) fails e
      and e.message.contains("A later phase follows it")
  })
}

test "a proposal that leaves its alternatives leaves them as alternatives" with scenarios {
  play(() => {
    director = signed_in("admin")
    a = pitch(director, "A")
    (b, _) =
      (pitch_linked(director, "B", :alternative, a), pitch_linked(director, "C", :alternative, a))
    relink(director, a, :alone, "")
    sign_deal(director, b)
    expect standings(director) == ["A open", "B signed", "C dropped"]
  })
}

test "a signature doesn't drop an alternative that the director hasn't seen" with scenarios {
  play(() => {
    director = signed_in("admin")
    site = pitch(director, "Site")
    stale = Seen.of(deal_of(director, site))
    _ = pitch_linked(director, "Rival", :alternative, site)
    expect director.send(Server.decisions.sign(stale)) fails e and e.code == "changed_elsewhere"
  })
}

test "nor one that has taken the place of another with the same title" with scenarios {
  play(() => {
    ((ann, _), (bo, _), director) =
      (invited("ann", :lead), invited("bo", :lead), signed_in("admin"))
    site = pitch(director, "Site")
    (anns, bos) = (pitch_linked(ann, "Rebrand", :alternative, site), pitch(bo, "Rebrand"))
    stale = Seen.of(deal_of(director, site))
    relink(ann, anns, :alone, "")
    relink(bo, bos, :alternative, site)
    expect director.send(Server.decisions.sign(stale)) fails e and e.code == "changed_elsewhere"
  })
}

// ## Through the page

test "a lead adds an alternative and a phase, each with a copy of the hours"
    with scenarios, test_tabs {
  play(() => {
    ((ann, _), director) = (invited("ann", :lead), signed_in("admin"))
    big = pitch(ann, "Big")
    reserve(ann, big, hire(director, "Mia"), span(1, 2), 10)
    tab = ann.open_tab("/proposals/{big}")
    tab.click("Add an alternative")
    tab.type("Title", "Small")
    tab.click("Create")
    expect tab.texts(css(".timeline")) == ["Mar 8 – Mar 19, 2027"]
    tab.click("Add a later phase")
    tab.type("Title", "Build")
    tab.click("Create")
    expect tab.texts(css(".timeline")) == ["Mar 22 – Apr 2, 2027"]
    expect tab.texts(css(".several > .branch > .relative b")) == ["Big", "Small"]
    expect tab.texts(css(".branch:last-child .phases .relative b")) == ["Build"]
    expect tab.texts(css("#decision p"))
      == ["Open It can't be signed before Small, which it follows."]
    expect director.open_tab(tab.address()).is_disabled("Record as signed")

    office = director.open_tab("/proposals/{big}")
    office.click("Record as signed")
    expect office.is_visible("Its hours become certain. This drops Small and Build.")
    office.click("Sign")
    expect office.texts(css(".relative .badge")) == ["Signed", "Dropped", "Dropped"]
  })
}

test "a signature names the client of a rival pitch that it drops" with scenarios, test_tabs {
  play(() => {
    director = signed_in("admin")
    site = pitch(director, "Site")
    _ = director.send(Server.proposals.add(NewProposal {
      brief: Description { title: "Site", client: "Globex" },
      link: Link { kind: :alternative, other_id: site },
    }))

    office = director.open_tab("/proposals/{site}")
    office.click("Record as signed")
    expect office.is_visible("Its hours become certain. This drops Site for Globex.")
  })
}

test "a director is told that a lost deal would only be dropped if it were reopened"
    with scenarios, test_tabs {
  play(() => {
    director = signed_in("admin")
    big = pitch(director, "Big")
    small = pitch_linked(director, "Small", :alternative, big)
    lose_deal(director, big)
    sign_deal(director, small)
    office = director.open_tab("/proposals/{big}")
    office.click("Reopen")
    expect office.is_visible("It can no longer be signed, so it will be dropped instead of lost.")
    office.click("Reopen it")
    expect standings(director) == ["Big dropped", "Small signed"]
  })
}

// Returns the ids of so many phases, each following the one before.
fn line_of_phases(lead: TestClient, first_id: Str, count: Int) -> List<Text> {
  var ids = List<Text>()
  for n in 1..=count {
    ids.push(pitch_linked(lead, "Phase {n}", :later_phase, ids.last() else first_id))
  }

  ids
}

test "a deal can be signed, however many phases another lead has put after it"
    with scenarios, test_tabs {
  play(() => {
    site = pitch(invited("ann", :lead).0, "Site")
    _ = line_of_phases(invited("bo", :lead).0, site, 200)
    office = signed_in("admin").open_tab("/proposals/{site}")
    office.click("Record as signed")
    office.click("Sign")
    expect office.texts(css("#decision .badge")) == ["Signed"]
  })
}

type Phases = Int where 0 <= it <= 24

// Chromium can draw 30 levels, but not 60.
test "a phase is drawn among its neighbors, at a depth that a browser can draw" (
  before: Phases,
  after: Phases,
) with scenarios, test_tabs {
  set_time_limit(2m)
  play(() => {
    director = signed_in("admin")
    first = pitch(director, "Phase 0")
    ids = [copy first] + line_of_phases(director, first, before + after + 1)
    tab = director.open_tab("/proposals/{ids[before]}")
    (drawn, all) = (tab.texts(css(".relative b")), List.filled_by(ids.size, n => Text("Phase {n}")))
    start = all.find(drawn[0]) else never
    expect drawn == all[start..start + drawn.size]
    expect start <= max(before - 3, 0) and min(before + 4, all.size) <= start + drawn.size
    expect tab.count(css(".phases")) <= 20
    expect tab.has_text(css("#links"), "Only the nearest phases are drawn") == (drawn != all)
  })
}

test "a lead links one proposal to another, and the list says so" with scenarios, test_tabs {
  play(() => {
    (ann, _) = invited("ann", :lead)
    (_, app) = (pitch(ann, "Site"), pitch(ann, "App"))
    tab = ann.open_tab("/proposals/{app}")
    tab.click("Change link")
    tab.type("This proposal", "Is a later phase of")
    tab.type("Which one", "Acme: Site")
    tab.click("Save")
    tab.click("Proposals")
    expect tab.texts(css("tbody small")) == ["Follows Site"]
  })
}

test "a lost proposal is pitched again, with its hours moved out of the past"
    with scenarios, test_tabs {
  play(() => {
    director = signed_in("admin")
    site = pitch(director, "Site")
    reserve(director, site, hire(director, "Mia"), span(0, 2), 10)
    lose_deal(director, site)
    pass_weeks(1)
    tab = signed_in("admin").open_tab("/proposals/{site}")
    tab.click("Pitch it again")
    tab.click("Create")
    expect tab.texts(css(".timeline")) == ["Mar 8 – Mar 19, 2027"]
    expect standings(signed_in("admin")) == ["Site lost", "Site open"]
  })
}

test "the list has open proposals first, with their links, dates and hours"
    with scenarios, test_tabs {
  play(() => {
    director = signed_in("admin")
    (site, mia) = (pitch(director, "Site"), hire(director, "Mia"))
    reserve(director, site, mia, span(3, 1), 5)
    reserve(director, site, mia, span(1, 2), 10)
    _ = pitch_linked(
      director,
      "Lite",
      :alternative,
      pitch_linked(director, "Care", :later_phase, site),
    )
    sign_deal(director, pitch(director, "Logo"))
    tab = director.open_tab("/proposals")
    expect tab.texts(css(".row-link")) == ["Lite", "Care", "Site", "Logo"]
    expect tab.texts(css("tbody small"))
      == ["Follows Site · Alternative to Care", "Follows Site · Alternative to Lite"]
    expect tab.texts(css("tbody tr:nth-child(3) td"))
      == ["Site", "Acme", "Open", "Director", "Mar 8 – Mar 26, 2027", "25"]
  })
}
