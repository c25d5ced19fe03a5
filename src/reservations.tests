import test_tabs { css }
import server/scenarios { TestClient, wait }
import ../share/weeks { Span }
import ./account { signed_in }
import ./decisions { sign_deal }
import ./main { pass_weeks, play, press_just_before, span, week }
import ./moves { moving_alone }
import ./people { disable, hire, invited }
import ./proposal { Hours }
import ./proposals { details, pitch }
import ./roadmap { Roadmap }
import ./workload { load }

pub fn reserve(planner: TestClient, proposal_id: Str, person_id: Str, weeks: Span, hours: Hours) {
  planner.send(Server.reservations.add(proposal_id, Reservation { person_id, span: weeks, hours }))
}

pub fn lines(planner: TestClient, proposal_id: Str) -> List<Line> {
  planner.send(Server.reservations.of(proposal_id)).lines
}

// The proposal's reservations, such as "Mia 24 h 1-6".
pub fn staffing(planner: TestClient, proposal_id: Str) -> List<Text> {
  shown = planner.send(Server.reservations.of(proposal_id))
  shown.lines.map(line => {
    Reservation { person_id, span: weeks, hours } = line.reservation
    name = shown.team.first_where(it => it.id == person_id)?.profile.name else never
    "{name} {hours} h {weeks.first - week(0)}-{weeks.last() - week(0)}"
  })
}

// Edits the proposal's earliest reservation.
pub fn revise(planner: TestClient, proposal_id: Str, change: fn(edit Reservation)) {
  line = copy lines(planner, proposal_id)[0]
  var wanted = copy line.reservation
  change(edit wanted)
  _ = planner.send(
    Server.reservations.change(proposal_id, line.id, Edit.of(line.reservation, wanted))
  )
}

test "a lead reserves hours, changes them, moves them and releases them" with scenarios, test_tabs {
  play(() => {
    ((ann, _), director) = (invited("ann", :lead), signed_in("admin"))
    (site, _, raj) = (pitch(ann, "Site"), hire(director, "Mia"), hire(director, "Raj"))
    reserve(ann, site, raj, span(3, 2), 10)
    tab = ann.open_tab("/proposals/{site}")
    tab.click("Reserve hours")
    tab.type("Who", "Mia, Designer")
    tab.type("Hours each week", "0")
    tab.type("From the week of", "Mar 8, 2027")
    tab.type("Number of weeks", "3")
    tab.click("Reserve")
    expect tab.is_visible("Enter a whole number of hours, from 1 to 168.")
    tab.type("Hours each week", "20")
    tab.click("Reserve")
    expect tab.texts(css(".timeline")) == ["Mar 8 – Mar 26, 2027", "Mar 22 – Apr 2, 2027"]
    expect tab.texts(css("#staffing td:nth-child(4)")) == ["60", "20"]
      and tab.is_visible("80 h in all")

    tab.click("Change Mia's hours, Mar 8 – Mar 26, 2027")
    tab.type("Hours each week", "30")
    tab.click("Save")
    tab.click("Move dates")
    tab.type("Start in the week of", "Mar 22, 2027")
    tab.click("Move")
    expect tab.texts(css(".timeline")) == ["Mar 22 – Apr 9, 2027", "Apr 5 – Apr 16, 2027"]

    tab.click("Release Raj's hours, Apr 5 – Apr 16, 2027")
    tab.click("Release")
    expect tab.is_visible("90 h in all")
  })
}

test "a new reservation keeps its weeks when someone else reserves hours meanwhile"
    with scenarios, test_tabs {
  play(() => {
    ((ann, ann_id), director) = (invited("ann", :lead), signed_in("admin"))
    (site, _) = (pitch(ann, "Site"), hire(director, "Mia"))
    tab = ann.open_tab("/proposals/{site}")
    tab.click("Reserve hours")
    tab.type("Who", "Mia, Designer")
    reserve(director, site, ann_id, span(20, 9), 5)
    wait(15s)
    tab.click("Reserve")
    expect tab.texts(css(".timeline")) == ["Mar 8 – Apr 2, 2027", "Jul 19 – Sep 17, 2027"]
  })
}

type Meanwhile = reserve | extend | release | move

test "an open form adds what it showed, whatever happens to the proposal's other hours"
    with scenarios, test_tabs {
  play(() => {
    ((ann, _), director) = (invited("ann", :lead), signed_in("admin"))
    (site, mia, raj) = (pitch(ann, "Site"), hire(director, "Mia"), hire(director, "Raj"))
    reserve(ann, site, raj, span(3, 2), 10)
    tab = ann.open_tab("/proposals/{site}")
    tab.click("Reserve hours")
    tab.type("Who", "Mia, Designer")
    is_typed = each(false, true)
    if is_typed { tab.type("Number of weeks", "6") }

    seen = lines(director, site)
    match each(Meanwhile.all) {
      :reserve => reserve(director, site, raj, span(20, 9), 5)
      :extend => revise(director, site, it => { it.span.weeks = 9 })
      :release => director.send(Server.reservations.release(site, Seen.of(seen[0])))
      :move => director.send(moving_alone(site, seen, 20))
    }

    wait(15s)
    tab.click("Reserve")
    saved = lines(director, site).map(it => it.reservation).filter(it => it.person_id == mia)
    expect saved
      == [Reservation { person_id: mia, span: span(3, if is_typed { 6 } else { 2 }), hours: 16 }]
  })
}

test "a proposal that starts as late as it may is offered a week to move to"
    with scenarios, test_tabs {
  play(() => {
    director = signed_in("admin")
    site = pitch(director, "Site")
    reserve(director, site, hire(director, "Mia"), span(104, 2), 5)
    tab = director.open_tab("/proposals/{site}")
    tab.click("Move dates")
    expect tab.value("Start in the week of") == "{week(104)}"
  })
}

type Ahead = Int where 0 <= it <= 104

test "any proposal can be moved to the week that's suggested" (ahead: Ahead, has_waited: Bool)
    with scenarios, test_tabs {
  set_time_limit(2m)
  play(() => {
    director = signed_in("admin")
    site = pitch(director, "Site")
    reserve(director, site, hire(director, "Mia"), span(ahead, 2), 5)
    this_week = if has_waited { 2 } else { 0 }
    pass_weeks(this_week)
    tab = director.open_tab("/proposals/{site}")
    tab.click("Move dates")
    tab.click("Move")
    expect tab.count(css("dialog")) == 0
    expect lines(director, site)[0].reservation.span
      == span((ahead + 1).clamp(this_week, this_week + 104), 2)
  })
}

test "each reservation's bar is placed among the proposal's weeks" with scenarios, test_tabs {
  play(() => {
    director = signed_in("admin")
    (site, mia) = (pitch(director, "Site"), hire(director, "Mia"))
    reserve(director, site, mia, span(3, 2), 10)
    reserve(director, site, mia, span(1, 3), 10)
    tab = director.open_tab("/proposals/{site}")
    bars = [1, 2].map(row => css("#staffing tr:nth-child({row}) .track > span"))
    expect tab.attribute(bars[0], "style") == "margin-inline: 0% 25%;"
    expect tab.attribute(bars[1], "style") == "margin-inline: 50% 0%;"
  })
}

test "a lead can't touch the hours of another's proposal" with scenarios, test_tabs {
  play(() => {
    ((ann, ann_id), (bo, _)) = (invited("ann", :lead), invited("bo", :lead))
    site = pitch(ann, "Site")
    reserve(ann, site, ann_id, span(0, 1), 8)
    expect bo.open_tab("/proposals/{site}")
        .count(css("#staffing header button, #staffing td button"))
      == 0
    seen = lines(bo, site)
    expect reserve(bo, site, ann_id, span(0, 1), 8) fails e and e.kind is :forbidden
    expect revise(bo, site, it => { it.hours = 1 }) fails e and e.kind is :forbidden
    expect bo.send(Server.reservations.release(site, Seen.of(seen[0]))) fails e
      and e.kind is :forbidden
    expect bo.send(moving_alone(site, seen, 2)) fails e and e.kind is :forbidden
  })
}

test "nothing is put in a week that has passed, but what has begun can be extended" with scenarios {
  play(() => {
    director = signed_in("admin")
    (site, mia) = (pitch(director, "Site"), hire(director, "Mia"))
    reserve(director, site, mia, span(0, 2), 8)
    pass_weeks(1)
    later = signed_in("admin")
    expect reserve(later, site, mia, span(0, 2), 8) fails e and e.message.contains("has passed")
    expect revise(later, site, it => { it.span.first = week(-1) }) fails e
      and e.message.contains("has passed")
    moving = moving_alone(site, lines(later, site), 0)
    expect later.send(moving) fails e and e.message.contains("has passed")
    revise(later, site, it => { it.span.weeks = 5 })
  })
}

test "a screen that's behind can't undo a change to the hours" with scenarios {
  play(() => {
    director = signed_in("admin")
    (site, mia) = (pitch(director, "Site"), hire(director, "Mia"))
    reserve(director, site, mia, span(0, 2), 8)
    (stale, whole) = (lines(director, site), Seen.of(details(director, site)))
    revise(director, site, it => { it.hours = 12 })
    (id, was) = (stale[0].id, stale[0].reservation)
    expect director.send(Server.reservations.change(site, id, Edit.of(was, Reservation {
      ..was,
      hours: 4,
    }))) fails e and e.code == "changed_elsewhere"

    expect director.send(Server.reservations.release(site, Seen.of(stale[0]))) fails e
      and e.code == "changed_elsewhere"
    expect director.send(moving_alone(site, stale, 1)) fails e and e.code == "changed_elsewhere"
    expect director.send(Server.proposals.delete(whole)) fails e and e.code == "changed_elsewhere"
  })
}

test "hours are only reserved for someone on the team, who then stays on it" with scenarios {
  play(() => {
    director = signed_in("admin")
    (site, mia) = (pitch(director, "Site"), hire(director, "Mia"))
    expect reserve(director, site, "nobody", span(0, 1), 8) fails e
      and e.message == "That person is no longer on the team."
    reserve(director, site, mia, span(0, 1), 8)
    expect director.send(Server.people.remove(mia)) fails e
      and e.message.contains("Set their hours to 0")
  })
}

test "one signed reservation leaves past weeks with no tick" with scenarios, test_tabs {
  play(() => {
    Roadmap { director, mia, study, .. } = Roadmap()
    sign_deal(director, study)
    pass_weeks(2)
    tab = director.open_tab("/proposals/{study}")
    tab.click("Change Mia's hours, Mar 8 – Mar 19, 2027")
    tab.type("From the week of", "Mar 22, 2027")
    expect tab.count(css("dialog [type=checkbox]")) == 0
    tab.click("Save")
    expect load(director, mia, span(1, 4)) == "0 0 30-60 30-60"
  })
}

test "a proposal with 200 reservations takes no more for anyone, but they can be changed"
    with scenarios {
  set_time_limit(2m)
  play(() => {
    (Roadmap { director, ann, mia, raj, audit, .. }, (_, bo)) = (Roadmap(), invited("Bo"))
    for _ in 1..200 { reserve(ann, audit, raj, span(2, 1), 1) }
    disable(director, bo)
    for person_id in [mia, bo] {
      expect reserve(ann, audit, person_id, span(1, 1), 5) fails e
        and e.message == "A proposal can have up to 200 reservations. Split it into phases."
    }

    revise(ann, audit, it => { it.hours = 9 })
    expect staffing(ann, audit).size == 200 and staffing(ann, audit)[0] == "Raj 9 h 1-1"
  })
}

test "hours that have just been released can't be changed, or released again"
    with scenarios, test_tabs {
  play(() => {
    Roadmap { director, ann, study, .. } = Roadmap()
    releasing = Server.reservations.release(study, Seen.of(lines(ann, study)[0]))
    refusal = "Those hours have already been released."
    tab = ann.open_tab("/proposals/{study}")
    tab.click("Change Mia's hours, Mar 8 – Mar 19, 2027")
    tab.type("Hours each week", "20")
    press_just_before(tab, "Save", () => director.send(releasing))
    expect tab.is_visible(refusal) and staffing(ann, study) == []
    expect ann.send(releasing) fails e and e.kind is :not_found and e.message == refusal
  })
}
