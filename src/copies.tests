// Where a new proposal's copy of another's hours starts. Week 0 is that of Mar 1, 2027.
import test_tabs
import server/scenarios
import ./account { signed_in }
import ./links { Link, LinkKind }
import ./main { pass_weeks, play, span }
import ./proposals { Description, NewProposal, pitch }
import ./reservations { lines, reserve, staffing }
import ./roadmap { Roadmap }
import ./twin { Twin }
import ./workload { load }

test "a later phase's copy starts after the phase that it follows, and not on top of its source"
    with scenarios, test_tabs {
  play(() => {
    roadmap = Roadmap()
    tab = roadmap.ann.open_tab("/proposals/{roadmap.study}")
    tab.click("Add a later phase")
    tab.type("Title", "Review")
    tab.type("Which one", "Acme: Rollout")
    tab.click("Create")
    expect load(roadmap.director, roadmap.mia, span(1, 2)) == "0-30 0-30"
    expect staffing(roadmap.director, tab.address().replace("/proposals/", ""))
      == ["Mia 30 h 10-11"]
  })
}

// Ann enters a proposal with a copy of the source's hours. This returns the hours that it gets.
fn copy_of(roadmap: Roadmap, source: Str, kind: LinkKind, other_id: Str) -> List<Text> {
  staffing(roadmap.director, roadmap.ann.send(Server.proposals.add(NewProposal {
    brief: Description { title: "Review", client: "Acme" },
    link: Link { kind, other_id },
    copies: source,
  })))
}

test "a copy starts after the nearest earlier phase that has hours, or else with its source"
    with scenarios {
  play(() => {
    roadmap = Roadmap()
    Roadmap { ann, study, rollout, .. } = roadmap
    expect copy_of(roadmap, study, :alternative, rollout) == ["Mia 30 h 7-8"]
    expect copy_of(roadmap, study, :later_phase, study) == ["Mia 30 h 3-4"]
    expect copy_of(roadmap, study, :alone, "") == ["Mia 30 h 1-2"]
    expect copy_of(roadmap, study, :later_phase, pitch(ann, "Logo")) == ["Mia 30 h 1-2"]
    expect copy_of(roadmap, rollout, :alternative, rollout) == ["Raj 20 h 8-9"]
    roadmap.release_all(rollout)
    expect copy_of(roadmap, study, :later_phase, rollout) == ["Mia 30 h 7-8"]
  })
}

test "a copy never starts before this week" with scenarios {
  play(() => {
    var roadmap = Roadmap()
    pass_weeks(12)
    (roadmap.ann, roadmap.director) = (signed_in("Ann"), signed_in("admin"))
    expect copy_of(roadmap, roadmap.study, :later_phase, roadmap.rollout) == ["Mia 30 h 12-13"]
  })
}

test "a copy is refused if any of it would start too far ahead" with scenarios {
  play(() => {
    roadmap = Roadmap()
    reserve(roadmap.ann, roadmap.rollout, roadmap.raj, span(102, 1), 5)
    expect copy_of(roadmap, roadmap.study, :later_phase, roadmap.rollout) == ["Mia 30 h 103-104"]
    before = roadmap.starts()
    expect copy_of(roadmap, roadmap.big, :later_phase, roadmap.rollout) fails e
      and e.message == "Everything has to start in the next two years."
    expect roadmap.starts() == before
  })
}

// The three phases are in weeks 1-2, 4-5 and 7-8, and any of them may have lost its hours.
test "a copy of any proposal, linked to any other, starts where the model's does" with scenarios {
  set_time_limit(5m)
  play(() => {
    var twin = Twin.with_third_phases()
    expect twin.attempt(:bo, :move(3, start: 4, moves_past: false))
      and twin.attempt(:bo, :move(4, start: 7, moves_past: false))
    unstaffed: List<Int> = each([], [4], [3, 4], [2, 3])
    for deal in unstaffed {
      for was in copy twin.model.deals[deal].blocks {
        expect twin.attempt(:bo, :release(deal, was))
      }
    }

    for _ in 0..each(0, 3) { twin.pass_a_week() }
    kind = each(LinkKind.all)
    for other in 1..=4 {
      for source in 1..=5 {
        expect twin.attempt(:ann, :pitch(kind, other, source))
        new = twin.deal_ids.size - 1
        copied = lines(twin.client(:ann), twin.deal_ids[new]).map(it => it.reservation)
        expect copied == twin.model.deals[new].blocks.map(it => twin.reservation(it))
        expect twin.attempt(:ann, :delete(new))
      }
    }
  })
}
