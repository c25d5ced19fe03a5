// Where a new proposal's copy of another's hours starts. Week 0 is that of Mar 1, 2027.
import test_tabs
import server/scenarios { day, move_clock }
import ./account { signed_in }
import ./later_phases { Program }
import ./links { Link, LinkKind }
import ./main { play, span }
import ./proposals { Description, NewProposal, pitch }
import ./reservations { lines, reserve, staffing }
import ./twin { Twin }
import ./workload { load }

test "a later phase's copy starts after the phase that it follows, and not on top of its source"
    with scenarios, test_tabs {
  play(() => {
    program = Program()
    tab = program.ann.open_tab("/proposals/{program.study}")
    tab.click("Add a later phase")
    tab.type("Title", "Review")
    tab.type("Which one", "Acme: Rollout")
    tab.click("Create")
    expect load(program.director, program.mia, span(1, 2)) == "0-30 0-30"
    expect staffing(program.director, tab.address().replace("/proposals/", ""))
      == ["Mia 30 h 10-11"]
  })
}

// Ann enters a proposal with a copy of the source's hours. This returns the hours that it gets.
fn copy_of(program: Program, source: Str, kind: LinkKind, other_id: Str) -> List<Text> {
  staffing(program.director, program.ann.send(Server.proposals.add(NewProposal {
    brief: Description { title: "Review", client: "Acme" },
    link: Link { kind, other_id },
    copies: source,
  })))
}

test "a copy starts after the nearest earlier phase that has hours, or else with its source"
    with scenarios {
  play(() => {
    program = Program()
    Program { ann, study, rollout, .. } = program
    expect copy_of(program, study, :alternative, rollout) == ["Mia 30 h 7-8"]
    expect copy_of(program, study, :later_phase, study) == ["Mia 30 h 3-4"]
    expect copy_of(program, study, :alone, "") == ["Mia 30 h 1-2"]
    expect copy_of(program, study, :later_phase, pitch(ann, "Logo")) == ["Mia 30 h 1-2"]
    expect copy_of(program, rollout, :alternative, rollout) == ["Raj 20 h 8-9"]
    program.release_all(rollout)
    expect copy_of(program, study, :later_phase, rollout) == ["Mia 30 h 7-8"]
  })
}

test "a copy never starts before this week" with scenarios {
  play(() => {
    var program = Program()
    move_clock(day * 7 * 12)
    (program.ann, program.director) = (signed_in("Ann"), signed_in("admin"))
    expect copy_of(program, program.study, :later_phase, program.rollout) == ["Mia 30 h 12-13"]
  })
}

test "a copy is refused if any of it would start too far ahead" with scenarios {
  play(() => {
    program = Program()
    reserve(program.ann, program.rollout, program.raj, span(102, 1), 5)
    expect copy_of(program, program.study, :later_phase, program.rollout) == ["Mia 30 h 103-104"]
    before = program.starts()
    expect copy_of(program, program.big, :later_phase, program.rollout) fails e
      and e.message == "Everything has to start in the next two years."
    expect program.starts() == before
  })
}

// The three phases are in weeks 1-2, 4-5 and 7-8, and any of them may have lost its hours.
test "a copy of any proposal, linked to any other, starts where the model's does" with scenarios {
  set_time_limit(5m)
  play(() => {
    var twin = Twin.with_third_phases()
    expect twin.attempt(:bo, :move(3, 4, false)) and twin.attempt(:bo, :move(4, 7, false))
    unstaffed: List<Int> = each([], [4], [3, 4], [2, 3])
    for deal in unstaffed {
      for was in copy twin.model.deals[deal].blocks {
        expect twin.attempt(:bo, :release(deal, was))
      }
    }

    for _ in 0..each(0, 3) { twin.pass_a_week() }
    kind = each(LinkKind.all)
    for other in 1..=4 {
      for source in 1..=5 {
        expect twin.attempt(:ann, :pitch(kind, other, source))
        new = twin.deal_ids.size - 1
        copied = lines(twin.client(:ann), twin.deal_ids[new]).map(it => it.reservation)
        expect copied == twin.model.deals[new].blocks.map(it => twin.reservation(it))
        expect twin.attempt(:ann, :delete(new))
      }
    }
  })
}
