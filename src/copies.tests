// Where a new proposal's copy of another's hours starts. Week 0 is that of Mar 1, 2027.
import test_tabs
import server/scenarios
import ./later_phases { Program }
import ./links { LinkKind }
import ./main { play }
import ./reservations { lines }
import ./twin { Twin }

test "a later phase's copy starts after the phase that it follows, and not on top of its source"
    with scenarios, test_tabs {
  play(() => {
    program = Program()
    tab = program.ann.open_tab("/proposals/{program.study}")
    tab.click("Add a later phase")
    tab.type("Title", "Review")
    tab.type("Which one", "Acme: Rollout")
    tab.click("Create")
    expect program.load().1[1..3] == [30, 30]
    expect program.staffing(tab.address().replace("/proposals/", "")) == ["Mia 30 h 10-11"]
  })
}

// The three phases are in weeks 1-2, 4-5 and 7-8, and any of them may have lost its hours.
test "a copy of any proposal, linked to any other, starts where the model's does" with scenarios {
  set_time_limit(5m)
  play(() => {
    var twin = Twin.with_third_phases()
    expect twin.attempt(:bo, :move(3, 4, false)) and twin.attempt(:bo, :move(4, 7, false))
    unstaffed: List<Int> = each([], [4], [3, 4], [2, 3])
    for deal in unstaffed {
      for was in copy twin.model.deals[deal].blocks {
        expect twin.attempt(:bo, :release(deal, was))
      }
    }

    for _ in 0..each(0, 3) { twin.pass_a_week() }
    kind = each(LinkKind.all)
    for other in 1..=4 {
      for source in 1..=5 {
        expect twin.attempt(:ann, :pitch(kind, other, source))
        new = twin.deal_ids.size - 1
        copied = lines(twin.client(:ann), twin.deal_ids[new]).map(it => it.reservation)
        expect copied == twin.model.deals[new].blocks.map(it => twin.reservation(it))
        expect twin.attempt(:ann, :delete(new))
      }
    }
  })
}
