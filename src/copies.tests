// Where a new proposal's copy of another's hours starts. Week 0 is that of Mar 1, 2027.
import test_tabs
import server/scenarios
import ./later_phases { Program }
import ./main { play }

test "a later phase's copy starts after the phase that it follows, and not on top of its source"
    with scenarios, test_tabs {
  play(() => {
    program = Program()
    tab = program.ann.open_tab("/proposals/{program.study}")
    tab.click("Add a later phase")
    tab.type("Title", "Review")
    tab.type("Which one", "Acme: Rollout")
    tab.click("Create")
    expect program.load().1[1..3] == [30, 30]
    expect program.staffing(tab.address().replace("/proposals/", "")) == ["Mia 30 h 10-11"]
  })
}
