// Reserving the hours of someone whose account is disabled. Week 0 is that of Mar 1, 2027.
import test_tabs { BrowserTab, css }
import server/scenarios
import ./later_phases { Program }
import ./main { play, span }
import ./people { invited }
import ./reservations { reserve }

fn set_disabled(program: Program, id: Str, is_disabled: Bool) {
  program.director.send(Server.people.set_disabled(id, is_disabled))
}

// Bo has 10 h of Study in weeks 1-2, and is then disabled. This also returns his id.
fn after_bo_has_left() -> (Program, Text) {
  (program, (_, bo)) = (Program(), invited("Bo"))
  reserve(program.ann, program.study, bo, span(1, 2), 10)
  set_disabled(program, bo, true)
  (program, bo)
}

fn is_bo_offered(tab: BrowserTab) -> Bool {
  expect tab.texts(css("dialog option")).has("Raj, Designer")
  tab.texts(css("dialog option")).has("Bo, Designer")
}

test "someone who is disabled isn't offered, and can't be reserved" with scenarios, test_tabs {
  play(() => {
    (program, bo) = after_bo_has_left()
    tab = program.ann.open_tab("/proposals/{program.study}")
    tab.click(each("Reserve hours", "Change Mia's hours, Mar 8 – Mar 19, 2027"))
    expect not is_bo_offered(tab)
    expect reserve(program.ann, program.study, bo, span(5, 1), 10) fails e
      and e.message == "Bo has been disabled. Choose someone else."
  })
}
