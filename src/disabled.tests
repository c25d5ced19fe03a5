// Reserving the hours of someone whose account is disabled. Week 0 is that of Mar 1, 2027.
import test_tabs { BrowserTab, css }
import server/scenarios
import ./later_phases { Program }
import ./main { play, span }
import ./model { Block, Change }
import ./people { invited }
import ./reservations { reserve }
import ./twin { Twin, picture_of }

fn set_disabled(program: Program, id: Str, is_disabled: Bool) {
  program.director.send(Server.people.set_disabled(id, is_disabled))
}

// Bo has 10 h of Study in weeks 1-2, and is then disabled. This also returns his id.
fn after_bo_has_left() -> (Program, Text) {
  (program, (_, bo)) = (Program(), invited("Bo"))
  reserve(program.ann, program.study, bo, span(1, 2), 10)
  set_disabled(program, bo, true)
  (program, bo)
}

fn is_bo_offered(tab: BrowserTab) -> Bool {
  expect tab.texts(css("dialog option")).has("Raj, Designer")
  tab.texts(css("dialog option")).has("Bo, Designer")
}

test "someone who is disabled isn't offered, and can't be reserved" with scenarios, test_tabs {
  play(() => {
    (program, bo) = after_bo_has_left()
    tab = program.ann.open_tab("/proposals/{program.study}")
    tab.click(each("Reserve hours", "Change Mia's hours, Mar 8 – Mar 19, 2027"))
    expect not is_bo_offered(tab)
    expect reserve(program.ann, program.study, bo, span(5, 1), 10) fails e
      and e.message == "Bo has been disabled. Choose someone else."
  })
}

test "each way of staffing treats someone who is disabled as the model does" with scenarios {
  play(() => {
    var twin = Twin()
    if each(true, false) { expect twin.attempt(:admin, :decide(1, :signed)) }
    expect twin.attempt(:admin, :set_raj_disabled(true))
    (mias, rajs) = (
      Block { who: :mia, first: 1, weeks: 2, hours: 20 },
      Block { who: :raj, first: 1, weeks: 2, hours: 10 },
    )
    (change, is_fair): (Change, Bool) = each(
      (Change.reserve(1, rajs), false),
      (Change.revise(1, mias, rajs), false),
      (Change.pass(1, mias, rajs), false),
      (Change.revise(1, rajs, Block { ..rajs, weeks: 3, hours: 15 }), true),
      (Change.move(1, 3, false), true),
      (Change.pitch(:alone, 1, true), true),
      (Change.release(1, rajs), true),
    )
    expect twin.attempt(:admin, change) == is_fair
    expect twin.picture() == picture_of(twin.model)
  })
}
