// Reserving the hours of someone whose account is disabled. Week 0 is that of Mar 1, 2027.
import test_tabs { BrowserTab, css }
import server/scenarios { becomes_true, wait }
import ./decisions { lose_deal, sign_deal }
import ./main { pass_weeks, play, press_just_before, span }
import ./model { Block, Change }
import ./people { disable, enable, invited }
import ./reservations { reserve, staffing }
import ./roadmap { Roadmap }
import ./twin { Twin, picture_of }

// Bo has 10 h of Study in weeks 1-2, and is then disabled. This also returns his id.
fn after_bo_has_left() -> (Roadmap, Text) {
  (roadmap, (_, bo)) = (Roadmap(), invited("Bo"))
  reserve(roadmap.ann, roadmap.study, bo, span(1, 2), 10)
  disable(roadmap.director, bo)
  (roadmap, bo)
}

fn is_bo_offered(tab: BrowserTab) -> Bool {
  expect tab.texts(css("dialog option")).has("Raj, Designer")
  tab.texts(css("dialog option")).has("Bo, Designer")
}

fn warnings(tab: BrowserTab) -> List<Text> { tab.texts(css("#decision .alert")) }

const bo_is_disabled = "Bo is disabled, so may not be there to work these hours."

test "someone who is disabled isn't offered, and can't be reserved" with scenarios, test_tabs {
  play(() => {
    (roadmap, bo) = after_bo_has_left()
    tab = roadmap.ann.open_tab("/proposals/{roadmap.study}")
    tab.click(each("Reserve hours", "Change Mia's hours, Mar 8 – Mar 19, 2027"))
    expect not is_bo_offered(tab)
    expect reserve(roadmap.ann, roadmap.study, bo, span(5, 1), 10) fails e
      and e.message == "Bo has been disabled. Choose someone else."
  })
}

test "their own reservation says that they're disabled, and can be cut, passed on or released"
    with scenarios, test_tabs {
  play(() => {
    (roadmap, _) = after_bo_has_left()
    tab = roadmap.ann.open_tab("/proposals/{roadmap.study}")
    tab.click("Change Bo's hours, Mar 8 – Mar 19, 2027")
    expect tab.texts(css("dialog .alert")) == [bo_is_disabled]
    tab.type("Who", "Raj, Designer")
    expect tab.texts(css("dialog .alert")) == ["Raj has room for this, whatever else is signed."]
    tab.type("Who", "Bo, Designer")
    tab.type("Hours each week", "5")
    tab.click("Save")
    expect tab.is_visible("70 h in all")

    tab.click("Find cover for Bo's hours, Mar 8 – Mar 19, 2027")
    tab.type("From the week of", "Mar 15, 2027")
    tab.click("Cover: Raj")
    tab.click("Pass the hours")
    tab.click("Release Bo's hours, Mar 8 – Mar 12, 2027")
    tab.click("Release")
    expect staffing(roadmap.director, roadmap.study) == ["Mia 30 h 1-2", "Raj 5 h 2-2"]
    expect warnings(tab) == []
  })
}

test "an open or signed proposal warns of them until their hours are over"
    with scenarios, test_tabs {
  play(() => {
    (roadmap, _) = after_bo_has_left()
    warning = "Bo is disabled, but still has hours reserved here."
    tab = roadmap.director.open_tab("/proposals/{roadmap.study}")
    expect warnings(tab) == [warning]
    expect warnings(roadmap.ann.open_tab("/proposals/{roadmap.big}")) == []
    tab.click("Record as signed")
    tab.click("Sign")
    expect tab.texts(css("#decision .badge")) == ["Signed"] and warnings(tab) == [warning]
    pass_weeks(2)
    wait(15s)
    expect warnings(tab) == [warning]
    pass_weeks(1)
    wait(15s)
    expect warnings(tab) == []
  })
}

test "a copy of a proposal's hours keeps theirs, and warns of them" with scenarios, test_tabs {
  play(() => {
    (roadmap, _) = after_bo_has_left()
    tab = roadmap.ann.open_tab("/proposals/{roadmap.study}")
    tab.click("Add a later phase")
    tab.type("Title", "Review")
    tab.click("Create")
    expect staffing(roadmap.ann, tab.address().replace("/proposals/", ""))
      == ["Mia 30 h 3-4", "Bo 10 h 3-4"]
    expect warnings(tab) == ["Bo is disabled, but still has hours reserved here."]
  })
}

test "a lost or dropped proposal doesn't warn of them" with scenarios, test_tabs {
  play(() => {
    (roadmap, _) = after_bo_has_left()
    if each(true, false) {
      lose_deal(roadmap.director, roadmap.study)
    } else {
      sign_deal(roadmap.director, roadmap.audit)
    }

    expect warnings(roadmap.ann.open_tab("/proposals/{roadmap.study}")) == []
  })
}

test "once they're enabled again, the warning goes and they're offered" with scenarios, test_tabs {
  play(() => {
    (roadmap, bo) = after_bo_has_left()
    tab = roadmap.ann.open_tab("/proposals/{roadmap.study}")
    tab.click("Reserve hours")
    enable(roadmap.director, bo)
    expect becomes_true(3s, () => warnings(tab) == []) and is_bo_offered(tab)
  })
}

test "a choice is refused if they're disabled first, and the form keeps it"
    with scenarios, test_tabs {
  play(() => {
    (roadmap, (_, bo)) = (Roadmap(), invited("Bo"))
    tab = roadmap.ann.open_tab("/proposals/{roadmap.study}")
    (opener, button) =
      each(("Reserve hours", "Reserve"), ("Change Mia's hours, Mar 8 – Mar 19, 2027", "Save"))
    tab.click(opener)
    tab.type("Who", "Bo, Designer")
    tab.type("Hours each week", "12")
    tab.type("From the week of", "Mar 15, 2027")
    tab.type("Number of weeks", "3")
    press_just_before(tab, button, () => disable(roadmap.director, bo))
    expect tab.texts(css(".form-error")) == ["Bo has been disabled. Choose someone else."]
    expect staffing(roadmap.director, roadmap.study) == ["Mia 30 h 1-2"]
    expect tab.value("Who") == bo and tab.is_visible(bo_is_disabled)

    tab.type("Who", "Raj, Designer")
    expect not is_bo_offered(tab)
    tab.click(button)
    expect staffing(roadmap.director, roadmap.study).last() == "Raj 12 h 2-4"
  })
}

test "each way of staffing treats someone who is disabled as the model does" with scenarios {
  play(() => {
    var twin = Twin()
    if each(true, false) { expect twin.attempt(:admin, :decide(1, :signed)) }
    expect twin.attempt(:admin, :set_raj_disabled(true))
    (mias, rajs) = (
      Block { who: :mia, first: 1, weeks: 2, hours: 20 },
      Block { who: :raj, first: 1, weeks: 2, hours: 10 },
    )
    (change, is_fair): (Change, Bool) = each(
      (Change.reserve(1, rajs), false),
      (Change.revise(1, mias, rajs), false),
      (Change.pass(1, mias, rajs), false),
      (Change.revise(1, rajs, Block { ..rajs, weeks: 3, hours: 15 }), true),
      (Change.move(1, start: 3, moves_past: false), true),
      (Change.pitch(:alone, 1, 1), true),
      (Change.release(1, rajs), true),
    )
    expect twin.attempt(:admin, change) == is_fair
    expect twin.picture() == picture_of(twin.model)
  })
}
