// The form that moves a proposal's dates. Week 0 is that of Mar 1, 2027.
import test_tabs { BrowserTab, css }
import server/scenarios { TestClient, move_clock, wait }
import ../share/weeks { monday_of }
import ./decisions { sign_deal }
import ./main { pass_weeks, play, press_just_before, span, week }
import ./moves { moving }
import ./people { invited }
import ./reservations { reserve }
import ./roadmap { Meanwhile, Roadmap, unmoved }
import ./workload { load }

const box = "Move its later phases too"
const week_field = "Start in the week of"

const rollout_is_too_late =
  "Rollout would have hours that start more than 104 weeks ahead. Choose an earlier week."

fn open_form(planner: TestClient, id: Str) -> BrowserTab {
  tab = planner.open_tab("/proposals/{id}")
  tab.click("Move dates")
  tab
}

// Each phase that the form names, such as "Big: Mar 22, 2027 to Apr 5, 2027".
fn named(tab: BrowserTab) -> List<Text> {
  tab.texts(css("dialog td")).chunks(3).map(it => "{it[0]}: {it[1]} to {it[2]}")
}

fn is_open(tab: BrowserTab) -> Bool { tab.count(css("dialog")) > 0 }

test "the form names the phases and follows the week, and saving moves them"
    with scenarios, test_tabs {
  play(() => {
    roadmap = Roadmap()
    tab = open_form(roadmap.ann, roadmap.study)
    expect tab.is_checked(box) and named(tab)[0] == "Big: Mar 22, 2027 to Mar 29, 2027"
    tab.type(week_field, "Mar 1, 2027")
    expect named(tab) == [
      "Big: Mar 22, 2027 to Mar 15, 2027",
      "Small: Mar 22, 2027 to Mar 15, 2027",
      "Rollout: Apr 26, 2027 to Apr 19, 2027",
    ]

    tab.type(week_field, "Mar 22, 2027")
    expect named(tab) == [
      "Big: Mar 22, 2027 to Apr 5, 2027",
      "Small: Mar 22, 2027 to Apr 5, 2027",
      "Rollout: Apr 26, 2027 to May 10, 2027",
    ]

    expect roadmap.starts() == unmoved
    tab.click("Move")
    expect not is_open(tab) and roadmap.starts() == "Study 3, Audit 1, Big 5, Small 5, Rollout 10"

    // The person's own move isn't taken for a change that they may have missed.
    tab.click("Move dates")
    expect named(tab)[0] == "Big: Apr 5, 2027 to Apr 12, 2027"
    tab.click("Move")
    expect not is_open(tab) and roadmap.starts() == "Study 4, Audit 1, Big 6, Small 6, Rollout 11"
  })
}

test "unticked, it moves just the proposal, whatever happens to the phases"
    with scenarios, test_tabs {
  play(() => {
    roadmap = Roadmap()
    tab = open_form(roadmap.ann, roadmap.study)
    tab.type(week_field, "Mar 22, 2027")
    tab.click(box)
    expect named(tab) == []
    roadmap.interfere(:hours)
    wait(each(0s, 15s))
    tab.click("Move")
    expect roadmap.starts() == "Study 3, Audit 1, Big 3, Small 3, Rollout 8"
    expect load(roadmap.director, roadmap.mia, span(3, 2)) == "0-60 0-60"
    tab.click("Move dates")
    expect tab.is_checked(box)
  })
}

test "there's only a box if there's a later phase to move" with scenarios, test_tabs {
  play(() => {
    roadmap = Roadmap()
    for id in [roadmap.rollout, roadmap.audit] {
      tab = open_form(roadmap.ann, id)
      expect is_open(tab) and not tab.is_visible(box)
    }

    tab = open_form(roadmap.ann, roadmap.big)
    tab.type(week_field, "Mar 29, 2027")
    expect named(tab) == ["Rollout: Apr 26, 2027 to May 3, 2027"]
  })
}

test "the form says that another lead's phase stays" with scenarios, test_tabs {
  play(() => {
    roadmap = Roadmap()
    _ = roadmap.add_phase(invited("Bo", :lead).0, "Care", roadmap.rollout, 12)
    for (id, phases) in [(copy roadmap.rollout, 0), (copy roadmap.big, 1)] {
      tab = open_form(roadmap.ann, id)
      expect tab.is_visible("Care stays where it is, since only Bo or a director can move it.")
      expect named(tab).size == phases and tab.is_visible(box) == (phases > 0)
      tab.click("Move")
    }

    expect roadmap.starts() == "Study 1, Audit 1, Big 4, Small 3, Rollout 10, Care 12"
  })
}

test "a refusal names the phase, and the form keeps its week" with scenarios, test_tabs {
  play(() => {
    roadmap = Roadmap()
    tab = open_form(roadmap.ann, roadmap.study)
    tab.type(week_field, "Jan 15, 2029")
    tab.click("Move")
    expect tab.has_text(css("dialog"), "Rollout would have hours that start more than 104 weeks")
    expect roadmap.starts() == unmoved
    expect tab.value(week_field) == "{week(98)}" and tab.is_checked(box)
    tab.click(box)
    tab.click("Move")
    expect roadmap.starts() == "Study 98, Audit 1, Big 3, Small 3, Rollout 8"
  })
}

test "a phase that would start too late is refused before the proposal's own hours are"
    with scenarios, test_tabs {
  play(() => {
    roadmap = Roadmap()
    reserve(roadmap.ann, roadmap.study, roadmap.raj, span(104, 1), 5)
    tab = open_form(roadmap.ann, roadmap.study)
    tab.type(week_field, "Mar 15, 2027")
    tab.click("Move")
    expect tab.texts(css(".form-error")) == ["Everything has to start in the next two years."]
    tab.type(week_field, "Jan 15, 2029")
    tab.click("Move")
    expect tab.texts(css(".form-error")) == [rollout_is_too_late] and roadmap.starts() == unmoved
  })
}

test "a change to the phases stops one press, whether or not the form had it"
    with scenarios, test_tabs {
  play(() => {
    roadmap = Roadmap()
    tab = open_form(roadmap.ann, roadmap.study)
    tab.type(week_field, "Mar 22, 2027")
    (what, moved) = each(
      (Meanwhile.hours, "Study 3, Audit 1, Big 5, Small 5, Rollout 10"),
      (Meanwhile.loss, "Study 3, Audit 1, Big 5, Small 3, Rollout 10"),
      (Meanwhile.new_phase, "Study 3, Audit 1, Big 5, Small 5, Rollout 10, Care 14"),
    )
    if each(true, false) {
      press_just_before(tab, "Move", () => roadmap.interfere(what))
      expect tab.has_text(css("dialog"), "Its later phases have changed since they were shown.")
    } else {
      roadmap.interfere(what)
      wait(15s)
      tab.click("Move")
    }

    expect roadmap.starts() == if what is :new_phase { "{unmoved}, Care 12" } else { unmoved }
    expect tab.value(week_field) == "{week(3)}" and tab.is_checked(box)
    tab.click("Move")
    expect roadmap.starts() == moved
  })
}

test "a phase that turns up while there's no box is neither moved nor left unnoticed"
    with scenarios, test_tabs {
  play(() => {
    roadmap = Roadmap()
    tab = open_form(roadmap.ann, roadmap.rollout)
    roadmap.interfere(:new_phase)
    wait(each(0s, 15s))
    tab.click("Move")
    expect roadmap.starts() == "{unmoved}, Care 12"
    expect named(tab) == ["Care: May 24, 2027 to May 31, 2027"]
    tab.click("Move")
    expect roadmap.starts() == "Study 1, Audit 1, Big 3, Small 3, Rollout 9, Care 13"
  })
}

test "the suggested week is kept once it's been refused" with scenarios, test_tabs {
  play(() => {
    roadmap = Roadmap()
    tab = open_form(roadmap.ann, roadmap.study)
    roadmap.director.send(moving(roadmap.director, roadmap.study, 5))
    wait(15s)
    expect tab.value(week_field) == "{week(6)}"
    tab.click("Move")
    expect roadmap.starts() == "Study 5, Audit 1, Big 7, Small 7, Rollout 12"
    roadmap.director.send(moving(roadmap.director, roadmap.study, 9))
    wait(15s)
    expect tab.value(week_field) == "{week(6)}"
    tab.click("Move")
    tab.click("Move")
    expect roadmap.starts() == "Study 6, Audit 1, Big 8, Small 8, Rollout 13"
  })
}

test "a move is made once, whatever the network does" with scenarios, test_tabs {
  play(() => {
    roadmap = Roadmap()
    tab = open_form(roadmap.ann, roadmap.study)
    tab.type(week_field, "Mar 22, 2027")
    tab.set_network(each(:lost_request(1), :lost_reply(1), :repeat(5s)))
    tab.click("Move")
    wait(45s)
    expect not is_open(tab) and roadmap.starts() == "Study 3, Audit 1, Big 5, Small 5, Rollout 10"
  })
}

test "a press before the phases have been named moves nothing" with scenarios, test_tabs {
  play(() => {
    roadmap = Roadmap()
    tab = roadmap.ann.open_tab("/proposals/{roadmap.study}")
    tab.set_network(:offline)
    tab.click("Move dates")
    expect named(tab) == []
    tab.click("Move")
    tab.set_network(:ok)
    wait(45s)
    expect roadmap.starts() == unmoved and named(tab).size == 3
    tab.click("Move")
    expect roadmap.starts() == "Study 2, Audit 1, Big 4, Small 4, Rollout 9"
  })
}

// ## Signed hours in past weeks

const past_box = "Move those hours too"

const needs_a_tick =
  "That would move signed hours out of past weeks. Tick “Move those hours too” to agree."

// Each proposal that the form warns of, such as "Study: 60 h in past weeks".
fn warned_of(tab: BrowserTab) -> List<Text> { tab.texts(css(".past-hours li")) }

// The director's form for Study in week 4, when Study is over and Big is under way.
fn open_form_in_week_4(roadmap: Roadmap) -> BrowserTab {
  sign_deal(roadmap.director, roadmap.study)
  sign_deal(roadmap.director, roadmap.big)
  pass_weeks(4)
  open_form(roadmap.director, roadmap.study)
}

test "signed hours only leave past weeks once the director has ticked them"
    with scenarios, test_tabs {
  play(() => {
    roadmap = Roadmap()
    tab = open_form_in_week_4(roadmap)
    tab.type(week_field, "Mar 29, 2027")
    tab.click("Move")
    expect load(roadmap.director, roadmap.mia, span(0, 13)) == "0 30 30 30 30 30 30 0 0 0 0 0 0"
    expect roadmap.starts() == unmoved
    expect tab.texts(css(".form-error")) == [needs_a_tick]

    expect warned_of(tab) == ["Study: 60 h in past weeks", "Big: 30 h in past weeks"]
    expect tab.has_text(css(".past-hours"), "can't be moved back") and not tab.is_checked(past_box)
    tab.click(box)
    expect warned_of(tab) == ["Study: 60 h in past weeks"]
    tab.click(box)
    tab.click(past_box)
    tab.click("Move")
    expect not is_open(tab) and roadmap.starts() == "Study 4, Audit 1, Big 6, Small 3, Rollout 11"
  })
}

test "the tick is asked for before a phase is refused for starting too late"
    with scenarios, test_tabs {
  play(() => {
    roadmap = Roadmap()
    tab = open_form_in_week_4(roadmap)
    tab.type(week_field, "Feb 26, 2029")
    expect tab.value(week_field) == "{week(104)}"
    tab.click("Move")
    expect tab.texts(css(".form-error")) == [needs_a_tick]
    tab.click(past_box)
    tab.click("Move")
    expect tab.texts(css(".form-error")) == [rollout_is_too_late] and roadmap.starts() == unmoved
  })
}

test "a phase's past hours need no tick if it stays where it is" with scenarios, test_tabs {
  play(() => {
    roadmap = Roadmap()
    sign_deal(roadmap.director, roadmap.study)
    sign_deal(roadmap.director, roadmap.big)
    alone = open_form(roadmap.director, roadmap.study)
    alone.click(box)
    alone.type(week_field, "May 10, 2027")
    alone.click("Move")
    pass_weeks(4)

    tab = open_form(roadmap.director, roadmap.study)
    expect warned_of(tab) == ["Big: 30 h in past weeks"]
    tab.click(box)
    expect warned_of(tab) == [] and not tab.is_visible(past_box)
    tab.type(week_field, "May 17, 2027")
    tab.click("Move")
    expect not is_open(tab) and roadmap.starts() == "Study 11, Audit 1, Big 3, Small 3, Rollout 8"
  })
}

test "past hours are named with the proposal's first, and then by start and title"
    with scenarios, test_tabs {
  play(() => {
    roadmap = Roadmap()
    Roadmap { director, ann, study, big, .. } = roadmap
    later = [("Warm-up", 0), ("aftercare", 3)].map(
      ((title, start)) => roadmap.add_phase(ann, title, big, start)
    )
    for id in [study, big] + later { sign_deal(director, id) }
    pass_weeks(4)
    expect warned_of(open_form(director, study)) == [
      "Study: 60 h in past weeks",
      "Warm-up: 5 h in past weeks",
      "aftercare: 5 h in past weeks",
      "Big: 30 h in past weeks",
    ]
  })
}

test "a tick for the proposal's own past hours doesn't stand for its phases'"
    with scenarios, test_tabs {
  play(() => {
    roadmap = Roadmap()
    tab = open_form_in_week_4(roadmap)
    tab.click(box)
    tab.click(past_box)
    tab.click(box)
    expect not tab.is_checked(past_box)

    // Fewer hours need no new tick.
    tab.click(past_box)
    tab.click(box)
    tab.type(week_field, "Apr 19, 2027")
    tab.click("Move")
    expect roadmap.starts() == "Study 7, Audit 1, Big 3, Small 3, Rollout 8"
  })
}

// Presses Move in the last second before that week begins, so that it arrives just after.
fn move_as_week_turns(tab: BrowserTab, offset: Int) {
  turn = monday_of(week(offset)).start_of_day()
  move_clock(turn - Clock.now() - 1m)
  wait(59s)
  press_just_before(tab, "Move", () => wait(1s))
}

const past_has_changed =
  "The signed hours in past weeks have changed since they were shown. Look at them again."

test "a move is refused if more hours have passed by the time that it arrives"
    with scenarios, test_tabs {
  play(() => {
    roadmap = Roadmap()
    sign_deal(roadmap.director, roadmap.study)
    pass_weeks(1)
    tab = open_form(roadmap.director, roadmap.study)
    expect not tab.is_visible(past_box)
    tab.type(week_field, "Mar 22, 2027")
    move_as_week_turns(tab, 2)
    expect tab.texts(css(".form-error")) == [past_has_changed] and roadmap.starts() == unmoved
    expect warned_of(tab) == ["Study: 30 h in past weeks"] and not tab.is_checked(past_box)

    tab.click(past_box)
    move_as_week_turns(tab, 3)
    expect tab.texts(css(".form-error")) == [past_has_changed] and roadmap.starts() == unmoved
    expect warned_of(tab) == ["Study: 60 h in past weeks"]
    expect tab.value(week_field) == "{week(3)}" and tab.is_checked(box) and tab.is_checked(past_box)
    tab.click("Move")
    expect roadmap.starts() == "Study 3, Audit 1, Big 5, Small 5, Rollout 10"
  })
}

test "past hours that change under a ticked box stop one press" with scenarios, test_tabs {
  play(() => {
    roadmap = Roadmap()
    sign_deal(roadmap.director, roadmap.study)
    sign_deal(roadmap.director, roadmap.big)
    pass_weeks(3)
    tab = open_form(roadmap.director, roadmap.study)
    tab.type(week_field, "Apr 5, 2027")
    tab.click(past_box)
    pass_weeks(1)
    wait(15s)
    expect warned_of(tab) == ["Study: 60 h in past weeks", "Big: 30 h in past weeks"]
    tab.click("Move")
    expect roadmap.starts() == unmoved
    tab.click("Move")
    expect roadmap.starts() == "Study 5, Audit 1, Big 7, Small 3, Rollout 12"
  })
}

test "open proposals leave past weeks with no tick" with scenarios, test_tabs {
  play(() => {
    roadmap = Roadmap()
    pass_weeks(4)
    tab = open_form(roadmap.ann, roadmap.study)
    expect warned_of(tab) == [] and not tab.is_visible(past_box)
    tab.type(week_field, "Mar 29, 2027")
    tab.click("Move")
    expect roadmap.starts() == "Study 4, Audit 1, Big 6, Small 6, Rollout 11"
  })
}
