// What "Change link" says of the phase that a proposal follows.
import test_tabs { BrowserTab, css }
import server/scenarios { TestClient, wait }
import ./main { play, press_just_before }
import ./proposals { pitch }
import ./links { Link, relink, relinking }
import ./roadmap { Roadmap }

const alone = "Stands alone"
const alternative = "Is an alternative to"
const later_phase = "Is a later phase of"
const leaves_study = "It will no longer follow Study."

fn open_form(planner: TestClient, id: Str) -> BrowserTab {
  tab = planner.open_tab("/proposals/{id}")
  tab.click("Change link")
  tab
}

fn choose(tab: BrowserTab, kind: Str, title: Str) {
  tab.type("This proposal", kind)
  if kind != alone { tab.type("Which one", "Acme: {title}") }
}

fn sentences(tab: BrowserTab) -> List<Text> { tab.texts(css(".following p")) }

// The title of the phase that it follows, or "".
fn followed_by(planner: TestClient, id: Str) -> Text {
  family = planner.send(Server.links.of(id)).family
  earlier_id = family.first_where(it => it.id == id)?.follows
  family.first_where(it => it.id == earlier_id)?.title else ""
}

test "the form says that Small will stop following Study, and saving does that"
    with scenarios, test_tabs {
  play(() => {
    roadmap = Roadmap()
    _ = pitch(roadmap.ann, "Logo")
    tab = open_form(roadmap.ann, roadmap.small)
    choose(tab, each(alternative, alone), "Logo")
    expect sentences(tab) == [leaves_study]
    tab.click("Save")
    expect followed_by(roadmap.ann, roadmap.small) == ""
  })
}

test "the form names the phase that it will follow, unless it already does"
    with scenarios, test_tabs {
  play(() => {
    roadmap = Roadmap()
    small = open_form(roadmap.ann, roadmap.small)
    expect sentences(small) == []
    choose(small, later_phase, "Study")
    expect sentences(small) == []
    choose(small, later_phase, "Rollout")
    expect sentences(small) == [leaves_study, "It will follow Rollout."]
    small.click("Save")
    expect followed_by(roadmap.ann, roadmap.small) == "Rollout"

    logo = open_form(roadmap.ann, pitch(roadmap.ann, "Logo"))
    logo.type("This proposal", alternative)
    expect sentences(logo) == []
    logo.type("Which one", "Acme: Big")
    expect sentences(logo) == ["It will follow Study."]
  })
}

test "a change to what it would follow stops one press, whether or not the form had it"
    with scenarios, test_tabs {
  play(() => {
    roadmap = Roadmap()
    logo = pitch(roadmap.ann, "Logo")
    relink(roadmap.ann, logo, :later_phase, roadmap.study)
    tab = open_form(roadmap.ann, roadmap.small)
    choose(tab, alternative, "Logo")
    expect sentences(tab) == []
    if each(true, false) {
      press_just_before(tab, "Save", () => relink(roadmap.director, logo, :alone, ""))
      expect tab.has_text(css("dialog"), "The phase that it follows, or would follow, has changed")
    } else {
      relink(roadmap.director, logo, :alone, "")
      wait(15s)
      tab.click("Save")
    }

    expect followed_by(roadmap.ann, roadmap.small) == "Study"
    expect tab.value("Which one") == logo and sentences(tab) == [leaves_study]
    tab.click("Save")
    expect followed_by(roadmap.ann, roadmap.small) == ""
  })
}

test "a link is refused if the proposal has come to follow another phase, beside the same alternative"
    with scenarios {
  play(() => {
    Roadmap { ann, director, audit, big, small, .. } = Roadmap()
    late = relinking(ann, small, each(Link {}, Link { kind: :alternative, other_id: big }))
    relink(director, big, :later_phase, audit)
    relink(director, small, :alternative, big)
    expect ann.send(late) fails e and e.code == "changed_elsewhere"
    expect followed_by(ann, small) == "Audit"
  })
}

test "whatever is chosen, the form says just what saving then does" with scenarios, test_tabs {
  set_time_limit(5m)
  play(() => {
    roadmap = Roadmap()
    id = each(copy roadmap.small, copy roadmap.rollout, pitch(roadmap.ann, "Logo"))
    (before, tab) = (followed_by(roadmap.ann, id), open_form(roadmap.ann, id))
    (kind, title) = each(
      (alone, ""),
      (alternative, "Audit"),
      (alternative, "Big"),
      (later_phase, "Study"),
      (later_phase, "Big"),
    )
    choose(tab, kind, title)
    said = sentences(tab)
    tab.click("Save")
    expect tab.count(css("dialog")) == 0

    after = followed_by(roadmap.ann, id)
    var done = List<Text>()
    if before != after and before != "" { done.push("It will no longer follow {before}.") }
    if before != after and after != "" { done.push("It will follow {after}.") }
    expect said == done
  })
}
