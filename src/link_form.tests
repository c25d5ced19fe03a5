// What "Change link" says of the phase that a proposal follows.
import test_tabs { BrowserTab, css }
import server/scenarios { TestClient }
import ./later_phases { Program }
import ./main { play }
import ./proposals { pitch }
import ./links

const alone = "Stands alone"
const alternative = "Is an alternative to"
const later_phase = "Is a later phase of"
const leaves_study = "It will no longer follow Study."

fn open_form(planner: TestClient, id: Str) -> BrowserTab {
  tab = planner.open_tab("/proposals/{id}")
  tab.click("Change link")
  tab
}

fn choose(tab: BrowserTab, kind: Str, title: Str) {
  tab.type("This proposal", kind)
  if kind != alone { tab.type("Which one", "Acme: {title}") }
}

fn sentences(tab: BrowserTab) -> List<Text> { tab.texts(css(".following p")) }

// The title of the phase that it follows, or "".
fn followed_by(planner: TestClient, id: Str) -> Text {
  family = planner.send(Server.links.of(id)).family
  earlier_id = family.first_where(it => it.id == id)?.follows
  family.first_where(it => it.id == earlier_id)?.title else ""
}

test "the form says that Small will stop following Study, and saving does that"
    with scenarios, test_tabs {
  play(() => {
    program = Program()
    _ = pitch(program.ann, "Logo")
    tab = open_form(program.ann, program.small)
    choose(tab, each(alternative, alone), "Logo")
    expect sentences(tab) == [leaves_study]
    tab.click("Save")
    expect followed_by(program.ann, program.small) == ""
  })
}

test "whatever is chosen, the form says just what saving then does" with scenarios, test_tabs {
  set_time_limit(5m)
  play(() => {
    program = Program()
    id = each(copy program.small, copy program.rollout, pitch(program.ann, "Logo"))
    (before, tab) = (followed_by(program.ann, id), open_form(program.ann, id))
    (kind, title) = each(
      (alone, ""),
      (alternative, "Audit"),
      (alternative, "Big"),
      (later_phase, "Study"),
      (later_phase, "Big"),
    )
    choose(tab, kind, title)
    said = sentences(tab)
    tab.click("Save")
    expect tab.count(css("dialog")) == 0

    after = followed_by(program.ann, id)
    var done = List<Text>()
    if before != after and before != "" { done.push("It will no longer follow {before}.") }
    if before != after and after != "" { done.push("It will follow {after}.") }
    expect said == done
  })
}
