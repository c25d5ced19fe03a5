// What a form says while the answer for what's typed in it hasn't come.
import test_server { NetworkMode }
import test_tabs { BrowserTab, css }
import server/scenarios { becomes_true, wait }
import ./cover_form { rows }
import ./main { play, span }
import ./reservations { reserve }
import ./roadmap { Roadmap }

const has_room = "Raj has room for this, whatever else is signed."
const is_over = "Signed, this would put Raj over their hours for 2 weeks."
const checking = "Checking whether this fits…"
const could_not_check = "Couldn't check whether this fits."

fn verdicts(tab: BrowserTab) -> List<Text> { tab.texts(css(".draft-impact .alert")) }

// Study's "Reserve hours", which starts with 16 h in weeks 1-2.
fn open_form() -> BrowserTab {
  roadmap = Roadmap()
  tab = roadmap.ann.open_tab("/proposals/{roadmap.study}")
  tab.click("Reserve hours")
  tab
}

test "an old verdict goes when the network does, and the new one comes with it"
    with scenarios, test_tabs {
  play(() => {
    tab = open_form()
    tab.type("Who", "Raj, Designer")
    expect verdicts(tab) == [has_room]
    tab.set_network(:offline)
    tab.type("Hours each week", "160")
    for _ in 0..60 {
      expect not tab.is_visible(has_room)
      wait(1s)
    }

    expect verdicts(tab) == [could_not_check]
    tab.set_network(:ok)
    expect becomes_true(30s, () => verdicts(tab) == [is_over])
  })
}

test "a verdict that's late says meanwhile that it's checking" with scenarios, test_tabs {
  play(() => {
    tab = open_form()
    is_first = each(true, false)
    if not is_first { tab.type("Who", "Raj, Designer") }
    tab.type("Hours each week", "16")

    // Only one answer is late, and each key asks for one.
    tab.set_network(:late_reply(5s), only: "/_calls/impact/of_draft")
    tab.press("0")
    if is_first { tab.type("Who", "Raj, Designer") }
    expect verdicts(tab) == [checking]
    expect becomes_true(6s, () => verdicts(tab) != [checking]) and verdicts(tab) == [is_over]
  })
}

// Has the page's calls to this query meet a bad network.
fn delay(tab: BrowserTab, query: Str, mode: NetworkMode) {
  if mode is :offline { tab.set_network(mode) } else { tab.set_network(mode, only: query) }
}

const bad_networks: List<NetworkMode> = [
  :offline,
  :late_request(5s),
  :late_reply(5s),
  :lost_reply(test_server.every_time),
]

test "whatever is changed, and whatever the network does, a verdict is for what's now typed"
    with scenarios, test_tabs {
  set_time_limit(5m)
  play(() => {
    tab = open_form()
    tab.type("Hours each week", "32")
    tab.type("Who", "Raj, Designer")
    expect verdicts(tab) == [has_room]
    could_be_over = "This fits, but with other proposals Raj could be over for"
    (field, typed, right): (Str, Str, Text) = each(
      ("Who", "Mia, Designer", is_over.replace("Raj", "Mia")),
      ("Hours each week", "160", Text(is_over)),
      ("From the week of", "Apr 26, 2027", Text("{could_be_over} 2 weeks.")),
      ("Number of weeks", "8", Text("{could_be_over} 3 weeks.")),
    )
    delay(tab, "/_calls/impact/of_draft", each(bad_networks))
    tab.type(field, typed)
    for _ in 0..45 {
      [said] = verdicts(tab) else never
      expect said == right or said == checking or said == could_not_check
      expect tab.count(css(".strip.stale")) == (if said == right { 0 } else { 1 })
      wait(1s)
    }

    expect verdicts(tab) != [checking]
    tab.set_network(:ok)
    expect becomes_true(30s, () => verdicts(tab) == [right])
  })
}

test "nor does a list of cover mark anyone as free for hours that are no longer typed"
    with scenarios, test_tabs {
  set_time_limit(5m)
  play(() => {
    roadmap = Roadmap()
    reserve(roadmap.ann, roadmap.big, roadmap.raj, span(3, 1), 30)
    tab = roadmap.ann.open_tab("/proposals/{roadmap.big}")
    tab.click("Find cover for Raj's hours, Mar 22 – Mar 26, 2027")
    tab.type("Hours each week", "10")
    free = "Mia Designer 10 / 10 Free"
    expect rows(tab).has(free)
    delay(tab, "/_calls/substitutes/list", each(bad_networks))
    tab.type("Hours each week", "11")
    for _ in 0..45 {
      expect not rows(tab).has(free)
      wait(1s)
    }

    tab.set_network(:ok)
    expect becomes_true(30s, () => rows(tab).has("Mia Designer 10 / 10 No room"))
  })
}
