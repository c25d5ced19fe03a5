// What a form says while the answer for what's typed in it hasn't come.
import test_tabs { BrowserTab, css }
import server/scenarios { becomes_true, wait }
import ./later_phases { Program }
import ./main { play }

const has_room = "Raj has room for this, whatever else is signed."
const is_over = "Signed, this would put Raj over their hours for 2 weeks."
const checking = "Checking whether this fits…"
const could_not_check = "Couldn't check whether this fits."

fn verdicts(tab: BrowserTab) -> List<Text> { tab.texts(css(".draft-impact .alert")) }

// Study's "Reserve hours", which starts with 16 h in weeks 1-2.
fn open_form() -> BrowserTab {
  program = Program()
  tab = program.ann.open_tab("/proposals/{program.study}")
  tab.click("Reserve hours")
  tab
}

test "an old verdict goes when the network does, and the new one comes with it"
    with scenarios, test_tabs {
  play(() => {
    tab = open_form()
    tab.type("Who", "Raj, Designer")
    expect verdicts(tab) == [has_room]
    tab.set_network(:offline)
    tab.type("Hours each week", "160")
    for _ in 0..60 {
      expect not tab.is_visible(has_room)
      wait(1s)
    }

    expect verdicts(tab) == [could_not_check]
    tab.set_network(:ok)
    expect becomes_true(30s, () => verdicts(tab) == [is_over])
  })
}
