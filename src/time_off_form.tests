// The form in which time off and its cover are chosen.
import test_tabs { BrowserTab, css }
import server/scenarios { wait }
import ./cover_form { rows }
import ./decisions { reopen_deal, sign_deal }
import ./main { play, span }
import ./proposals { Description, NewProposal }
import ./reservations { revise, staffing }
import ./studio { Studio }
import ./time_off { Spring, spring_weeks }
import ./workload { load }

const report = "Report, Mar 22 – Apr 2, 2027"
const logo = "Logo, Mar 29 – Apr 2, 2027"

// The director has entered Mia as away in weeks 3 and 4, and not yet saved it.
fn away_form(studio: Studio) -> BrowserTab {
  tab = studio.director.open_tab("/people/{studio.mia}")
  tab.click("Add time off")
  tab.type("From the week of", "Mar 22, 2027")
  tab.type("Weeks", "2")
  tab
}

fn choose(tab: BrowserTab, what: Str, name: Str) {
  tab.click("Find cover for {what}")
  tab.click("Cover for {what}: {name}")
}

test "each list counts the other cover in the form, and it's all saved with the time off"
    with scenarios, test_tabs {
  play(() => {
    spring = Spring()
    Studio { director, mia, raj, wes, .. } = spring.studio
    tab = away_form(spring.studio)
    expect tab.texts(css(".commitment > .row > .titled")) == [
      "Report Acme · 24 h a week · Mar 22 – Apr 2, 2027",
      "Logo Acme · 12 h a week · Mar 29 – Apr 2, 2027",
    ]

    choose(tab, report, "Raj")
    tab.click("Add")
    expect tab.has_text(css(".form-error"), "Mia would have 12 h") and spring.is_untouched()

    choose(tab, logo, "Wes")
    free: List<Text> = ["Sue designer 40 / 40 Free", "Tom Designer 40 / 40 Free"]
    expect rows(tab, "Cover for {logo}")
      == free + ["Raj Designer 6 / 6 No room", "Wes Writer 40 / 40 Free"]
    expect rows(tab, "Cover for {report}")
      == free + ["Raj Designer 30 / 30 Free", "Wes Writer 28 / 28 Free"]

    tab.click("Add")
    expect tab.texts(css("#time-off li > div")) == ["Mar 22 – Apr 2, 2027"]
    expect load(director, mia, spring_weeks) == "24 24 0-10 0 36 24"
    expect load(director, raj, spring_weeks) == "10 10 34 34 10 10"
    expect load(director, wes, spring_weeks) == "0 0 0 12 0 0"
  })
}

test "some of the hours can be passed on, and cover can be taken back" with scenarios, test_tabs {
  play(() => {
    spring = Spring()
    Studio { director, mia, wes, .. } = spring.studio
    tab = away_form(spring.studio)
    tab.type("Hours that they still work each week", "20")
    choose(tab, logo, "Wes")
    choose(tab, report, "Raj")
    tab.click("Remove cover for {logo}")
    for (typed, words) in [
      ("0", "equal to 1"),
      ("25", "only has 24 h"),
      ("15", "Mia would have 21 h"),
    ] {
      tab.type("Hours to pass on each week for {report}", typed)
      tab.click("Add")
      expect tab.has_text(css(".form-error, .field-error"), words) and spring.is_untouched()
    }

    tab.type("Hours to pass on each week for {report}", "16")
    tab.click("Add")
    expect load(director, mia, spring_weeks) == "24 24 8-18 20 36 24"
    expect load(director, wes, spring_weeks) == "0 0 0 0 0 0"
  })
}

test "cover follows the time off's weeks, and isn't sent for work that's now outside them"
    with scenarios, test_tabs {
  play(() => {
    spring = Spring()
    Studio { director, mia, raj, .. } = spring.studio
    tab = away_form(spring.studio)
    choose(tab, report, "Raj")
    choose(tab, logo, "Wes")
    tab.type("Weeks", "1")
    expect tab.count(css(".commitment")) == 1
    tab.click("Add")
    expect load(director, mia, spring_weeks) == "24 24 0-10 36 36 24"
    expect load(director, raj, spring_weeks) == "10 10 34 10 10 10"
  })
}

test "a change to work that's being covered is refused once, and the choices stay"
    with scenarios, test_tabs {
  play(() => {
    spring = Spring()
    Studio { director, raj, wes, .. } = spring.studio
    tab = away_form(spring.studio)
    choose(tab, report, "Raj")
    choose(tab, logo, "Wes")
    is_reopened = each(false, true)
    if is_reopened {
      reopen_deal(director, spring.logo)
    } else {
      revise(director, spring.logo, it => { it.span = span(3, 3) })
    }

    wait(each(0s, 15s))
    tab.click("Add")
    expect tab.has_text(css(".form-error"), "Logo: ") and spring.is_untouched()
    expect tab.is_checked("Cover for {report}: Raj")
    tab.click("Add")
    expect spring.has_time_off() and load(director, raj, spring_weeks) == "10 10 34 34 10 10"
    expect load(director, wes, spring_weeks)
      == (if is_reopened { "0 0 0 0 0 0" } else { "0 0 12 12 0 0" })
  })
}

test "a project and its copy each get their own cover" with scenarios, test_tabs {
  play(() => {
    studio = Studio()
    first = studio.signed("Report", studio.mia, span(3, 2), 20)
    brief = Description { title: "Again", client: "Acme" }
    second = studio.ann.send(Server.proposals.add(NewProposal { brief, copies: first }))
    sign_deal(studio.director, second)
    tab = away_form(studio)
    choose(tab, report, "Raj")
    choose(tab, "Again, Mar 22 – Apr 2, 2027", "Tom")
    tab.click("Add")
    expect staffing(studio.director, first) == ["Raj 20 h 3-4"]
      and staffing(studio.director, second) == ["Tom 20 h 3-4"]
  })
}
