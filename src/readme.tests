// The example in README.md, press for press. Change the two together.
import test_tabs { BrowserTab, css, open_tab }
import server/scenarios
import ./account { sign_in_by_form }
import ./main { play }

fn reserve_mia(tab: BrowserTab, hours: Str, weeks: Str) {
  tab.click("Reserve hours")
  tab.type("Who", "Mia")
  tab.type("Hours each week", hours)
  tab.type("Number of weeks", weeks)
  tab.click("Reserve")
}

// The figures under Mia's bars, for this week and the next seven.
fn eight_weeks(tab: BrowserTab) -> Text { tab.texts(css(".chart .figures"))[..8].join(" ") }

test "the example in README.md runs as shown" with scenarios, test_tabs {
  play(() => {
    tab = open_tab("/")
    sign_in_by_form(tab, "admin", "a-password")
    tab.click("Team")
    tab.click("Add someone")
    tab.type("Their name", "Mia")
    tab.click("Invite them to sign in")
    tab.click("Add freelancer")

    tab.click("Proposals")
    tab.click("New proposal")
    tab.type("Title", "Rebrand")
    tab.type("Client", "Acme")
    tab.click("Create")
    reserve_mia(tab, hours: "30", weeks: "4")
    expect tab.is_visible("120 h in all")

    tab.click("Add an alternative")
    tab.type("Title", "Refresh")
    tab.click("Start with a copy of the hours of Rebrand")
    tab.click("Create")
    reserve_mia(tab, hours: "20", weeks: "6")

    tab.click("Workload")
    expect eight_weeks(tab) == "· 0–30 0–30 0–30 0–30 0–20 0–20 ·"
    tab.click(css(".chart td:nth-child(3) button"))
    expect tab.is_visible("0 h certain, and 30 h at worst. That leaves 10 h of their 40.")
    expect tab.texts(css(".shares.left_out :is(a, b)")) == ["Refresh", "20 h"]

    tab.click("Refresh")
    tab.click("Record as signed")
    expect tab.is_visible("Its hours become certain. This drops Rebrand.")
    tab.click("Sign")

    tab.click("Workload")
    expect eight_weeks(tab) == "· 20 20 20 20 20 20 ·"
    expect tab.texts(css(".stats dd"))[..2] == ["120 h", "23% of 520 h"]
    tab.click("Proposals")
    expect tab.texts(css("tbody :is(.row-link, .badge)"))
      == ["Refresh", "Signed", "Rebrand", "Dropped"]
  })
}
