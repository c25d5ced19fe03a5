import test_tabs { css }
import server/scenarios
import ./main { play }
import ./proposals { pitch }
import ./workload { busy_agency, figures }

test "a proposal's screen charts its people as if it were signed" with scenarios, test_tabs {
  play(() => {
    agency = busy_agency()
    tab = agency.director.open_tab("/proposals/{agency.small}")
    expect tab.texts(css(".chart th"))[1] == "Mar 8"
    expect figures(tab, 1) == "18 | 18–33 | 8 | ·" and figures(tab, 2) == "30 | · | 6 | ·"

    expect tab.texts(css(".relative > span > :last-child")) == ["60 h", "60 h", "15 h"]

    tab.visit("/proposals/{agency.build}")
    expect tab.count(css(".chart tbody tr")) == 1 and figures(tab, 1) == "33 | 8 | · | ·"
  })
}

test "a reservation says whether it fits as it's typed" with scenarios, test_tabs {
  play(() => {
    agency = busy_agency()
    tab = agency.director.open_tab("/proposals/{pitch(agency.director, "Extra")}")
    tab.click("Reserve hours")
    tab.type("Who", "Mia, Designer")
    tab.type("From the week of", "Mar 15, 2027")
    tab.type("Number of weeks", "2")
    tab.type("Hours each week", "7")
    expect tab.is_visible("Mia has room for this, whatever else is signed.")
    expect tab.texts(css(".strip .figures")) == ["17–40", "7–15"]
    tab.type("Hours each week", "30")
    expect tab.is_visible("This fits, but with other proposals Mia could be over for 1 week.")
    tab.type("Hours each week", "41")
    expect tab.is_visible("Signed, this would put Mia over their hours for 2 weeks.")
  })
}

test "hours that are being changed aren't counted twice" with scenarios, test_tabs {
  play(() => {
    agency = busy_agency()
    tab = agency.director.open_tab("/proposals/{agency.build}")
    tab.click("Change Mia's hours, Mar 15 – Mar 19, 2027")
    tab.type("Hours each week", "2")
    expect tab.texts(css(".strip .figures")) == ["20"]
  })
}
