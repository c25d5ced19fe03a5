import test_tabs { css, role }
import server/scenarios
import ./links { standings }
import ./main { play }
import ./workload { busy_agency, figures }

test "supposing a signature drops its alternatives from the chart, and records nothing"
    with scenarios, test_tabs {
  play(() => {
    agency = busy_agency()
    tab = agency.director.open_tab("/")
    tab.type("What if we sign", "build")
    tab.click(role(:option, "Acme: Build"))
    expect figures(tab, 1) == "10 | 18 | 33 | 8" and figures(tab, 2) == "· | 30 | · | 6"
    expect tab.count(css(".bar > .overbooked")) == 1
    tab.click("Mia. Week of Mar 8: 18 h certain, 18 h at worst, 40 h available")
    expect tab.texts(css(".shares :is(a, b)")) == ["Report", "10 h", "Small", "8 h"]
    tab.click("Close")
    expect standings(agency.director)
      == ["Report signed", "Big open", "Gone lost", "Small open", "Build open"]

    tab.click("Back to the real plan")
    tab.type("and lose", "small")
    tab.click(role(:option, "Acme: Small"))
    expect figures(tab, 1) == "10 | 10–45 | 10–30 | ·"
  })
}

test "two alternatives can't be supposed signed together" with scenarios, test_tabs {
  play(() => {
    agency = busy_agency()
    tab = agency.director.open_tab("/?signed={agency.big},{agency.build},nonsense")
    expect figures(tab, 1) == "10 | 45 | 30 | ·"
    picked =
      agency.director.send(Server.what_if.picks(WhatIf { signed: [agency.big, agency.build] }))
    expect picked.signed.map(it => it.label) == ["Acme: Big"] and picked.open.is_empty()
  })
}

test "a team member can't probe the plan by supposing" with scenarios {
  play(() => {
    agency = busy_agency()
    probe = WhatIf { lost: [agency.big] }
    expect agency.mia.send(Server.workload.team(none, probe)) fails e and e.kind is :forbidden
    expect agency.mia.send(Server.workload.of(agency.mia_id, none, probe)) fails e
      and e.kind is :forbidden
  })
}
