import test_tabs { BrowserTab, css, role }
import server/scenarios { TestClient, becomes_true, wait }
import ../share/weeks { monday_of }
import ./account { signed_in }
import ./decisions { lose_deal, sign_deal }
import ./links { pitch_linked }
import ./main { play, span }
import ./people { hire, invited }
import ./proposals { pitch }
import ./reservations { reserve }
import ./hours { take_off }

pub data Agency {
  director: TestClient,
  mia: TestClient,
  mia_id: Text,
  big: Text,
  small: Text,
  build: Text,
}

// Mia and Raj work 40 hours a week, but Raj is away in the fourth. These are their reserved hours:
//
//                                 Mia              Raj
//     Report, signed              10 10 10  .       .  .  .  .
//     Big                          . 35 20  .       .  5  .  .
//     Small, instead of Big        .  8  8  8       . 30  .  6
//     Build, after Small           .  . 15  .       .  .  .  .
//     Gone, lost                   9  9  9  9       .  .  .  .
pub fn busy_agency() -> Agency {
  (director, (mia, mia_id)) = (signed_in("admin"), invited("Mia"))
  raj = hire(director, "Raj")
  take_off(director, raj, span(3, 1))
  (report, big, gone) = (pitch(director, "Report"), pitch(director, "Big"), pitch(director, "Gone"))
  small = pitch_linked(director, "Small", :alternative, big)
  build = pitch_linked(director, "Build", :later_phase, small)
  reserve(director, report, mia_id, span(0, 3), 10)
  reserve(director, big, mia_id, span(1, 2), 20)
  reserve(director, big, mia_id, span(1, 1), 15)
  reserve(director, big, raj, span(1, 1), 5)
  reserve(director, small, mia_id, span(1, 3), 8)
  reserve(director, small, raj, span(1, 1), 30)
  reserve(director, small, raj, span(3, 1), 6)
  reserve(director, build, mia_id, span(2, 1), 15)
  reserve(director, gone, mia_id, span(0, 4), 9)
  sign_deal(director, report)
  lose_deal(director, gone)
  Agency { director, mia, mia_id, big, small, build }
}

// Someone's certain hours in each of these weeks, with the worst case where that differs, such as
// "24 0-10 0".
pub fn load(planner: TestClient, person_id: Str, weeks: Span) -> Text {
  bars = planner.send(Server.workload.of(person_id, weeks.first)).load.weeks[..weeks.weeks]
  bars
    .map(it => if it.worst == it.certain { "{it.certain}" } else { "{it.certain}-{it.worst}" })
    .join(" ")
}

// The figures under the first four bars of a chart's row.
pub fn figures(tab: BrowserTab, row: Int) -> Text {
  shown = tab.texts(css(".chart tbody tr:nth-child({row}) .figures"))
  shown[..min(shown.size, 4)].join(" | ")
}

test "the chart shows each person's certain and worst hours, and follows a signature"
    with scenarios, test_tabs {
  play(() => {
    agency = busy_agency()
    tab = agency.director.open_tab("/")
    expect tab.texts(css(".chart .who small")) == ["Designer", "Designer"]
    expect figures(tab, 1) == "10 | 10–45 | 10–33 | 0–8"
    expect figures(tab, 2) == "· | 0–30 | · | 0–6"
    expect tab.texts(css(".chart td:last-child")) == ["1", "1"]
    expect tab.texts(css(".stats dd")) == [
      "30 h",
      "3% of 1,000 h",
      "879 h",
      "Left over even at worst",
      "2 people",
      "First in the week of Mar 8",
    ]

    lose_deal(agency.director, agency.big)
    expect becomes_true(15s, () => figures(tab, 1) == "10 | 10–18 | 10–33 | 0–8")
  })
}

test "a bar's layers are drawn to scale" with scenarios, test_tabs {
  play(() => {
    tab = busy_agency().director.open_tab("/")

    // The chart's top is Mia's 45 hours, of which 10 are certain and 5 are over her 40.
    layers = ["available", "certain", "possible", "excess"].map(name => {
      tab.attribute(css(".chart tr:first-child td:nth-child(3) .bar > .{name}"), "style") else ""
    })

    expect layers == [
      "bottom: 0%; height: 88%;",
      "bottom: 0%; height: 22%;",
      "bottom: 22%; height: 66%;",
      "bottom: 88%; height: 12%;",
    ]
  })
}

test "a bar opens to say what its worst case is made of" with scenarios, test_tabs {
  play(() => {
    tab = busy_agency().director.open_tab("/")
    tab.click("Mia. Week of Mar 15: 10 h certain, 33 h at worst, 40 h available")
    expect tab.is_visible("10 h certain, and 33 h at worst. That leaves 7 h of their 40.")
    expect tab.texts(css(".shares.certain :is(a, b)")) == ["Report", "10 h"]
    expect tab.texts(css(".shares.in_worst_case :is(a, b)")) == ["Small", "8 h", "Build", "15 h"]
    expect tab.texts(css(".shares.left_out :is(a, b)")) == ["Big", "20 h"]
  })
}

test "a bar opens even in the calendar's last chart" with scenarios, test_tabs {
  play(() => {
    director = signed_in("admin")
    _ = hire(director, "Mia")
    tab = director.open_tab("/?from=9999")
    tab.click(css(".chart td:nth-child(3) button"))
    expect tab.is_visible("0 h certain, and 0 h at worst. That leaves 40 h of their 40.")
  })
}

type Column = Int where 0 <= it < chart_weeks

test "any bar of any chart opens its own week" (from: Week, column: Column)
    with scenarios, test_tabs {
  set_time_limit(2m)
  play(() => {
    director = signed_in("admin")
    _ = hire(director, "Mia")
    tab = director.open_tab("/?from={from}")
    heading = copy tab.texts(css(".chart th"))[column + 1]
    tab.click(css(".chart td:nth-child({column + 2}) button"))
    expect tab.texts(css("dialog hgroup p"))
      == ["Week of {heading}, {monday_of(from + column).year}"]
  })
}

test "a team member can reach a bar's weekly hours with the keyboard" with scenarios, test_tabs {
  play(() => {
    tab = busy_agency().mia.open_tab("/")
    bar = "Week of Mar 8: 10 h certain, 45 h at worst, 40 h available"
    expect tab.attribute(css(".chart td:nth-child(3) [data-tip]"), "data-tip") == bar
    for _ in 0..20 {
      if not tab.is_focused(role(:img, bar)) { tab.press("tab") }
    }

    wait(1s)
    expect tab.is_focused(role(:img, bar)) and tab.texts(css("[role=tooltip]")) == [bar]
  })
}

test "whatever has a tooltip can take the focus" with scenarios, test_tabs {
  play(() => {
    agency = busy_agency()
    tab = agency.director.open_tab(
      each("/", "/team", "/proposals", "/proposals/{agency.big}", "/people/{agency.mia_id}")
    )

    expect tab.count(css("[data-tip]:not(button, a, [tabindex='0'])")) == 0
  })
}

test "the chart moves through time, and starts out empty" with scenarios, test_tabs {
  play(() => {
    tab = signed_in("admin").open_tab("/")
    expect tab.is_visible("Nobody has any hours in these weeks.")
    _ = busy_agency()
    tab.click("Four weeks earlier")
    expect tab.is_visible("Feb 1 – Apr 30, 2027") and figures(tab, 1) == "· | · | · | ·"
    tab.click("This week")
    expect tab.texts(css(".chart th"))[1..3] == ["Mar 1", "Mar 8"]
  })
}

test "a team member lands on their own workload, and sees what it's made of"
    with scenarios, test_tabs {
  play(() => {
    agency = busy_agency()
    tab = agency.mia.open_tab("/")
    expect tab.address() == "/people/{agency.mia_id}"
      and tab.texts(css("header nav a")) == ["Workload"]
    expect figures(tab, 1) == "10 | 10–45 | 10–33 | 0–8"
    expect tab.texts(css(".chart .titled > span")) == ["Report", "Big", "Small", "Build"]
    expect tab.texts(css(".share.certain")) == ["10", "10", "10"]
    expect tab.texts(css(".share.in_worst_case")) == ["35", "8", "8", "15"]
    expect tab.texts(css("del.share")) == ["20", "8"]
    expect tab.count(css(".chart a")) == 0
    expect agency.mia.send(Server.workload.team(none)).people.map(it => it.name) == ["Mia"]

    tab.visit("/proposals/{agency.big}")
    expect tab.is_visible("Only account leads and directors can see or change the agency's plan.")
  })
}
