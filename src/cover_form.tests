// The form that finds cover for one reservation.
import test_tabs { BrowserTab, css }
import server/scenarios { wait }
import ../share/weeks { Span }
import ./decisions { sign_deal }
import ./hours { take_off }
import ./main { pass_weeks, play, span, week }
import ./people { disable, invited }
import ./proposal { Hours }
import ./reservations { reserve, revise, staffing }
import ./studio { Studio }
import ./substitutes { report_among_colleagues }

// Each row of the list that has this label, such as "Raj Designer 30 / 24 Free".
pub fn rows(tab: BrowserTab, label: Str = "Cover") -> List<Text> {
  cells = tab.texts(css("table[aria-label='{label}'] td"))
  cells.chunks(4).map(it => "{it[0]} {it[1]} / {it[2]} {it[3]}")
}

// The first and last weeks and the hours that the form has.
fn choices(tab: BrowserTab) -> Text {
  weeks =
    ["From the week of", "To the week of"].map(it => (tab.value(it).to_int() else never) - week(0))
  "{tab.value("Hours each week")} h {weeks[0]}-{weeks[1]}"
}

test "the list follows the form and other people's changes, and saving passes the hours"
    with scenarios, test_tabs {
  play(() => {
    studio = Studio()
    report = report_among_colleagues(studio)
    tab = studio.director.open_tab("/proposals/{report}")
    tab.click("Find cover for Mia's hours, Mar 8 – Apr 16, 2027")
    expect choices(tab) == "24 h 1-6"
    tab.type("From the week of", "Mar 22, 2027")
    tab.type("To the week of", "Mar 29, 2027")
    expect rows(tab) == [
      "Raj Designer 30 / 24 Free",
      "Sue designer 24 / 20 At risk",
      "Tom Designer 16 / 16 No room",
      "Wes Writer 40 / 40 Free",
    ]

    tab.click("Pass the hours")
    expect tab.is_visible("Choose someone to take the hours.")
    tab.click("Cover: Sue")
    tab.type("Hours each week", "8")
    disable(studio.director, studio.sue)
    _ = studio.open("Epic", studio.raj, span(4, 1), 35)
    wait(15s)
    expect rows(tab)
      == ["Tom Designer 16 / 16 Free", "Raj Designer 30 / -5 At risk", "Wes Writer 40 / 40 Free"]
    expect tab.is_visible("Sue is chosen, but can't take hours in these weeks.")
    tab.click("Pass the hours")
    expect tab.is_visible("Sue has been disabled. Choose someone else.")

    tab.click("Cover: Raj")
    tab.click("Pass the hours")
    expect tab.count(css("dialog")) == 0 and tab.is_visible("144 h in all")
    expect staffing(studio.director, report)
      == ["Mia 24 h 1-2", "Mia 16 h 3-4", "Raj 8 h 3-4", "Mia 24 h 5-6"]
  })
}

test "the form offers only the weeks that haven't passed" with scenarios, test_tabs {
  play(() => {
    studio = Studio()
    take_off(studio.director, studio.raj, span(1, 1))
    report = studio.signed("Report", studio.mia, span(0, 6), 24)
    pass_weeks(2)
    tab = studio.director.open_tab("/proposals/{report}")
    tab.click("Find cover for Mia's hours, Mar 1 – Apr 9, 2027")
    expect choices(tab) == "24 h 2-5" and tab.count(css("dialog option")) == 2 * 4
    expect rows(tab)[0] == "Raj Designer 40 / 40 Free"
    tab.click("Cover: Raj")
    for (typed, words) in [
      ("0", "Enter a whole number of hours, from 1 to 168."),
      ("25", "The reservation only has 24 h a week to pass on."),
    ] {
      tab.type("Hours each week", typed)
      tab.click("Pass the hours")
      expect tab.has_text(css("dialog"), words)
    }

    tab.type("Hours each week", "24")
    tab.click("Pass the hours")
    expect staffing(studio.director, report) == ["Mia 24 h 0-1", "Raj 24 h 2-5"]
    expect tab.count(css("[aria-label^='Find cover for Mia']")) == 0
    expect tab.count(css("[aria-label^='Find cover for Raj']")) == 1
  })
}

test "a warning's form starts with the clashes, and a lead can't pass hours once they're signed"
    with scenarios, test_tabs {
  play(() => {
    studio = Studio()
    film = studio.open("Film", studio.mia, span(1, 6), 20)
    for at in [2, 4] { _ = studio.signed("Site", studio.mia, span(at, 1), 30) }
    others = invited("Bo", :lead).0.open_tab("/proposals/{film}")
    expect others.count(css(".obstacles li")) == 1 and not others.screen().contains("Find cover")

    tab = studio.ann.open_tab("/proposals/{film}")
    tab.click("Find cover for Mia")
    expect choices(tab) == "20 h 2-4"
    tab.click("Cover: Raj")
    tab.click("Pass the hours")
    expect staffing(studio.director, film) == ["Mia 20 h 1-1", "Raj 20 h 2-4", "Mia 20 h 5-6"]

    tab.click("Find cover for Mia's hours, Apr 5 – Apr 16, 2027")
    tab.type("Hours each week", "12")
    tab.click("Cover: Tom")
    sign_deal(studio.director, film)
    wait(each(0s, 15s))
    tab.click("Pass the hours")
    expect tab.texts(css(".form-error"))
      == ["It's been signed, so only a director can change its hours."]
    expect choices(tab) == "12 h 5-6" and tab.is_visible("Tom is chosen.")
    expect staffing(studio.director, film).size == 3
  })
}

test "a warning offers cover only for a reservation that clashes this week or later"
    with scenarios, test_tabs {
  play(() => {
    studio = Studio()
    film = studio.open("Film", studio.mia, span(0, 9), 5)
    work: List<(Text, Span, Hours)> = [
      (studio.mia, span(0, 1), 50),
      (studio.mia, span(2, 2), 45),
      (studio.raj, span(0, 2), 50),
      (studio.tom, span(0, 1), 50),
      (studio.tom, span(1, 3), 10),
      (studio.tom, span(5, 1), 41),
      (studio.tom, span(7, 2), 42),
    ]

    for (person_id, weeks, hours) in work { reserve(studio.ann, film, person_id, weeks, hours) }
    pass_weeks(3)
    tab = studio.ann.open_tab("/proposals/{film}")
    expect tab.count(css(".obstacles li")) == 3 and tab.count(css(".obstacles button")) == 2
    tab.click("Find cover for Mia")
    expect choices(tab) == "5 h 3-3"
    tab.click("Cancel")
    tab.click("Find cover for Tom")
    expect choices(tab) == "41 h 5-5"
  })
}

test "the last week is never before the first" with scenarios, test_tabs {
  play(() => {
    studio = Studio()
    tab = studio.ann.open_tab("/proposals/{studio.open("Film", studio.mia, span(1, 6), 20)}")
    tab.click("Find cover for Mia's hours, Mar 8 – Apr 16, 2027")
    tab.type("To the week of", "Mar 15, 2027")
    tab.type("From the week of", "Mar 29, 2027")
    expect choices(tab) == "20 h 4-4"
    tab.type("To the week of", "Mar 22, 2027")
    expect choices(tab) == "20 h 3-3"
  })
}

test "a pass is refused once its reservation has changed or gone, and the choices stay"
    with scenarios, test_tabs {
  play(() => {
    studio = Studio()
    film = studio.open("Film", studio.mia, span(1, 6), 20)
    tab = studio.ann.open_tab("/proposals/{film}")
    tab.click("Find cover for Mia's hours, Mar 8 – Apr 16, 2027")
    tab.type("From the week of", "Apr 5, 2027")
    tab.click("Cover: Raj")
    is_gone = each(false, true)
    if is_gone {
      studio.pass(film, studio.tom, span(1, 6), 20)
    } else {
      revise(studio.director, film, it => { it.hours = 30 })
    }

    wait(each(0s, 15s))
    tab.click("Pass the hours")
    expect tab.has_text(css(".form-error"), if is_gone { "passed on" } else { "changed" })
    expect choices(tab) == "20 h 5-6" and tab.is_visible("Raj is chosen.")
    expect staffing(studio.director, film)
      == [if is_gone { "Tom 20 h 1-6" } else { "Mia 30 h 1-6" }]

    if is_gone { return }
    tab.click("Pass the hours")
    expect staffing(studio.director, film) == ["Mia 30 h 1-4", "Mia 10 h 5-6", "Raj 20 h 5-6"]
  })
}

test "hours are passed on once, whatever the network does" with scenarios, test_tabs {
  play(() => {
    studio = Studio()
    film = studio.open("Film", studio.mia, span(1, 6), 20)
    tab = studio.ann.open_tab("/proposals/{film}")
    tab.click("Find cover for Mia's hours, Mar 8 – Apr 16, 2027")
    tab.type("Hours each week", "5")
    tab.click("Cover: Raj")
    tab.set_network(each(:lost_request(1), :lost_reply(1), :repeat(5s)))
    tab.click("Pass the hours")
    wait(45s)
    expect staffing(studio.director, film) == ["Mia 15 h 1-6", "Raj 5 h 1-6"]
      and tab.count(css("dialog")) == 0
  })
}
