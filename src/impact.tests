import test_tabs { css }
import server/scenarios { wait }
import ./account { signed_in }
import ./decisions { lose_deal }
import ./main { play, span, week }
import ./model { Block, Worker }
import ./people { hire }
import ./random_walk { Few, Sketch, Step, one_of, take_step }
import ./twin { Twin, bars_of }
import ./proposals { pitch }
import ./reservations { reserve }
import ./workload { busy_agency, figures }

test "a proposal's screen charts its people as if it were signed" with scenarios, test_tabs {
  play(() => {
    agency = busy_agency()
    tab = agency.director.open_tab("/proposals/{agency.small}")
    expect tab.texts(css(".chart th"))[1] == "Mar 8"
    expect figures(tab, 1) == "18 | 18–33 | 8 | ·" and figures(tab, 2) == "30 | · | 6 | ·"

    expect tab.texts(css(".relative > span > :last-child")) == ["60 h", "60 h", "15 h"]

    tab.visit("/proposals/{agency.build}")
    expect tab.count(css(".chart tbody tr")) == 1 and figures(tab, 1) == "33 | 8 | · | ·"
  })
}

test "a preview counts an overload in a proposal's third year" with scenarios, test_tabs {
  play(() => {
    director = signed_in("admin")
    (retainer, other, mia) =
      (pitch(director, "Retainer"), pitch(director, "Other"), hire(director, "Mia"))
    reserve(director, retainer, mia, span(0, 104), 30)
    reserve(director, retainer, mia, span(104, 4), 30)
    reserve(director, other, mia, span(104, 3), 20)
    tab = director.open_tab("/proposals/{retainer}")
    expect tab.texts(css(".chart td:last-child")) == ["3"]
    expect tab.count(css(".chart .figures")) == 108
  })
}

test "a reservation says whether it fits as it's typed" with scenarios, test_tabs {
  play(() => {
    agency = busy_agency()
    tab = agency.director.open_tab("/proposals/{pitch(agency.director, "Extra")}")
    tab.click("Reserve hours")
    tab.type("Who", "Mia, Designer")
    tab.type("From the week of", "Mar 15, 2027")
    tab.type("Number of weeks", "2")
    tab.type("Hours each week", "7")
    expect tab.is_visible("Mia has room for this, whatever else is signed.")
    expect tab.texts(css(".strip .figures")) == ["17–40", "7–15"]
    tab.type("Hours each week", "30")
    expect tab.is_visible("This fits, but with other proposals Mia could be over for 1 week.")
    tab.type("Hours each week", "41")
    expect tab.is_visible("Signed, this would put Mia over their hours for 2 weeks.")
  })
}

test "hours aren't said to fit a proposal that's dropped as they're typed"
    with scenarios, test_tabs {
  play(() => {
    agency = busy_agency()
    tab = agency.director.open_tab("/proposals/{agency.build}")
    tab.click("Change Mia's hours, Mar 15 – Mar 19, 2027")
    tab.type("Hours each week", "100")
    expect tab.is_visible("Signed, this would put Mia over their hours for 1 week.")
    lose_deal(agency.director, agency.small)
    wait(15s)
    expect tab.texts(css(".draft-impact .alert")) == []
  })
}

test "hours that are being changed aren't counted twice" with scenarios, test_tabs {
  play(() => {
    agency = busy_agency()
    tab = agency.director.open_tab("/proposals/{agency.build}")
    tab.click("Change Mia's hours, Mar 15 – Mar 19, 2027")
    tab.type("Hours each week", "2")
    expect tab.texts(css(".strip .figures")) == ["20"]
  })
}

// ## Against a model that tries every outcome

// `replaces` picks the line that's being edited, if the hours aren't new.
data Draft { deal: Few, replaces: Few?, wanted: Sketch }

test "a preview shows just the outcomes in which the proposal is signed" (
  rounds: [(Step, Draft); 12],
) with scenarios {
  set_time_limit(5m)
  play(() => {
    var twin = Twin()
    for (step, draft) in rounds {
      take_step(edit twin, :admin, step)
      for deal in twin.model.ids() { check_preview(twin, deal) }
      deal = twin.deal_ids.size - 4 + draft.deal
      was = if draft.replaces is some(n) { one_of(twin.model.deals[deal].blocks, n) } else { none }
      check_draft(twin, deal, was, draft.wanted.as_work(twin.model))
    }
  })
}

test "a third phase's preview has both of those before it signed" with scenarios {
  play(() => {
    twin = Twin.with_third_phases()
    check_preview(twin, 4)
    check_preview(twin, 5)
    check_draft(twin, 5, none, Block { who: :mia, first: 2, weeks: 2, hours: 10 })
  })
}

fn check_preview(twin: Twin, deal: Int) {
  (model, blocks) = (twin.model, twin.model.deals[deal].blocks)
  shown = twin.client(:admin).send(Server.impact.of(twin.deal_ids[deal]))
  expect (shown is none) == (blocks.is_empty() or model.standing(deal) is some(:lost | :dropped))

  Impact { first: first_week, weeks, people } = shown else return
  first = first_week - week(0)
  expect blocks.map(it => it.first).min() == first
    and blocks.all(it => it.first + it.weeks <= first + weeks)

  outcomes = model.outcomes_if([deal], [])
  reserved = Worker.all.filter(who => blocks.any(it => it.who == who))
  expect people.size == reserved.size
  for who in reserved {
    load = people.first_where(it => it.id == twin.worker_ids[Int(who)])
    expect load.map(it => bars_of(it)) == model.bars(outcomes, who, first, weeks)
  }
}

fn check_draft(twin: Twin, deal: Int, was: Block?, wanted: Block) {
  standing = twin.model.standing(deal) else return
  var drafted = copy twin.model
  if was is some(block) and drafted.deals[deal].blocks.find(block) is some(at) {
    _ = drafted.deals[deal].blocks.remove(at)
  }

  drafted.deals[deal].blocks.push(wanted)
  line_id = was.map(block => twin.line(deal, block).id)
  asking = Server.impact.of_draft(twin.deal_ids[deal], line_id, twin.reservation(wanted))
  shown = twin.client(:admin).send(asking)
  bars = drafted.bars(drafted.outcomes_if([deal], []), wanted.who, wanted.first, wanted.weeks)
  expect shown.map(it => bars_of(it))
    == (if standing is :lost | :dropped { none } else { some(bars) })
}
