import test_tabs { css, role }
import server/scenarios { wait }
import ./account { signed_in }
import ./links { standings }
import ./main { play, week }
import ./model { Actor, Worker }
import ./proposals { pitch }
import ./random_walk { Few, Step, take_step }
import ./twin { Twin, bars_of }
import ./workload { Breakdown, busy_agency, figures }

test "supposing a signature drops its alternatives from the chart, and records nothing"
    with scenarios, test_tabs {
  play(() => {
    agency = busy_agency()
    tab = agency.director.open_tab("/")
    tab.type("What if we sign", "build")
    tab.click(role(:option, "Acme: Build"))
    expect figures(tab, 1) == "10 | 18 | 33 | 8" and figures(tab, 2) == "· | 30 | · | 6"
    expect tab.count(css(".bar > .overbooked")) == 1
    tab.click("Mia. Week of Mar 8: 18 h certain, 18 h at worst, 40 h available")
    expect tab.texts(css(".shares :is(a, b)")) == ["Report", "10 h", "Small", "8 h"]
    tab.click("Close")
    expect standings(agency.director)
      == ["Report signed", "Big open", "Gone lost", "Small open", "Build open"]

    tab.click("Back to the real plan")
    tab.type("and lose", "small")
    tab.click(role(:option, "Acme: Small"))
    expect figures(tab, 1) == "10 | 10–45 | 10–30 | ·"
  })
}

test "a second pick doesn't replace one that the server hasn't answered" with scenarios, test_tabs {
  play(() => {
    agency = busy_agency()
    tab = agency.director.open_tab("/")
    tab.set_network(:offline)
    for title in ["Big", "Build"] {
      tab.type("and lose", title)
      tab.click(role(:option, "Acme: {title}"))
    }

    tab.set_network(:ok)
    wait(15s)
    expect figures(tab, 1) == "10 | 10–18 | 10–18 | 0–8"
  })
}

// A deal is picked in one of the fields. If it has been already, that field's last is taken back.
data Press { deal: Few, is_signed: Bool, is_answered: Bool }

test "what's supposed is just what was picked, however late the answers come" (presses: [Press; 6])
    with scenarios, test_tabs {
  set_time_limit(2m)
  play(() => {
    director = signed_in("admin")
    ids = List.filled_by(4, deal => pitch(director, "Deal {deal}"))
    tab = director.open_tab("/")
    var picked = List<Press>(), answered = List<Press>()
    for press in presses {
      // What has been taken back is only offered again once the server has answered.
      is_picked = picked.any(it => it.deal == press.deal)
      if not is_picked and answered.any(it => it.deal == press.deal) { continue }
      tab.set_network(:offline)
      field = if press.is_signed { "What if we sign" } else { "and lose" }
      if is_picked {
        tab.press_in(field, "backspace")
        if picked.find_last_where(it => it.is_signed == press.is_signed) is some(at) {
          _ = picked.remove(at)
        }
      } else {
        tab.type(field, "Deal {press.deal}")
        tab.click(role(:option, "Acme: Deal {press.deal}"))
        picked.push(press)
      }

      if press.is_answered {
        tab.set_network(:ok)
        wait(15s)
        answered = picked
      }
    }

    tab.set_network(:ok)
    wait(15s)
    fields = [("signed", true), ("lost", false)].filter_map(((name, is_signed)) => {
      chosen = picked.filter(it => it.is_signed == is_signed).map(it => ids[it.deal])
      if chosen.is_empty() { none } else { some(Text("{name}={chosen.join("%2C")}")) }
    })

    // The address has the fields in whichever order they were first used.
    address = tab.address()
    in_address = (address.cut('?').1 else "").split('&').list().filter(it => not it.is_empty())
    expect in_address.map(it => Text(it)).sorted() == fields.sorted()
  })
}

test "two alternatives can't be supposed signed together" with scenarios, test_tabs {
  play(() => {
    agency = busy_agency()
    tab = agency.director.open_tab("/?signed={agency.big},{agency.build},nonsense")
    expect figures(tab, 1) == "10 | 45 | 30 | ·"
    picked =
      agency.director.send(Server.what_if.picks(WhatIf { signed: [agency.big, agency.build] }))
    expect picked.signed.map(it => it.label) == ["Acme: Big"] and picked.open.is_empty()
  })
}

test "a team member can't probe the plan by supposing" with scenarios {
  play(() => {
    agency = busy_agency()
    probe = WhatIf { lost: [agency.big] }
    expect agency.mia.send(Server.workload.team(none, probe)) fails e and e.kind is :forbidden
    expect agency.mia.send(Server.workload.of(agency.mia_id, none, probe)) fails e
      and e.kind is :forbidden
  })
}

// ## Against a model that tries every outcome

type Supposed = List<Few> where it.size <= 3

test "a supposition's charts show just the outcomes in which it comes true" (
  rounds: [(Step, Supposed, Supposed); 12],
) with scenarios {
  set_time_limit(5m)
  play(() => {
    var twin = Twin()
    for (step, signed, lost) in rounds {
      take_step(edit twin, :admin, step)
      newest = twin.deal_ids.size - 4
      check_supposing(twin, signed.map(n => newest + n), lost.map(n => newest + n))
    }
  })
}

test "so do those of each way to suppose two signatures and a loss" with scenarios {
  play(() => {
    twin = Twin.with_third_phases()
    for first in 0..6 {
      for second in 0..6 {
        check_supposing(twin, [first, second], [])
        for lost in 0..6 { check_supposing(twin, [first, second], [lost]) }
      }
    }
  })
}

fn check_supposing(twin: Twin, signed: [Int], lost: [Int]) {
  (model, reader, ids) = (twin.model, twin.client(:admin), twin.deal_ids)
  what_if = WhatIf { signed: signed.map(deal => ids[deal]), lost: lost.map(deal => ids[deal]) }
  outcomes = model.outcomes_if(signed, lost)
  team = reader.send(Server.workload.team(none, what_if)).people
  for who in Worker.all {
    (id, bars) = (twin.worker_ids[Int(who)], model.bars(outcomes, who, model.this_week, 13))
    breakdown = reader.send(Server.workload.of(id, none, what_if))
    expect bars_of(breakdown.load) == bars
    check_shares(breakdown, outcomes.map(outcome => outcome.map(deal => ids[deal])))

    is_idle = bars.all(it => it.available == 0 and it.worst == 0)
    expect team.first_where(it => it.id == id).map(load => bars_of(load))
      == (if is_idle { none } else { some(bars) })
  }

  // What's left to suppose is whatever could still go either way.
  undecided = model.ids().filter(deal => 0 < outcomes.count(it => it.has(deal)) < outcomes.size)
  offered = reader.send(Server.what_if.picks(what_if)).open
  expect offered.map(it => it.id).sorted() == undecided.map(deal => ids[deal])
}

// What a bar is said to be made of adds up to it, and could all be signed together.
fn check_shares(breakdown: Breakdown, outcomes: [List<Text>]) {
  for bar in breakdown.load.weeks {
    counted = breakdown.engagements.flat_map(engagement => {
      engagement.shares
        .filter(it => it.week == bar.week and it.weight is not :left_out)
        .map(share => (engagement.id, share))
    })

    expect counted.sum(((_, it)) => if it.weight is :certain { it.hours } else { 0 }) == bar.certain
    expect counted.sum(((_, it)) => it.hours) == bar.worst
    expect outcomes.any(signed => counted.all(((id, _)) => signed.has(id)))
  }
}
