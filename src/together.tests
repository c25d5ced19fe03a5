// What happens when changes arrive together. Each race is run in many orders.
import calls { Edit, Seen }
import tasks
import test_tabs { css }
import server/scenarios { Reply, TestClient, power_loss, start, wait }
import ./account { signed_in }
import ./decisions { deal_of, sign_deal }
import ./hours
import ./links { Link, pitch_linked, standings }
import ./main { play, span, week }
import ./people { invited }
import ./proposal { Reservation }
import ./proposals { pitch }
import ./reservations { hire, reserve, revise }
import ./workload { busy_agency, figures }

fn signing(director: TestClient, id: Str) -> calls.ExportCall<()> {
  Server.decisions.sign(Seen.of(deal_of(director, id)))
}

// Sends the calls at once, and returns how many were accepted. The others have to be refused with a
// reason, and not by a broken rule.
fn accepted<T: Owned + Copy>(racers: [(TestClient, calls.ExportCall<T>)]) -> Int {
  replies = tasks.map_index(racers.size, i => racers[i].0.post_call(racers[i].1))
  expect replies.all(reply => reply.status() < 500)
  replies.count(reply => reply.status() < 300)
}

fn certain_in_first_week(director: TestClient, person_id: Str) -> Int {
  director.send(Server.workload.of(person_id, none)).load.weeks[0].certain
}

test "of four deals that are signed at once, just the two that fit go through" with scenarios {
  play(() => simulate(only: [], () => {
    directors = [signed_in("admin"), invited("dee", :director).0]
    mia = hire(directors[0], "Mia")
    racers = List.filled_by(4, n => {
      id = pitch(directors[0], "Deal {n}")
      reserve(directors[0], id, mia, span(0, 2), 15)
      (directors[n % 2], signing(directors[0], id))
    })

    expect accepted(racers) == 2 and certain_in_first_week(directors[0], mia) == 30
  }))
}

test "a signature, a cut in hours and more signed work can't all use the same spare hours"
    with scenarios {
  play(() => simulate(only: [], () => {
    (first, (second, _)) = (signed_in("admin"), invited("dee", :director))
    (mia, running, new) = (hire(first, "Mia"), pitch(first, "Running"), pitch(first, "New"))
    reserve(first, running, mia, span(0, 2), 20)
    reserve(first, new, mia, span(0, 2), 15)
    sign_deal(first, running)
    contract = Seen.of(first.send(Server.hours.of(mia)).contract)
    more = Reservation { person_id: mia, span: span(0, 1), hours: 15 }
    expect accepted([
      (copy first, signing(first, new)),
      (copy second, Server.hours.set_weekly(mia, contract, week(0), 25)),
      (copy second, Server.reservations.add(running, more)),
    ]) == 1
  }))
}

test "of two alternatives that are signed at once, one is dropped" with scenarios {
  play(() => simulate(only: [], () => {
    (first, (second, _)) = (signed_in("admin"), invited("dee", :director))
    a = pitch(first, "A")
    b = pitch_linked(first, "B", :alternative, a)
    expect accepted([(copy first, signing(first, a)), (copy second, signing(second, b))]) == 1
    expect standings(first) == ["A signed", "B dropped"]
      or standings(first) == ["A dropped", "B signed"]
  }))
}

test "a phase isn't signed while the one before it is being reopened" with scenarios {
  play(() => simulate(only: [], () => {
    (first, (second, _)) = (signed_in("admin"), invited("dee", :director))
    a = pitch(first, "A")
    b = pitch_linked(first, "B", :later_phase, a)
    sign_deal(first, a)
    reopening = Server.decisions.reopen(Seen.of(deal_of(first, a)))
    expect accepted([(copy first, reopening), (copy second, signing(second, b))]) == 1
    expect standings(first) == ["A signed", "B signed"] or standings(first) == ["A open", "B open"]
  }))
}

test "two leads can't make their proposals follow each other" with scenarios {
  play(() => simulate(only: [], () => {
    ((ann, _), (bo, _)) = (invited("ann", :lead), invited("bo", :lead))
    (a, b) = (pitch(ann, "A"), pitch(bo, "B"))
    expect accepted([
      (ann, Server.links.change(a, Edit.of(Link {}, Link { kind: :later_phase, other_id: b }))),
      (bo, Server.links.change(b, Edit.of(Link {}, Link { kind: :later_phase, other_id: a }))),
    ]) == 1
  }))
}

test "hours are reserved once, whatever the network does" with scenarios, test_tabs {
  play(() => {
    director = signed_in("admin")
    (site, _) = (pitch(director, "Site"), hire(director, "Mia"))
    tab = director.open_tab("/proposals/{site}")
    tab.click("Reserve hours")
    tab.type("Who", "Mia, Designer")
    tab.set_network(each(:lost_request(1), :lost_reply(1), :repeat(5s)))
    tab.click("Reserve")
    wait(45s)
    expect tab.texts(css(".timeline")) == ["Mar 8 – Apr 2, 2027"] and tab.count(css("dialog")) == 0
  })
}

test "a signature, and what it dropped, outlast a power cut" with scenarios, test_tabs {
  play(() => {
    agency = busy_agency()
    revise(agency.director, agency.big, it => { it.hours = 15 })
    sign_deal(agency.director, agency.big)
    power_loss()
    start([])
    expect figures(agency.director.open_tab("/"), 1) == "10 | 40 | 25 | ·"
    expect standings(agency.director)[3..] == ["Small dropped", "Build dropped"]
  })
}
