// What happens when changes arrive together. A race takes `Lags`, so that it's run with many
// generated timings, and in another order of tasks for each.
import calls { Seen }
import tasks
import test_tabs { css }
import server/scenarios { Call, Reply, TestClient, power_loss, start, wait }
import ./account { signed_in }
import ./decisions { deal_of, sign_deal }
import ./hours
import ./links { Link, pitch_linked, relinking, standings }
import ./main { play, span, week }
import ./people { Newcomer, full_timer, hire, invited }
import ./proposal { Reservation, Status }
import ./proposals { pitch }
import ./reservations { reserve, revise, staffing }
import ./model { Actor, Block, Change, Model, Part, Relief }
import ./random_walk { Step, take_step }
import ./studio { Studio }
import ./twin { Picture, Twin, is_accepted, picture_of }
import ./workload { busy_agency, figures, load }

fn signing(director: TestClient, id: Str) -> calls.ExportCall<()> {
  Server.decisions.sign(Seen.of(deal_of(director, id)))
}

// How many milliseconds late each racer is.
type Lag = Int where 0 <= it <= 3
type Lags = [Lag; 4]

fn send_together(lags: Lags, requests: [Call]) -> List<Reply> {
  simulate(only: [], () => tasks.map_index(requests.size, i => {
    wait(1ms * lags[i])
    requests[i].send()
  }))
}

// Sends the calls at once, and returns how many were accepted. The others have to be refused with a
// reason, and not by a broken rule.
fn accepted<T: Owned + Copy>(lags: Lags, racers: [(TestClient, calls.ExportCall<T>)]) -> Int {
  send_together(lags, racers.map(((client, call)) => client.new_call(call))).count(is_accepted)
}

test "of four deals that are signed at once, just the two that fit go through" (lags: Lags)
    with scenarios {
  play(() => {
    directors = [signed_in("admin"), invited("dee", :director).0]
    mia = hire(directors[0], "Mia")
    racers = List.filled_by(4, n => {
      id = pitch(directors[0], "Deal {n}")
      reserve(directors[0], id, mia, span(0, 2), 15)
      (directors[n % 2], signing(directors[0], id))
    })

    expect accepted(lags, racers) == 2 and load(directors[0], mia, span(0, 1)) == "30-60"
  })
}

test "a signature, a cut in hours and more signed work can't all use the same spare hours" (
  lags: Lags,
) with scenarios {
  play(() => {
    (first, (second, _)) = (signed_in("admin"), invited("dee", :director))
    (mia, running, new) = (hire(first, "Mia"), pitch(first, "Running"), pitch(first, "New"))
    reserve(first, running, mia, span(0, 2), 20)
    reserve(first, new, mia, span(0, 2), 15)
    sign_deal(first, running)
    contract = Seen.of(first.send(Server.hours.of(mia)).contract)
    more = Reservation { person_id: mia, span: span(0, 1), hours: 15 }
    expect accepted(lags, [
      (copy first, signing(first, new)),
      (copy second, Server.hours.set_weekly(mia, contract, week(0), 25)),
      (copy second, Server.reservations.add(running, more)),
    ]) == 1
  })
}

test "of two passes to one person at once, just the one that fits is saved" (lags: Lags)
    with scenarios {
  play(() => {
    studio = Studio()
    (directors, people) =
      ([copy studio.director, invited("dee", :director).0], [copy studio.mia, copy studio.sue])
    projects = people.map(id => studio.signed("Project", id, span(1, 1), 24))
    replies = send_together(lags, List.filled_by(2, n => {
      directors[n].new_call(studio.passing(projects[n], studio.raj, span(1, 1), 24))
    }))

    expect replies.count(is_accepted) == 1
    loser = if is_accepted(replies[0]) { 1 } else { 0 }
    expect replies[loser].contains(
      "Raj would have 48 h of signed work in the week of Mar 8, 2027, but only 40 h"
    )
    expect staffing(studio.director, projects[loser]) == ["{["Mia", "Sue"][loser]} 24 h 1-1"]
    expect staffing(studio.director, projects[1 - loser]) == ["Raj 24 h 1-1"]
  })
}

test "of two alternatives that are signed at once, one is dropped" (lags: Lags) with scenarios {
  play(() => {
    (first, (second, _)) = (signed_in("admin"), invited("dee", :director))
    a = pitch(first, "A")
    b = pitch_linked(first, "B", :alternative, a)
    expect accepted(lags, [(copy first, signing(first, a)), (copy second, signing(second, b))]) == 1
    expect standings(first) == ["A signed", "B dropped"]
      or standings(first) == ["A dropped", "B signed"]
  })
}

test "a phase isn't signed while the one before it is being reopened" (lags: Lags) with scenarios {
  play(() => {
    (first, (second, _)) = (signed_in("admin"), invited("dee", :director))
    a = pitch(first, "A")
    b = pitch_linked(first, "B", :later_phase, a)
    sign_deal(first, a)
    reopening = Server.decisions.reopen(Seen.of(deal_of(first, a)))
    expect accepted(lags, [(copy first, reopening), (copy second, signing(second, b))]) == 1
    expect standings(first) == ["A signed", "B signed"] or standings(first) == ["A open", "B open"]
  })
}

test "two leads can't make their proposals follow each other" (lags: Lags) with scenarios {
  play(() => {
    ((ann, _), (bo, _)) = (invited("ann", :lead), invited("bo", :lead))
    (a, b) = (pitch(ann, "A"), pitch(bo, "B"))
    expect accepted(lags, [
      (copy ann, relinking(ann, a, Link { kind: :later_phase, other_id: b })),
      (copy bo, relinking(bo, b, Link { kind: :later_phase, other_id: a })),
    ]) == 1
  })
}

test "an alternative is chosen before it stops following a phase, or else is refused" (lags: Lags)
    with scenarios {
  play(() => {
    ((ann, _), director) = (invited("ann", :lead), signed_in("admin"))
    study = pitch(ann, "Study")
    (small, logo) = (
      pitch_linked(ann, "Small", :later_phase, study),
      pitch_linked(ann, "Logo", :later_phase, study),
    )
    expect accepted(lags, [
      (copy ann, relinking(ann, small, Link { kind: :alternative, other_id: logo })),
      (copy director, relinking(director, logo, Link {})),
    ]) == 1

    expect ann.send(Server.decisions.outlook(small)).waits_for == "Study"
  })
}

test "two directors can't both take the other's place away" (lags: Lags, disables: [Bool; 2])
    with scenarios {
  play(() => {
    (first, (second, second_id)) = (signed_in("admin"), invited("dee", :director))
    (directors, targets) = ([copy first, second], [second_id, first.send(Server.account.me()).id])
    replies = send_together(
      lags,
      List.filled_by(
        2,
        n => directors[n].new_call(
          if disables[n] {
            Server.people.set_disabled(targets[n], true)
          } else {
            Server.people.set_role(targets[n], :lead)
          }
        ),
      ),
    )

    statuses = replies.map(reply => reply.status()).sorted()
    expect statuses[0] == 200 and statuses[1] is 401 | 403
  })
}

test "of two invitations to one address at once, just one is saved, and all of it" (lags: Lags)
    with scenarios {
  play(() => {
    (first, (second, _)) = (signed_in("admin"), invited("dee", :director))
    part_timer = Newcomer { name: "Cy Rae", job: "", weekly_hours: 24 }
    expect accepted(lags, [
      (copy first, Server.people.invite(full_timer("Cy Ray"), "cy@example.com", :lead)),
      (second, Server.people.invite(part_timer, "CY@example.com", :member)),
    ]) == 1

    added = first.send(Server.people.list())
      .filter(it => it.name.starts_with("Cy"))
      .map(it => "{it.name} {it.weekly_hours} {it.account?.role.name else ""}")
    expect added == ["Cy Ray 40 lead"] or added == ["Cy Rae 24 member"]
  })
}

test "hours are reserved once, whatever the network does" with scenarios, test_tabs {
  play(() => {
    director = signed_in("admin")
    (site, _) = (pitch(director, "Site"), hire(director, "Mia"))
    tab = director.open_tab("/proposals/{site}")
    tab.click("Reserve hours")
    tab.type("Who", "Mia, Designer")
    tab.set_network(each(:lost_request(1), :lost_reply(1), :repeat(5s)))
    tab.click("Reserve")
    wait(45s)
    expect tab.texts(css(".timeline")) == ["Mar 8 – Apr 2, 2027"] and tab.count(css("dialog")) == 0
  })
}

test "a signature, and what it dropped, outlast a power cut" with scenarios, test_tabs {
  play(() => {
    agency = busy_agency()
    revise(agency.director, agency.big, it => { it.hours = 15 })
    sign_deal(agency.director, agency.big)
    power_loss()
    start([])
    expect figures(agency.director.open_tab("/"), 1) == "10 | 40 | 25 | ·"
    expect standings(agency.director)[3..] == ["Small dropped", "Build dropped"]
  })
}

// ## Against a model that takes them one at a time

// `is_stale` says that it was refused because what its sender saw had changed.
data Run { actor: Actor, change: Change, was_accepted: Bool, is_stale: Bool }

// Sends the changes at once, and returns which were accepted. Some order of them has to give the
// model those answers, and leave it showing what the server does.
fn race(twin: Twin, lags: Lags, racers: [(Actor, Change)]) -> List<Bool> {
  replies = send_together(lags, racers.map(((actor, change)) => twin.request(actor, change)))
  runs = List.filled_by(racers.size, i => Run {
    actor: racers[i].0,
    change: racers[i].1,
    was_accepted: is_accepted(replies[i]),
    is_stale: replies[i].contains("changed_elsewhere"),
  })

  expect has_an_order(twin.model, runs, twin.picture(), has_changed: false)
  runs.map(run => run.was_accepted)
}

fn has_an_order(model: Model, runs: [Run], shown: Picture, has_changed: Bool) -> Bool {
  if runs.is_empty() { return picture_of(model) == shown }
  for at, run in runs {
    (next, rest) = (model.after(run.actor, run.change), runs[..at] + runs[at + 1..])
    could_be_next = if run.was_accepted {
      next is some(changed) and has_an_order(changed, rest, shown, has_changed: true)
    } else {
      (if run.is_stale { has_changed } else { next is none })
        and has_an_order(model, rest, shown, has_changed)
    }

    if could_be_next { return true }
  }

  false
}

test "a signature and time off can't both take the same week" (lags: Lags) with scenarios {
  play(() => {
    short_week = Block { who: :mia, first: 2, weeks: 1, hours: 30 }
    made = race(Twin(), lags, [(:admin, :decide(1, :signed)), (:dee, :add_time_off(short_week))])
    expect made == [true, false] or made == [false, true]
  })
}

test "time off isn't saved without its cover when something else takes the hours" (lags: Lags)
    with scenarios {
  play(() => {
    was = Block { who: :mia, first: 1, weeks: 2, hours: 20 }
    away = Block { who: :mia, first: 2, weeks: 1, hours: 0 }
    rival = each(
      Change.reserve(0, Block { who: :raj, first: 2, weeks: 1, hours: 30 }),
      Change.set_hours(:raj, 2, 10),
      Change.revise(0, was, Block { ..was, hours: 25 }),
      Change.decide(0, :open),
    )
    made = race(Twin(), lags, [
      (:admin, :cover_time_off(away, [Relief { deal: 0, was, who: :raj, hours: 20 }])),
      (:dee, rival),
    ])

    expect made == [true, false] or made == [false, true]
  })
}

test "signed work isn't moved into weeks that are being taken away" (lags: Lags) with scenarios {
  play(() => {
    made = race(Twin(), lags, [
      (:admin, :move(0, start: 4, moves_past: false)),
      (:dee, :add_time_off(Block { who: :mia, first: 4, weeks: 1, hours: 0 })),
      (:dee, :set_hours(:mia, 5, 10)),
    ])

    expect made == [true, false, false] or made == [false, true, true]
  })
}

test "a deal isn't signed for dates that its lead is moving" (lags: Lags) with scenarios {
  play(() => {
    made = race(Twin(), lags, [
      (:ann, :move(1, start: 2, moves_past: false)),
      (:dee, :decide(1, :signed)),
    ])
    expect made == [true, false] or made == [false, true]
  })
}

test "phases move before a change to any of them, or else nothing moves" (lags: Lags)
    with scenarios {
  play(() => {
    was = Block { who: :mia, first: 1, weeks: 2, hours: 30 }
    rival = each(
      Change.revise(4, was, Block { ..was, hours: 25 }),
      Change.move_with_phases(3, start: 2, moves_past: false),
      Change.decide(5, :lost),
    )
    made = race(Twin.with_third_phases(), lags, [
      (:bo, :move_with_phases(2, start: 3, moves_past: false)),
      (:dee, rival),
    ])
    expect made == [true, false] or made == [false, true]
  })
}

test "a lead's move comes before a phase is handed over, or else is refused" (lags: Lags)
    with scenarios {
  play(() => {
    made = race(Twin(), lags, [
      (:bo, :move_with_phases(2, start: 3, moves_past: false)),
      (:dee, :hand_over(3, :ann)),
    ])
    expect made[1]
  })
}

test "a lead's pass comes before a signature or another pass, or else is refused" (lags: Lags)
    with scenarios {
  play(() => {
    was = Block { who: :mia, first: 1, weeks: 2, hours: 20 }
    passing: Change = :pass(1, was, Block { who: :raj, first: 2, weeks: 1, hours: 5 })
    made = race(Twin(), lags, [(:ann, passing), (:dee, each(passing, Change.decide(1, :signed)))])
    expect made == [true, false] or made == [false, true]
  })
}

test "someone is chosen for a reservation before they're disabled, or else not at all" (lags: Lags)
    with scenarios {
  play(() => {
    was = Block { who: :mia, first: 1, weeks: 2, hours: 20 }
    wanted = Block { ..was, who: :raj }
    choosing =
      each(Change.reserve(1, wanted), Change.revise(1, was, wanted), Change.pass(1, was, wanted))
    made = race(Twin(), lags, [(:ann, choosing), (:dee, :set_raj_disabled(true))])
    expect made[1]
  })
}

test "a lead's new title or client comes before a decision, or else is refused" (lags: Lags)
    with scenarios {
  play(() => {
    made = race(Twin(), lags, [
      (:ann, :describe(1, each(Part.title, Part.client))),
      (:dee, :decide(1, each(Status.signed, Status.lost))),
    ])

    // A director who was shown the old name is asked again.
    expect made == [true, false] or made == [false, true]
  })
}

test "a proposal is handed over to one lead, or else deleted by its old one" (lags: Lags)
    with scenarios {
  play(() => {
    made = race(Twin(), lags, [
      (:admin, :hand_over(1, :bo)), (:dee, :hand_over(1, :dee)), (:ann, :delete(1)),
    ])
    expect made.count(it => it) == 1
  })
}

test "a lead's edit comes before they lose the proposal or their role, or else is refused" (
  lags: Lags,
) with scenarios {
  play(() => {
    more = Block { who: :raj, first: 3, weeks: 1, hours: 10 }
    made = race(Twin(), lags, [
      (:ann, :reserve(1, more)),
      (:bo, :reserve(2, more)),
      (:admin, :hand_over(1, :dee)),
      (:dee, :set_is_lead(:bo, false)),
    ])

    expect made[2..] == [true, true]
  })
}

test "any changes that arrive together have the effect of some order of them" (
  before: [Step; 4],
  together: [(Actor, Step); 4],
  lags: Lags,
) with scenarios {
  set_time_limit(5m)
  play(() => {
    var twin = Twin()
    for step in before { take_step(edit twin, :admin, step) }

    // Each racer could have been made alone, by whoever was drawn or else by a director.
    racers = together.filter_map(((actor, step)) => {
      change = try step.as_change(twin.model)
      sender = try [actor, Actor.dee].first_where(it => twin.model.after(it, change) is not none)
      (sender, change)
    })

    _ = race(twin, lags, racers)
  })
}
