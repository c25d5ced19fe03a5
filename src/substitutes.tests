import server/scenarios
import ./hours { take_off }
import ./links { pitch_linked }
import ./main { play, span }
import ./model { Block }
import ./random_walk { Few, Portion, Step, one_of, take_step }
import ./reservations { lines, reserve, staffing }
import ./studio { Studio }
import ./twin { Twin }
import ./people { disable }

// Cover for the proposal's earliest reservation.
fn need(studio: Studio, proposal_id: Str, weeks: Span, hours: Hours) -> Need {
  Need { proposal_id, line_id: lines(studio.director, proposal_id)[0].id, span: weeks, hours }
}

fn listed(studio: Studio, proposal_id: Str, weeks: Span, hours: Hours) -> List<Text> {
  found = studio.director.send(Server.substitutes.list(need(studio, proposal_id, weeks, hours)))
  found.map(it => "{it.name} {it.spare_for_certain} / {it.spare_at_worst} {it.mark.name}")
}

// Returns the id of Report. Tom works 16 hours in week 4, and these are the reserved hours:
//
//                                 1  2  3  4  5  6
//     Mia   Report, signed       24 24 24 24 24 24
//     Raj   signed               10 10 10 10 10 10
//           two alternatives          6|4
//     Sue   open                       20
//           signed                        16
pub fn report_among_colleagues(studio: Studio) -> Text {
  _ = studio.signed("Retainer", studio.raj, span(1, 6), 10)
  full = studio.open("Full", studio.raj, span(3, 1), 6)
  reserve(
    studio.ann,
    pitch_linked(studio.ann, "Lite", :alternative, full),
    studio.raj,
    span(3, 1),
    4,
  )
  _ = studio.open("Poster", studio.sue, span(3, 1), 20)
  _ = studio.signed("Menu", studio.sue, span(4, 1), 16)
  take_off(studio.director, studio.tom, span(4, 1), works: 16)
  studio.signed("Report", studio.mia, span(1, 6), 24)
}

test "each colleague's spare hours are those of their tightest week" with scenarios {
  play(() => {
    studio = Studio()
    report = report_among_colleagues(studio)
    expect listed(studio, report, span(3, 2), 24)
      == ["Raj 30 / 24 free", "Sue 24 / 20 at_risk", "Tom 16 / 16 no_room", "Wes 40 / 40 free"]
    expect listed(studio, report, span(3, 2), 16)
      == ["Raj 30 / 24 free", "Sue 24 / 20 free", "Tom 16 / 16 free", "Wes 40 / 40 free"]
    expect listed(studio, report, span(5, 2), 24)
      == ["Sue 40 / 40 free", "Tom 40 / 40 free", "Raj 30 / 30 free", "Wes 40 / 40 free"]

    disable(studio.director, studio.sue)
    take_off(studio.director, studio.tom, span(5, 2))
    take_off(studio.director, studio.wes, span(5, 1))
    expect listed(studio, report, span(5, 2), 24) == ["Raj 30 / 30 free", "Wes 0 / 0 no_room"]
  })
}

test "the figures suppose that the proposal is signed, with the phase before it" with scenarios {
  play(() => {
    studio = Studio()
    study = studio.open("Study", studio.tom, span(1, 1), 25)
    big = pitch_linked(studio.ann, "Big", :later_phase, study)
    small = pitch_linked(studio.ann, "Small", :alternative, big)
    work: List<(Text, Text, Hours)> = [
      (big, studio.mia, 20),
      (big, studio.wes, 15),
      (small, studio.raj, 30),
      (pitch_linked(studio.ann, "Extras", :later_phase, small), studio.raj, 10),
      (pitch_linked(studio.ann, "Rollout", :later_phase, big), studio.sue, 25),
    ]

    for (id, person_id, hours) in work { reserve(studio.ann, id, person_id, span(1, 1), hours) }
    expect listed(studio, big, span(1, 1), 20)
      == ["Raj 40 / 40 free", "Sue 40 / 15 at_risk", "Tom 15 / 15 no_room", "Wes 25 / 25 free"]
    studio.ann.send(studio.passing(big, studio.tom, span(1, 1), 20))
    expect staffing(studio.director, big) == ["Wes 15 h 1-1", "Tom 20 h 1-1"]
  })
}

test "the mark counts before the spare hours, which may be negative" with scenarios {
  play(() => {
    studio = Studio()
    film = studio.open("Film", studio.mia, span(1, 1), 20)
    reserve(studio.ann, film, studio.tom, span(1, 1), 45)
    _ = studio.open("Epic", studio.sue, span(1, 1), 70)
    _ = studio.signed("Site", studio.raj, span(1, 1), 21)
    expect listed(studio, film, span(1, 1), 20)
      == ["Sue 40 / -30 at_risk", "Raj 19 / 19 no_room", "Tom -5 / -5 no_room", "Wes 40 / 40 free"]
  })
}

test "jobs and names go without their letter case, and a blank job matches nobody" {
  people = [("Zoe", "RÉDACTEUR "), ("bea", ""), ("Cy", " "), ("Al", "Writer")].map(
    ((name, job)) => {
      Substitute { id: name, name, job, spare_for_certain: 40, spare_at_worst: 40, mark: :free }
    }
  )

  expect in_order(people, "rédacteur").map(it => it.name) == ["Zoe", "Al", "bea", "Cy"]
  expect in_order(people, each("", " ")).map(it => it.name) == ["Al", "bea", "Cy", "Zoe"]
}

test "only someone who may change a reservation sees who could cover it" with scenarios {
  play(() => {
    studio = Studio()
    for (client, id, words) in studio.outsiders() {
      expect client.send(Server.substitutes.list(need(studio, id, span(1, 2), 8))) fails e
        and e.kind is :forbidden
        and e.message.contains(words)
    }
  })
}

// ## Against a model that tries every outcome

test "the figures are the model's, and whoever is free stays within their hours" (
  rounds: [(Step, Few, Portion); 12],
) with scenarios {
  set_time_limit(5m)
  play(() => {
    var twin = Twin.with_third_phases()
    for (step, line, portion) in rounds {
      take_step(edit twin, :admin, step)
      for deal in twin.model.ids() {
        was = one_of(twin.model.deals[deal].blocks, line) else continue
        check_list(twin, deal, was, portion.of(was))
      }
    }
  })
}

fn check_list(twin: Twin, deal: Int, was: Block, passed: Block) {
  (model, wanted) = (twin.model, twin.reservation(passed))
  asking = Server.substitutes.list(Need {
    proposal_id: twin.deal_ids[deal],
    line_id: twin.line(deal, was).id,
    span: wanted.span,
    hours: wanted.hours,
  })

  if not model.may_staff(:admin, deal) or not model.is_part(was, passed) {
    expect twin.client(:admin).send(asking) fails e and e.kind is :forbidden | :invalid
    return
  }

  shown = twin.client(:admin).send(asking).first_where(it => it.id == wanted.person_id)
  outcomes = model.outcomes_if([deal], [])
  bars = model.bars(outcomes, passed.who, passed.first, passed.weeks)
  expect (shown is none) == (bars.all(it => it.available == 0) or not model.can_choose(passed.who))

  Substitute { spare_for_certain, spare_at_worst, mark, .. } = shown else return
  expect bars.map(it => it.available - it.certain).min() == spare_for_certain
  expect bars.map(it => it.available - it.worst).min() == spare_at_worst

  // The mark is judged by what taking the hours would do.
  taken = model.after(:admin, :pass(deal, was, passed))
    .map(next => next.bars(outcomes, passed.who, passed.first, passed.weeks))
  expect (mark is :free) == (taken is some(after) and after.all(it => it.worst <= it.available))
  expect (mark is :no_room)
    == (taken is none or taken?.any(it => it.certain > it.available) == true)
}
