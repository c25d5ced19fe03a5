import calls { Edit, Seen }
import server/scenarios { TestClient }
import ./decisions { lose_deal, sign_deal }
import ./hours { take_off }
import ./links { pitch_linked }
import ./main { pass_weeks, play, span, week }
import ./model { Actor, Change }
import ./people { invited }
import ./proposals { Description }
import ./random_walk { Few, Step, take_step }
import ./reservations { lines, reserve, revise, staffing }
import ./roadmap { Meanwhile, Roadmap, unmoved }
import ./twin { Twin, picture_of }
import ./workload { load }

// The call that moves a proposal and its later phases, as they're shown to this planner now. Like
// the next, it names no signed hours in past weeks.
pub fn moving(planner: TestClient, id: Str, start: Int) -> calls.ExportCall<()> {
  stamps = planner.send(Server.moves.later_phases(id)).stamps
  Server.moves.move_dates(
    id,
    week(start),
    Seen.of(lines(planner, id)),
    Seen.of(some(stamps)),
    Seen.of(Map()),
    false,
  )
}

// The call that moves just the proposal, from a screen that showed these lines.
pub fn moving_alone(id: Str, shown: List<Line>, start: Int) -> calls.ExportCall<()> {
  Server.moves.move_dates(id, week(start), Seen.of(shown), Seen.of(none), Seen.of(Map()), false)
}

fn move_all(planner: TestClient, id: Str, start: Int) { planner.send(moving(planner, id, start)) }

// The phases that would move, such as "Big 3", and then those that stay, such as "(Care 12, Bo)".
fn listed(planner: TestClient, id: Str) -> List<Text> {
  later = planner.send(Server.moves.later_phases(id))
  later.moving.map(it => "{it.title} {it.start - week(0)}")
    + later.staying.map(it => "({it.title} {it.start - week(0)}, {it.lead})")
}

test "later phases are listed by start and title, without earlier ones or alternatives"
    with scenarios {
  play(() => {
    roadmap = Roadmap()
    expect listed(roadmap.ann, roadmap.study) == ["Big 3", "Small 3", "Rollout 8"]
    expect listed(roadmap.ann, roadmap.big) == ["Rollout 8"]
    expect [roadmap.audit, roadmap.small, roadmap.rollout].all(id => listed(roadmap.ann, id) == [])

    _ = roadmap.add_phase(roadmap.ann, "care", roadmap.rollout, 3)
    _ = roadmap.add_phase(roadmap.ann, "Warm-up", roadmap.small, 0)
    _ = roadmap.add_phase(roadmap.ann, "Fixes", roadmap.audit, 2)
    expect listed(roadmap.ann, roadmap.study)
      == ["Warm-up 0", "Big 3", "care 3", "Small 3", "Rollout 8"]
  })
}

test "a phase with no reservations isn't listed, but those after it are" with scenarios {
  play(() => {
    roadmap = Roadmap()
    roadmap.release_all(roadmap.big)
    expect listed(roadmap.ann, roadmap.study) == ["Small 3", "Rollout 8"]

    // It has no start of its own to move from.
    expect listed(roadmap.ann, roadmap.big) == []
  })
}

test "lost and dropped phases aren't listed" with scenarios {
  play(() => {
    roadmap = Roadmap()
    if each(true, false) {
      lose_deal(roadmap.director, roadmap.big)
      expect listed(roadmap.ann, roadmap.study) == ["Small 3"]
    } else {
      sign_deal(roadmap.director, roadmap.study)
      sign_deal(roadmap.director, roadmap.big)
      expect listed(roadmap.director, roadmap.study) == ["Big 3", "Rollout 8"]
    }
  })
}

test "another lead's phase is listed as staying, unless a director is asking" with scenarios {
  play(() => {
    (roadmap, (bo, _)) = (Roadmap(), invited("Bo", :lead))
    care = roadmap.add_phase(bo, "Care", roadmap.rollout, 12)
    _ = roadmap.add_phase(roadmap.ann, "Review", care, 14)
    lose_deal(roadmap.director, roadmap.add_phase(bo, "Gone", roadmap.rollout, 12))
    expect listed(roadmap.ann, roadmap.big) == ["Rollout 8", "Review 14", "(Care 12, Bo)"]
    expect listed(roadmap.director, roadmap.big) == ["Rollout 8", "Care 12", "Review 14"]
  })
}

// ## Moving them

test "later phases move as far as their proposal, and keep their people, lengths and hours"
    with scenarios {
  play(() => {
    roadmap = Roadmap()
    Roadmap { ann, study, audit, big, small, rollout, .. } = roadmap
    move_all(ann, study, 3)
    expect [study, audit, big, small, rollout].map(id => staffing(roadmap.director, id)) == [
      ["Mia 30 h 3-4"],
      ["Raj 8 h 1-1"],
      ["Mia 30 h 5-8", "Raj 10 h 7-8"],
      ["Mia 10 h 5-6"],
      ["Raj 20 h 10-11"],
    ]

    expect load(roadmap.director, roadmap.mia, span(0, 13))
      == "0 0 0 0-30 0-30 0-30 0-30 0-30 0-30 0 0 0 0"
  })
}

test "later phases move earlier too, and earlier ones and alternatives stay" with scenarios {
  play(() => {
    roadmap = Roadmap()
    (id, start, starts) = each(
      (copy roadmap.study, 0, "Study 0, Audit 1, Big 2, Small 2, Rollout 7"),
      (copy roadmap.big, 4, "Study 1, Audit 1, Big 4, Small 3, Rollout 9"),
    )
    move_all(roadmap.ann, id, start)
    expect roadmap.starts() == starts
  })
}

test "phases move past one that has no reservations" with scenarios {
  play(() => {
    roadmap = Roadmap()
    roadmap.release_all(roadmap.big)
    move_all(roadmap.ann, roadmap.big, 20)
    expect roadmap.starts() == "Study 1, Audit 1, Small 3, Rollout 8"
    move_all(roadmap.ann, roadmap.study, 3)
    expect roadmap.starts() == "Study 3, Audit 1, Small 5, Rollout 10"
  })
}

test "a lost phase stays, and so does the one that it dropped" with scenarios {
  play(() => {
    roadmap = Roadmap()
    lose_deal(roadmap.director, roadmap.big)
    move_all(each(copy roadmap.ann, copy roadmap.director), roadmap.study, 3)
    expect roadmap.starts() == "Study 3, Audit 1, Big 3, Small 5, Rollout 8"
  })
}

test "signed phases move together, though one takes the weeks that another leaves" with scenarios {
  play(() => {
    roadmap = Roadmap()
    sign_deal(roadmap.director, roadmap.study)
    sign_deal(roadmap.director, roadmap.big)
    expect move_all(roadmap.ann, roadmap.study, 3) fails e and e.kind is :forbidden
    move_all(roadmap.director, roadmap.study, 3)
    expect roadmap.starts() == "Study 3, Audit 1, Big 5, Small 3, Rollout 10"
    expect load(roadmap.director, roadmap.mia, span(0, 13)) == "0 0 0 30 30 30 30 30 30 0 0 0 0"
    move_all(roadmap.director, roadmap.study, 1)
    expect roadmap.starts() == unmoved
  })
}

test "nothing moves if a signed phase wouldn't fit in its new weeks" with scenarios {
  play(() => {
    roadmap = Roadmap()
    sign_deal(roadmap.director, roadmap.study)
    sign_deal(roadmap.director, roadmap.big)
    take_off(roadmap.director, roadmap.mia, span(8, 1))
    expect move_all(roadmap.director, roadmap.study, 3) fails e
      and e.message.starts_with("Mia would have 30 h of signed work in the week of Apr 26, 2027")
    expect roadmap.starts() == unmoved
  })
}

test "a lead's move leaves another lead's phase where it is, even if they name it" with scenarios {
  play(() => {
    (roadmap, (bo, _)) = (Roadmap(), invited("Bo", :lead))
    _ = roadmap.add_phase(roadmap.ann, "Review", roadmap.add_phase(bo, "Care", roadmap.big, 12), 14)
    expect roadmap.ann.send(moving(roadmap.director, roadmap.big, 4)) fails e
      and e.code == "changed_elsewhere"
    expect move_all(bo, roadmap.big, 4) fails e and e.kind is :forbidden
    expect roadmap.starts() == "{unmoved}, Care 12, Review 14"

    move_all(roadmap.ann, roadmap.big, 4)
    expect roadmap.starts() == "Study 1, Audit 1, Big 4, Small 3, Rollout 9, Care 12, Review 15"
    move_all(roadmap.director, roadmap.big, 5)
    expect roadmap.starts() == "Study 1, Audit 1, Big 5, Small 3, Rollout 10, Care 13, Review 16"
  })
}

test "a phase that would start too late is named, and nothing moves" with scenarios {
  play(() => {
    roadmap = Roadmap()
    expect move_all(roadmap.ann, roadmap.study, 98) fails e
      and e.message.starts_with("Rollout would have hours that start more than 104 weeks ahead.")
    expect roadmap.starts() == unmoved
    move_all(roadmap.ann, roadmap.study, 97)
    expect roadmap.starts() == "Study 97, Audit 1, Big 99, Small 99, Rollout 104"

    // It needn't be the phase's first reservation.
    reserve(roadmap.ann, roadmap.small, roadmap.raj, span(104, 1), 5)
    roadmap.release_all(roadmap.rollout)
    expect move_all(roadmap.ann, roadmap.study, 98) fails e and e.message.starts_with("Small would")
  })
}

test "a phase that would start before this week is named, and nothing moves" with scenarios {
  play(() => {
    roadmap = Roadmap()
    revise(roadmap.ann, roadmap.small, it => { it.span = span(0, 2) })
    expect move_all(roadmap.ann, roadmap.study, 0) fails e
      and e.message == "Small would start before this week. Choose a later week."
    expect roadmap.starts() == "Study 1, Audit 1, Big 3, Small 0, Rollout 8"
  })
}

test "the phases stay if the proposal's own move is refused" with scenarios {
  play(() => {
    roadmap = Roadmap()
    pass_weeks(3)
    expect move_all(roadmap.ann, roadmap.study, 2) fails e
      and e.message == "That week has passed. Choose this week or a later one."
    expect roadmap.starts() == unmoved
  })
}

test "a move is refused if its phases or their reservations have changed" with scenarios {
  play(() => {
    roadmap = Roadmap()
    late = moving(roadmap.ann, roadmap.study, 3)
    roadmap.interfere(each(Meanwhile.all))
    before = roadmap.starts()
    expect roadmap.ann.send(late) fails e and e.code == "changed_elsewhere"
    expect roadmap.starts() == before
  })
}

test "a move isn't refused for a new title, or a change to what stays" with scenarios {
  play(() => {
    roadmap = Roadmap()
    late = moving(roadmap.ann, roadmap.study, 3)
    big = Description { title: "Big", client: "Acme" }
    renaming = Edit.of(big, Description { ..big, title: "Vast" })
    _ = roadmap.ann.send(Server.proposals.describe(roadmap.big, renaming))
    revise(roadmap.ann, roadmap.audit, it => { it.hours = 9 })
    _ = pitch_linked(roadmap.ann, "Unstaffed", :later_phase, roadmap.rollout)
    roadmap.ann.send(late)
    expect roadmap.starts() == "Study 3, Audit 1, Vast 5, Small 5, Rollout 10"
  })
}

// ## Against the model

// A walk seldom moves a deal that has phases, so this tries every deal after each step.
test "whatever has become of a line of phases, each moves as the model's does" (
  rounds: [(Step, Few); 6],
) with scenarios {
  set_time_limit(5m)
  play(() => {
    var twin = Twin.with_third_phases()
    expect twin.attempt(:admin, :hand_over(4, :ann))
    for (step, start) in rounds {
      take_step(edit twin, :admin, step)
      for deal in twin.model.ids() {
        for actor in [Actor.ann, Actor.bo, Actor.dee] {
          wanted = twin.model.this_week + (start + deal + Int(actor)) % 5
          if twin.attempt(actor, :move_with_phases(deal, start: wanted, moves_past: true)) {
            expect twin.picture() == picture_of(twin.model)
          }
        }
      }
    }
  })
}

// A walk seldom moves signed work that has begun. So this has three phases, in weeks 1-2, 3-4 and
// 5-6, and tries each kind of move with more of them signed and more of them over.
test "signed hours leave past weeks just when the model's do" with scenarios {
  set_time_limit(5m)
  play(() => {
    var twin = Twin.with_third_phases()
    expect twin.attempt(:admin, :move(3, start: 3, moves_past: false))
      and twin.attempt(:admin, :move(4, start: 5, moves_past: false))
    for deal in 2..each(3, 5) { expect twin.attempt(:admin, :decide(deal, :signed)) }
    for _ in 0..each(1, 2, 4, 6) { twin.pass_a_week() }

    (deal, has_phases) = (each(2, 3), each(true, false))
    listed = twin.client(:dee).send(Server.moves.past_hours(twin.deal_ids[deal]))
    expect Map.of(listed, it => (it.id, it.hours))
      == twin.past_hours([deal] + twin.model.phases_to_move(:dee, deal))

    for actor in [Actor.bo, Actor.dee] {
      for moves_past in [false, true] {
        change: Change = if has_phases {
          :move_with_phases(deal, 8, moves_past)
        } else {
          :move(deal, 8, moves_past)
        }

        _ = twin.attempt(actor, change)
        expect twin.picture() == picture_of(twin.model)
      }
    }
  })
}
