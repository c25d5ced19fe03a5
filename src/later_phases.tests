import calls { Edit, Seen }
import server/scenarios { TestClient, day, move_clock }
import ./account { signed_in }
import ./decisions { lose_deal, sign_deal }
import ./hours { take_off }
import ./links { pitch_linked, relink }
import ./main { play, span, week }
import ./model { Actor }
import ./people { hire, invited }
import ./proposal { Reservation, Title }
import ./proposals { Description, details, pitch }
import ./random_walk { Few, Step, take_step }
import ./reservations { lines, reserve, revise, staffing }
import ./twin { Twin, picture_of }
import ./workload { load }

// Mia and Raj have 40 hours each, and these open proposals are Ann's:
//
//                                 Mia                 Raj
//     Study                       30 h, weeks 1-2     .
//     Audit, instead of Study     .                   8 h, week 1
//     Big, after Study            30 h, weeks 3-6     10 h, weeks 5-6
//     Small, instead of Big       10 h, weeks 3-4     .
//     Rollout, after Big          .                   20 h, weeks 8-9
pub data Program {
  director: TestClient,
  ann: TestClient,
  mia: Text,
  raj: Text,
  study: Text,
  audit: Text,
  big: Text,
  small: Text,
  rollout: Text,
}

pub fn Program.new() -> Program {
  (director, (ann, _)) = (signed_in("admin"), invited("Ann", :lead))
  (mia, raj, study) = (hire(director, "Mia"), hire(director, "Raj"), pitch(ann, "Study"))
  audit = pitch_linked(ann, "Audit", :alternative, study)
  big = pitch_linked(ann, "Big", :later_phase, study)
  small = pitch_linked(ann, "Small", :alternative, big)
  rollout = pitch_linked(ann, "Rollout", :later_phase, big)
  reserve(ann, study, mia, span(1, 2), 30)
  reserve(ann, audit, raj, span(1, 1), 8)
  reserve(ann, big, mia, span(3, 4), 30)
  reserve(ann, big, raj, span(5, 2), 10)
  reserve(ann, small, mia, span(3, 2), 10)
  reserve(ann, rollout, raj, span(8, 2), 20)
  Program { director, ann, mia, raj, study, audit, big, small, rollout }
}

// Adds a phase that has Raj for 5 hours in one week, and returns its id.
pub fn Program.add_phase(self, lead: TestClient, title: Title, after: Str, start: Int) -> Text {
  id = pitch_linked(lead, title, :later_phase, after)
  reserve(lead, id, @raj, span(start, 1), 5)
  id
}

pub fn Program.release_all(self, id: Str) {
  for line in lines(@ann, id) { @ann.send(Server.reservations.release(id, Seen.of(line))) }
}

// The call that moves a proposal and its later phases, as they're shown to this planner now.
pub fn moving(planner: TestClient, id: Str, start: Int) -> calls.ExportCall<()> {
  stamps = planner.send(Server.later_phases.of(id)).stamps
  Server.reservations.move_start(
    id,
    Seen.of(lines(planner, id)),
    week(start),
    Seen.of(some(stamps)),
  )
}

fn move_all(planner: TestClient, id: Str, start: Int) { planner.send(moving(planner, id, start)) }

// Each proposal's first week, oldest first.
pub fn Program.starts(self) -> Text {
  all = @director.send(Server.proposals.list()).sorted_by(it => it.id)
  all.filter_map(it => "{it.title} {(try it.weeks).0 - week(0)}").join(", ")
}

pub const unmoved = "Study 1, Audit 1, Big 3, Small 3, Rollout 8"

// The phases that would move, such as "Big 3", and then those that stay, such as "(Care 12, Bo)".
fn listed(planner: TestClient, id: Str) -> List<Text> {
  later = planner.send(Server.later_phases.of(id))
  later.moving.map(it => "{it.title} {it.start - week(0)}")
    + later.staying.map(it => "({it.title} {it.start - week(0)}, {it.lead})")
}

test "later phases are listed by start and title, without earlier ones or alternatives"
    with scenarios {
  play(() => {
    program = Program()
    expect listed(program.ann, program.study) == ["Big 3", "Small 3", "Rollout 8"]
    expect listed(program.ann, program.big) == ["Rollout 8"]
    expect [program.audit, program.small, program.rollout].all(id => listed(program.ann, id) == [])

    _ = program.add_phase(program.ann, "care", program.rollout, 3)
    _ = program.add_phase(program.ann, "Warm-up", program.small, 0)
    _ = program.add_phase(program.ann, "Fixes", program.audit, 2)
    expect listed(program.ann, program.study)
      == ["Warm-up 0", "Big 3", "care 3", "Small 3", "Rollout 8"]
  })
}

test "a phase with no reservations isn't listed, but those after it are" with scenarios {
  play(() => {
    program = Program()
    program.release_all(program.big)
    expect listed(program.ann, program.study) == ["Small 3", "Rollout 8"]

    // It has no start of its own to move from.
    expect listed(program.ann, program.big) == []
  })
}

test "lost and dropped phases aren't listed" with scenarios {
  play(() => {
    program = Program()
    if each(true, false) {
      lose_deal(program.director, program.big)
      expect listed(program.ann, program.study) == ["Small 3"]
    } else {
      sign_deal(program.director, program.study)
      sign_deal(program.director, program.big)
      expect listed(program.director, program.study) == ["Big 3", "Rollout 8"]
    }
  })
}

test "another lead's phase is listed as staying, unless a director is asking" with scenarios {
  play(() => {
    (program, (bo, _)) = (Program(), invited("Bo", :lead))
    care = program.add_phase(bo, "Care", program.rollout, 12)
    _ = program.add_phase(program.ann, "Review", care, 14)
    lose_deal(program.director, program.add_phase(bo, "Gone", program.rollout, 12))
    expect listed(program.ann, program.big) == ["Rollout 8", "Review 14", "(Care 12, Bo)"]
    expect listed(program.director, program.big) == ["Rollout 8", "Care 12", "Review 14"]
  })
}

// ## Moving them

test "later phases move as far as their proposal, and keep their people, lengths and hours"
    with scenarios {
  play(() => {
    program = Program()
    Program { ann, study, audit, big, small, rollout, .. } = program
    move_all(ann, study, 3)
    expect [study, audit, big, small, rollout].map(id => staffing(program.director, id)) == [
      ["Mia 30 h 3-4"],
      ["Raj 8 h 1-1"],
      ["Mia 30 h 5-8", "Raj 10 h 7-8"],
      ["Mia 10 h 5-6"],
      ["Raj 20 h 10-11"],
    ]

    expect load(program.director, program.mia, span(0, 13))
      == "0 0 0 0-30 0-30 0-30 0-30 0-30 0-30 0 0 0 0"
  })
}

test "later phases move earlier too, and earlier ones and alternatives stay" with scenarios {
  play(() => {
    program = Program()
    (id, start, starts) = each(
      (copy program.study, 0, "Study 0, Audit 1, Big 2, Small 2, Rollout 7"),
      (copy program.big, 4, "Study 1, Audit 1, Big 4, Small 3, Rollout 9"),
    )
    move_all(program.ann, id, start)
    expect program.starts() == starts
  })
}

test "phases move past one that has no reservations" with scenarios {
  play(() => {
    program = Program()
    program.release_all(program.big)
    move_all(program.ann, program.big, 20)
    expect program.starts() == "Study 1, Audit 1, Small 3, Rollout 8"
    move_all(program.ann, program.study, 3)
    expect program.starts() == "Study 3, Audit 1, Small 5, Rollout 10"
  })
}

test "a lost phase stays, and so does the one that it dropped" with scenarios {
  play(() => {
    program = Program()
    lose_deal(program.director, program.big)
    move_all(each(copy program.ann, copy program.director), program.study, 3)
    expect program.starts() == "Study 3, Audit 1, Big 3, Small 5, Rollout 8"
  })
}

test "signed phases move together, though one takes the weeks that another leaves" with scenarios {
  play(() => {
    program = Program()
    sign_deal(program.director, program.study)
    sign_deal(program.director, program.big)
    expect move_all(program.ann, program.study, 3) fails e and e.kind is :forbidden
    move_all(program.director, program.study, 3)
    expect program.starts() == "Study 3, Audit 1, Big 5, Small 3, Rollout 10"
    expect load(program.director, program.mia, span(0, 13)) == "0 0 0 30 30 30 30 30 30 0 0 0 0"
    move_all(program.director, program.study, 1)
    expect program.starts() == unmoved
  })
}

test "nothing moves if a signed phase wouldn't fit in its new weeks" with scenarios {
  play(() => {
    program = Program()
    sign_deal(program.director, program.study)
    sign_deal(program.director, program.big)
    take_off(program.director, program.mia, span(8, 1))
    expect move_all(program.director, program.study, 3) fails e
      and e.message.starts_with("Mia would have 30 h of signed work in the week of Apr 26, 2027")
    expect program.starts() == unmoved
  })
}

test "a lead's move leaves another lead's phase where it is, even if they name it" with scenarios {
  play(() => {
    (program, (bo, _)) = (Program(), invited("Bo", :lead))
    _ = program.add_phase(program.ann, "Review", program.add_phase(bo, "Care", program.big, 12), 14)
    expect program.ann.send(moving(program.director, program.big, 4)) fails e
      and e.code == "changed_elsewhere"
    expect move_all(bo, program.big, 4) fails e and e.kind is :forbidden
    expect program.starts() == "{unmoved}, Care 12, Review 14"

    move_all(program.ann, program.big, 4)
    expect program.starts() == "Study 1, Audit 1, Big 4, Small 3, Rollout 9, Care 12, Review 15"
    move_all(program.director, program.big, 5)
    expect program.starts() == "Study 1, Audit 1, Big 5, Small 3, Rollout 10, Care 13, Review 16"
  })
}

test "a phase that would start too late is named, and nothing moves" with scenarios {
  play(() => {
    program = Program()
    expect move_all(program.ann, program.study, 98) fails e
      and e.message.starts_with("Rollout would have hours that start more than 104 weeks ahead.")
    expect program.starts() == unmoved
    move_all(program.ann, program.study, 97)
    expect program.starts() == "Study 97, Audit 1, Big 99, Small 99, Rollout 104"

    // It needn't be the phase's first reservation.
    reserve(program.ann, program.small, program.raj, span(104, 1), 5)
    program.release_all(program.rollout)
    expect move_all(program.ann, program.study, 98) fails e and e.message.starts_with("Small would")
  })
}

test "a phase that would start before this week is named, and nothing moves" with scenarios {
  play(() => {
    program = Program()
    revise(program.ann, program.small, it => { it.span = span(0, 2) })
    expect move_all(program.ann, program.study, 0) fails e
      and e.message == "Small would start before this week. Choose a later week."
    expect program.starts() == "Study 1, Audit 1, Big 3, Small 0, Rollout 8"
  })
}

test "the phases stay if the proposal's own move is refused" with scenarios {
  play(() => {
    program = Program()
    move_clock(day * 21)
    expect move_all(program.ann, program.study, 2) fails e
      and e.message == "That week has passed. Choose this week or a later one."
    expect program.starts() == unmoved
  })
}

pub type Meanwhile =
  | hours
  | length
  | person
  | start
  | more_hours
  | loss
  | new_phase
  | new_link
  | handover

// Each of these changes which phases would move with Study, or their reservations.
pub fn Program.interfere(self, what: Meanwhile) {
  match what {
    :hours => revise(@director, @rollout, it => { it.hours = 25 })
    :length => revise(@director, @rollout, it => { it.span.weeks = 3 })
    :person => revise(@director, @rollout, it => { it.person_id = @mia })
    :start => revise(@director, @rollout, it => { it.span.first = week(9) })
    :more_hours => reserve(@director, @rollout, @mia, span(9, 1), 5)
    :loss => lose_deal(@director, @small)
    :new_phase => _ = @add_phase(@ann, "Care", @rollout, 12)
    :new_link => relink(@ann, @rollout, :later_phase, @audit)
    :handover => {
      to_director = Edit.of(details(@ann, @big).lead_id, @director.send(Server.account.me()).id)
      _ = @director.send(Server.proposals.hand_over(@big, to_director))
    }
  }
}

test "a move is refused if its phases or their reservations have changed" with scenarios {
  play(() => {
    program = Program()
    late = moving(program.ann, program.study, 3)
    program.interfere(each(Meanwhile.all))
    before = program.starts()
    expect program.ann.send(late) fails e and e.code == "changed_elsewhere"
    expect program.starts() == before
  })
}

test "a move isn't refused for a new title, or a change to what stays" with scenarios {
  play(() => {
    program = Program()
    late = moving(program.ann, program.study, 3)
    big = Description { title: "Big", client: "Acme" }
    renaming = Edit.of(big, Description { ..big, title: "Vast" })
    _ = program.ann.send(Server.proposals.describe(program.big, renaming))
    revise(program.ann, program.audit, it => { it.hours = 9 })
    _ = pitch_linked(program.ann, "Unstaffed", :later_phase, program.rollout)
    program.ann.send(late)
    expect program.starts() == "Study 3, Audit 1, Vast 5, Small 5, Rollout 10"
  })
}

// ## Against the model

// A walk seldom moves a deal that has phases, so this tries every deal after each step.
test "whatever has become of a line of phases, each moves as the model's does" (
  rounds: [(Step, Few); 6],
) with scenarios {
  set_time_limit(5m)
  play(() => {
    var twin = Twin.with_third_phases()
    expect twin.attempt(:admin, :hand_over(4, :ann))
    for (step, start) in rounds {
      take_step(edit twin, :admin, step)
      for deal in twin.model.ids() {
        for actor in [Actor.ann, Actor.bo, Actor.dee] {
          wanted = twin.model.this_week + (start + deal + Int(actor)) % 5
          if twin.attempt(actor, :move_with_phases(deal, wanted, true)) {
            expect twin.picture() == picture_of(twin.model)
          }
        }
      }
    }
  })
}
