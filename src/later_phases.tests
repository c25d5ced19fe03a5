import calls { Seen }
import server/scenarios { TestClient }
import ./account { signed_in }
import ./decisions { lose_deal, sign_deal }
import ./links { pitch_linked }
import ./main { play, span, week }
import ./people { invited }
import ./proposal { Title }
import ./proposals { pitch }
import ./reservations { hire, lines, reserve }

// Mia and Raj have 40 hours each, and these open proposals are Ann's:
//
//                                 Mia                 Raj
//     Study                       30 h, weeks 1-2     .
//     Audit, instead of Study     .                   8 h, week 1
//     Big, after Study            30 h, weeks 3-6     10 h, weeks 5-6
//     Small, instead of Big       10 h, weeks 3-4     .
//     Rollout, after Big          .                   20 h, weeks 8-9
pub data Program {
  director: TestClient,
  ann: TestClient,
  mia: Text,
  raj: Text,
  study: Text,
  audit: Text,
  big: Text,
  small: Text,
  rollout: Text,
}

pub fn Program.new() -> Program {
  (director, (ann, _)) = (signed_in("admin"), invited("Ann", :lead))
  (mia, raj, study) = (hire(director, "Mia"), hire(director, "Raj"), pitch(ann, "Study"))
  audit = pitch_linked(ann, "Audit", :alternative, study)
  big = pitch_linked(ann, "Big", :later_phase, study)
  small = pitch_linked(ann, "Small", :alternative, big)
  rollout = pitch_linked(ann, "Rollout", :later_phase, big)
  reserve(ann, study, mia, span(1, 2), 30)
  reserve(ann, audit, raj, span(1, 1), 8)
  reserve(ann, big, mia, span(3, 4), 30)
  reserve(ann, big, raj, span(5, 2), 10)
  reserve(ann, small, mia, span(3, 2), 10)
  reserve(ann, rollout, raj, span(8, 2), 20)
  Program { director, ann, mia, raj, study, audit, big, small, rollout }
}

// Adds a phase that has Raj for 5 hours in one week, and returns its id.
pub fn Program.add_phase(self, lead: TestClient, title: Title, after: Str, start: Int) -> Text {
  id = pitch_linked(lead, title, :later_phase, after)
  reserve(lead, id, @raj, span(start, 1), 5)
  id
}

pub fn Program.release_all(self, id: Str) {
  for line in lines(@ann, id) { @ann.send(Server.reservations.release(id, Seen.of(line))) }
}

// The phases that would move, such as "Big 3", and then those that stay, such as "(Care 12, Bo)".
fn listed(planner: TestClient, id: Str) -> List<Text> {
  later = planner.send(Server.later_phases.of(id))
  later.moving.map(it => "{it.title} {it.start - week(0)}")
    + later.staying.map(it => "({it.title} {it.start - week(0)}, {it.lead})")
}

test "later phases are listed by start and title, without earlier ones or alternatives"
    with scenarios {
  play(() => {
    program = Program()
    expect listed(program.ann, program.study) == ["Big 3", "Small 3", "Rollout 8"]
    expect listed(program.ann, program.big) == ["Rollout 8"]
    expect [program.audit, program.small, program.rollout].all(id => listed(program.ann, id) == [])

    _ = program.add_phase(program.ann, "care", program.rollout, 3)
    _ = program.add_phase(program.ann, "Warm-up", program.small, 0)
    _ = program.add_phase(program.ann, "Fixes", program.audit, 2)
    expect listed(program.ann, program.study)
      == ["Warm-up 0", "Big 3", "care 3", "Small 3", "Rollout 8"]
  })
}

test "a phase with no reservations isn't listed, but those after it are" with scenarios {
  play(() => {
    program = Program()
    program.release_all(program.big)
    expect listed(program.ann, program.study) == ["Small 3", "Rollout 8"]

    // It has no start of its own to move from.
    expect listed(program.ann, program.big) == []
  })
}

test "lost and dropped phases aren't listed" with scenarios {
  play(() => {
    program = Program()
    if each(true, false) {
      lose_deal(program.director, program.big)
      expect listed(program.ann, program.study) == ["Small 3"]
    } else {
      sign_deal(program.director, program.study)
      sign_deal(program.director, program.big)
      expect listed(program.director, program.study) == ["Big 3", "Rollout 8"]
    }
  })
}

test "another lead's phase is listed as staying, unless a director is asking" with scenarios {
  play(() => {
    (program, (bo, _)) = (Program(), invited("Bo", :lead))
    care = program.add_phase(bo, "Care", program.rollout, 12)
    _ = program.add_phase(program.ann, "Review", care, 14)
    lose_deal(program.director, program.add_phase(bo, "Gone", program.rollout, 12))
    expect listed(program.ann, program.big) == ["Rollout 8", "Review 14", "(Care 12, Bo)"]
    expect listed(program.director, program.big) == ["Rollout 8", "Care 12", "Review 14"]
  })
}
