// A line of phases with alternatives, which scenes about dates and links start from.
import calls { Seen }
import server/scenarios { TestClient }
import ./account { signed_in }
import ./decisions { lose_deal }
import ./links { pitch_linked, relink }
import ./main { span, week }
import ./people { hire, invited }
import ./proposal { Title }
import ./proposals { hand_over_to, pitch }
import ./reservations { lines, reserve, revise }

// Mia and Raj have 40 hours each, and these open proposals are Ann's:
//
//                                 Mia                 Raj
//     Study                       30 h, weeks 1-2     .
//     Audit, instead of Study     .                   8 h, week 1
//     Big, after Study            30 h, weeks 3-6     10 h, weeks 5-6
//     Small, instead of Big       10 h, weeks 3-4     .
//     Rollout, after Big          .                   20 h, weeks 8-9
pub data Roadmap {
  director: TestClient,
  ann: TestClient,
  mia: Text,
  raj: Text,
  study: Text,
  audit: Text,
  big: Text,
  small: Text,
  rollout: Text,
}

pub fn Roadmap.new() -> Roadmap {
  (director, (ann, _)) = (signed_in("admin"), invited("Ann", :lead))
  (mia, raj, study) = (hire(director, "Mia"), hire(director, "Raj"), pitch(ann, "Study"))
  audit = pitch_linked(ann, "Audit", :alternative, study)
  big = pitch_linked(ann, "Big", :later_phase, study)
  small = pitch_linked(ann, "Small", :alternative, big)
  rollout = pitch_linked(ann, "Rollout", :later_phase, big)
  reserve(ann, study, mia, span(1, 2), 30)
  reserve(ann, audit, raj, span(1, 1), 8)
  reserve(ann, big, mia, span(3, 4), 30)
  reserve(ann, big, raj, span(5, 2), 10)
  reserve(ann, small, mia, span(3, 2), 10)
  reserve(ann, rollout, raj, span(8, 2), 20)
  Roadmap { director, ann, mia, raj, study, audit, big, small, rollout }
}

// Adds a phase that has Raj for 5 hours in one week, and returns its id.
pub fn Roadmap.add_phase(self, lead: TestClient, title: Title, after: Str, start: Int) -> Text {
  id = pitch_linked(lead, title, :later_phase, after)
  reserve(lead, id, @raj, span(start, 1), 5)
  id
}

pub fn Roadmap.release_all(self, id: Str) {
  for line in lines(@ann, id) { @ann.send(Server.reservations.release(id, Seen.of(line))) }
}

// Each proposal's first week, oldest first.
pub fn Roadmap.starts(self) -> Text {
  all = @director.send(Server.proposals.list()).sorted_by(it => it.id)
  all.filter_map(it => "{it.title} {(try it.weeks).0 - week(0)}").join(", ")
}

pub const unmoved = "Study 1, Audit 1, Big 3, Small 3, Rollout 8"

pub type Meanwhile =
  | hours
  | length
  | person
  | start
  | more_hours
  | loss
  | new_phase
  | new_link
  | handover

// Each of these changes which phases would move with Study, or their reservations.
pub fn Roadmap.interfere(self, what: Meanwhile) {
  match what {
    :hours => revise(@director, @rollout, it => { it.hours = 25 })
    :length => revise(@director, @rollout, it => { it.span.weeks = 3 })
    :person => revise(@director, @rollout, it => { it.person_id = @mia })
    :start => revise(@director, @rollout, it => { it.span.first = week(9) })
    :more_hours => reserve(@director, @rollout, @mia, span(9, 1), 5)
    :loss => lose_deal(@director, @small)
    :new_phase => _ = @add_phase(@ann, "Care", @rollout, 12)
    :new_link => relink(@ann, @rollout, :later_phase, @audit)
    :handover => hand_over_to(@director, @big, @director.send(Server.account.me()).id)
  }
}
