// A team with room for each other's work, which scenes about cover and time off start from.
import calls { Edit, Seen }
import server/scenarios { TestClient }
import ../share/weeks { Span }
import ./account { signed_in }
import ./cover
import ./decisions { lose_deal, sign_deal }
import ./hours { set_hours }
import ./links { pitch_linked }
import ./main { span, week }
import ./people { hire, invited }
import ./person { Profile }
import ./proposal { Hours, Reservation, Title }
import ./proposals { pitch }
import ./reservations { lines, reserve }

// Mia, Raj, Sue and Tom are designers, though Sue's job is typed "designer", and Wes is a writer.
// Each has 40 hours. Ann is a lead, and she and the director have none. Only Sue can sign in.
pub data Studio {
  director: TestClient,
  ann: TestClient,
  mia: Text,
  raj: Text,
  sue: Text,
  tom: Text,
  wes: Text,
}

pub fn Studio.new() -> Studio {
  (director, (ann, ann_id), (_, sue)) = (signed_in("admin"), invited("Ann", :lead), invited("Sue"))
  set_hours(director, ann_id, week(0), 0)
  job = Edit.of(Profile { name: "Sue", job: "Designer" }, Profile { name: "Sue", job: "designer" })
  _ = director.send(Server.hours.rename(sue, job))
  Studio {
    director,
    ann,
    mia: hire(director, "Mia"),
    raj: hire(director, "Raj"),
    sue,
    tom: hire(director, "Tom"),
    wes: hire(director, "Wes", job: "Writer"),
  }
}

// Adds a proposal of Ann's that has one reservation, and returns its id.
pub fn Studio.open(self, title: Title, person_id: Str, weeks: Span, hours: Hours) -> Text {
  id = pitch(@ann, title)
  reserve(@ann, id, person_id, weeks, hours)
  id
}

pub fn Studio.signed(self, title: Title, person_id: Str, weeks: Span, hours: Hours) -> Text {
  id = @open(title, person_id, weeks, hours)
  sign_deal(@director, id)
  id
}

// The call that passes hours of the proposal's earliest reservation, as that is now.
pub fn Studio.passing(
  self,
  proposal_id: Str,
  to: Str,
  weeks: Span,
  hours: Hours,
) -> calls.ExportCall<()> {
  seen = Seen.of(lines(@director, proposal_id)[0])
  Server.cover.pass(proposal_id, seen, Reservation { person_id: to, span: weeks, hours })
}

pub fn Studio.pass(self, proposal_id: Str, to: Str, weeks: Span, hours: Hours) {
  @director.send(@passing(proposal_id, to, weeks, hours))
}

// Each has a client who may not change the hours of that proposal, and what they're told.
pub fn Studio.outsiders(self) -> List<(TestClient, Text, Text)> {
  (bo, member) = (invited("Bo", :lead).0, signed_in("Sue"))
  (film, gone) = (@open("Film", @sue, span(1, 2), 8), @open("Gone", @sue, span(1, 2), 8))
  dropped = pitch_linked(@ann, "Sequel", :later_phase, gone)
  reserve(@ann, dropped, @sue, span(1, 2), 8)
  lose_deal(@director, gone)
  [
    (bo, copy film, "That's Ann's proposal."),
    (member, film, "Only account leads and directors"),
    (@ann, @signed("Report", @sue, span(1, 2), 8), "only a director can change its hours"),
    (@director, gone, "It was lost"),
    (@director, dropped, "It was dropped"),
  ]
}
