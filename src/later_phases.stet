// The later phases that move along with a proposal.
import calls
import codec
import fields
import sha256
import unicode
import server/backend { User }
import ../share/weeks { Week, horizon }
import ./access
import ./proposal { Proposal, Reservation }
import ./state { State }

// `start` is the week that it starts now.
pub data Phase { key id: Text, title: Text, lead: Text, start: Week }

pub Phase is fields.Fields

// Stands for a phase's reservations, which can be too many to send back with a move.
pub data Stamp { id: Text, digest: Text }

// `staying` are those that would move too if they weren't another lead's. `stamps` are for the ones
// that are `moving`, in an order that doesn't depend on their titles.
pub data LaterPhases { moving: List<Phase>, staying: List<Phase>, stamps: List<Stamp> }

export query of(user: User, db: State, proposal_id: Text) -> LaterPhases {
  (moving, staying) = sort_out(db, user, proposal_id)
  LaterPhases {
    moving: as_shown(db, user, moving),
    staying: as_shown(db, user, staying),
    stamps: stamps_of(db, user, moving),
  }
}

// Moves the phases that were `seen` by so many weeks. This leaves its caller to check that signed
// work still fits.
pub fn move(
  user: User,
  edit db: State,
  this_week: Week,
  proposal_id: Str,
  seen: [Stamp],
  weeks: Int,
) {
  (moving, _) = sort_out(db, user, proposal_id)
  if stamps_of(db, user, moving) != seen {
    fail calls.invalid("Its later phases have changed since they were shown. Look at them again.")
      .with_code("changed_elsewhere")
  }

  for id in moving {
    title = access.brief(db, user, id).title
    db.proposals.put(id, shifted(access.proposal(db, user, id), title, weeks, this_week))
  }
}

fn shifted(saved: Proposal, title: Str, weeks: Int, this_week: Week) -> Proposal {
  var moved = copy saved
  for _, edit reservation in moved.reservations {
    first = reservation.span.first + weeks
    if first < this_week {
      fail calls.invalid("{title} would start before this week. Choose a later week.")
    }

    if first > this_week + horizon {
      fail calls.invalid(
        "{title} would have hours that start more than {horizon} weeks ahead. Choose an earlier week."
      )
    }

    reservation.span.first = first
  }

  moved
}

// The ids of the later phases that the user's move takes along, and of those that are another's.
fn sort_out(db: State, user: User, proposal_id: Str) -> (List<Text>, List<Text>) {
  var moving = List<Text>(), staying = List<Text>()
  if access.proposal(db, user, proposal_id).reservations.is_empty() { return (moving, staying) }
  pipeline = access.pipeline(db, user)
  later = pipeline.phases_after(proposal_id)
  for id, entry in pipeline.entries {
    is_staffed = not entry.proposal.reservations.is_empty()
    if not later.has(id) or not is_staffed or entry.standing is :lost | :dropped { continue }
    if access.may_staff(user, entry) {
      moving.push(id)
    } else if not access.may_edit(user, entry.proposal) {
      staying.push(id)
    }
  }

  (moving, staying)
}

fn as_shown(db: State, user: User, ids: [Text]) -> List<Phase> {
  phases = ids.map(id => {
    saved = access.proposal(db, user, id)
    Phase {
      id,
      title: access.brief(db, user, id).title,
      lead: db.name_of(saved.lead_id),
      start: saved.first_week() else panic("only a phase with reservations is listed"),
    }
  })

  phases.sorted_by(it => (it.start, unicode.name_key(it.title)))
}

fn stamps_of(db: State, user: User, ids: [Text]) -> List<Stamp> {
  ids.sorted().map(id => Stamp { id, digest: digest_of(access.proposal(db, user, id)) })
}

fn digest_of(saved: Proposal) -> Text {
  lines = saved.reservations.map((id, reservation) => {
    Reservation { person_id, span, hours } = reservation
    "{id} {person_id} {span.first} {span.weeks} {hours}"
  })

  codec.base64(sha256.sha256(lines.join("\n")))
}
