// The later phases that move along with a proposal.
import calls
import codec
import fields
import sha256
import unicode
import server/backend { User }
import ../share/weeks { Week, horizon }
import ./access
import ./proposal { Proposal, Reservation }
import ./roles
import ./state { State }

// `start` is the week that it starts now.
pub data Phase { key id: Text, title: Text, lead: Text, start: Week }

pub Phase is fields.Fields

// Stands for a phase's reservations, which can be too many to send back with a move.
pub data Stamp { id: Text, digest: Text }

// `staying` are those that would move too if they weren't another lead's. `stamps` are for the ones
// that are `moving`, in an order that doesn't depend on their titles.
pub data LaterPhases { moving: List<Phase>, staying: List<Phase>, stamps: List<Stamp> }

export query of(user: User, db: State, proposal_id: Text) -> LaterPhases {
  claim every id: Text {
    if succeeds {
      result.moving.any(it => it.id == id) == result.stamps.any(it => it.id == id)
    }
  }

  (moving, staying) = sort_out(db, user, proposal_id)
  LaterPhases {
    moving: as_shown(db, user, moving),
    staying: as_shown(db, user, staying),
    stamps: stamps_of(moving),
  }
}

pub fn moving_with(db: State, user: User, proposal_id: Str) -> List<Phase> {
  as_shown(db, user, sort_out(db, user, proposal_id).0)
}

// Moves the phases that were `seen` by so many weeks. This leaves its caller to check that signed
// work still fits.
pub fn move(
  user: User,
  edit db: State,
  this_week: Week,
  proposal_id: Str,
  seen: [Stamp],
  weeks: Int,
) {
  claim identical(db.people, (old db).people) and identical(db.briefs, (old db).briefs)
  claim if succeeds { only_moves_own(old db, db, user) }
  claim if seen.is_empty() { identical(db.proposals, (old db).proposals) }
  claim every id: Text {
    if succeeds {
      if seen.any(it => it.id == id) {
        has_moved(old db, db, id, weeks, this_week)
      } else {
        identical(db.proposals.row(id), (old db).proposals.row(id))
      }
    }
  }

  (moving, _) = sort_out(db, user, proposal_id)
  if stamps_of(moving) != seen {
    fail calls.invalid("Its later phases have changed since they were shown. Look at them again.")
      .with_code("changed_elsewhere")
  }

  for id, saved in moving {
    invariant identical(db.people, (old db).people) and identical(db.briefs, (old db).briefs)
    invariant if moving.is_empty() { identical(db.proposals, (old db).proposals) }
    invariant every other: Text {
      if moving.has(other) and not _rest.has(other) {
        has_moved(old db, db, other, weeks, this_week)
      } else {
        identical(db.proposals.row(other), (old db).proposals.row(other))
      }
    }

    db.proposals.put(id, shifted(saved, access.brief(db, user, id).title, weeks, this_week))
  }
}

fn shifted(saved: Proposal, title: Str, weeks: Int, this_week: Week) -> Proposal {
  claim if succeeds {
    identical(result, Proposal { ..saved, reservations: result.reservations })
      and are_shifted(saved.reservations, result.reservations, weeks, this_week)
  }

  if saved.reservations.any((_, it) => it.span.first + weeks < this_week) {
    fail calls.invalid("{title} would start before this week. Choose a later week.")
  }

  if saved.reservations.any((_, it) => it.span.first + weeks > this_week + horizon) {
    fail calls.invalid(
      "{title} would have hours that start more than {horizon} weeks ahead. Choose an earlier week."
    )
  }

  var moved = copy saved.reservations
  for _, edit reservation in moved { reservation.span.first += weeks }
  Proposal { ..saved, reservations: moved }
}

// The later phases that the user's move takes along, and those that are another lead's.
fn sort_out(db: State, user: User, proposal_id: Str) -> (Map<Text, Proposal>, Map<Text, Proposal>) {
  claim if succeeds {
    every id, saved in result.0 {
      identical(db.proposals.row(id), some(saved)) and may_move(user, saved)
    }
  }

  var moving = Map<Text, Proposal>(), staying = Map<Text, Proposal>()
  if access.proposal(db, user, proposal_id).reservations.is_empty() { return (moving, staying) }
  pipeline = access.pipeline(db, user)
  later = pipeline.phases_after(proposal_id)
  for id, entry in pipeline.entries {
    invariant every done, saved in moving {
      identical(db.proposals.row(done), some(saved)) and may_move(user, saved)
    }

    is_staffed = not entry.proposal.reservations.is_empty()
    if not later.has(id) or not is_staffed or entry.standing is :lost | :dropped { continue }
    if access.may_staff(user, entry) {
      moving[id] = entry.proposal
    } else if not access.may_edit(user, entry.proposal) {
      staying[id] = entry.proposal
    }
  }

  (moving, staying)
}

fn as_shown(db: State, user: User, phases: Map<Text, Proposal>) -> List<Phase> {
  shown = phases.map((id, saved) => Phase {
    id,
    title: access.brief(db, user, id).title,
    lead: db.name_of(saved.lead_id),
    start: saved.first_week() else panic("only a phase with reservations is listed"),
  })

  shown.sorted_by(it => (it.start, unicode.name_key(it.title)))
}

fn stamps_of(phases: Map<Text, Proposal>) -> List<Stamp> {
  claim every id: Text { result.any(it => it.id == id) == phases.has(id) }

  phases.map((id, saved) => Stamp { id, digest: digest_of(saved) }).sorted_by(it => it.id)
}

fn digest_of(saved: Proposal) -> Text {
  lines = saved.reservations.map((id, reservation) => {
    Reservation { person_id, span, hours } = reservation
    "{id} {person_id} {span.first} {span.weeks} {hours}"
  })

  codec.base64(sha256.sha256(lines.join("\n")))
}

// ## What the claims mean

// The proposal's reservations have moved by so many weeks, and nothing else of it has changed.
pub spec fn has_moved(before: State, after: State, id: Text, weeks: Int, this_week: Int) -> Bool {
  before.proposals.row(id) is some(was)
    and after.proposals.row(id) is some(now)
    and identical(now, Proposal { ..was, reservations: now.reservations })
    and are_shifted(was.reservations, now.reservations, weeks, this_week)
}

// Each keeps its person, length and hours, and starts this week or in the next 104.
pub spec fn are_shifted(
  before: Map<Text, Reservation>,
  after: Map<Text, Reservation>,
  weeks: Int,
  this_week: Int,
) -> Bool {
  every id: Text {
    match (before.get(id), after.get(id)) {
      (some(was), some(now)) => now.person_id == was.person_id
        and now.hours == was.hours
        and now.span.weeks == was.span.weeks
        and now.span.first == was.span.first + weeks
        and this_week <= now.span.first <= this_week + 104
      (none, none) => true
      else => false
    }
  }
}

// Whatever has changed was the user's to change, and wasn't lost.
pub spec fn only_moves_own(before: State, after: State, user: User) -> Bool {
  every id: Text {
    identical(after.proposals.row(id), before.proposals.row(id))
      or (before.proposals.row(id) is some(was) and may_move(user, was))
  }
}

spec fn may_move(user: User, saved: Proposal) -> Bool {
  match saved.status {
    :open => roles.is_director(user.role) or saved.lead_id == user.id
    :signed => roles.is_director(user.role)
    :lost => false
  }
}
