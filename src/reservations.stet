// Reserving people's hours for a proposal.
import calls { Edit, Seen }
import server/backend { Now, Request, Tx, User }
import server/members { Members }
import ../share/weeks { Week, week_at }
import ./access
import ./calendar
import ./capacity
import ./later_phases { Stamp }
import ./past_hours
import ./person { Profile }
import ./proposal { Proposal, Reservation, max_reservations }
import ./state { database, State }

pub data Line { key id: Text, reservation: Reservation }
pub data Candidate { key id: Text, profile: Profile, is_disabled: Bool }

// `lines` are in the order that they start, and `candidates` are everyone on the team.
pub data Staffing {
  proposal_id: Text,
  lines: List<Line>,
  candidates: List<Candidate>,
  this_week: Week,
  may_change: Bool,
}

// A query that takes `db` can't see whose account is disabled.
export query of(user: User, request: Request, now: Now, proposal_id: Text) -> Staffing {
  accounts = database.members()
  database.read(request, db => staffing_in(db, accounts, user, week_at(now), proposal_id))
}

fn staffing_in(
  db: State,
  accounts: Members,
  user: User,
  this_week: Week,
  proposal_id: Str,
) -> Staffing {
  saved = access.proposal(db, user, proposal_id)
  candidates = access.people(db, user).map(((id, person)) => Candidate {
    id,
    profile: person.profile,
    is_disabled: is_disabled(accounts, id),
  })

  Staffing {
    proposal_id,
    lines: lines_of(saved),
    candidates: candidates.sorted_by(candidate => candidate.profile.name),
    this_week,
    may_change: access.may_edit(user, saved)
      and access.staffing_refusal(db, user, proposal_id, saved) is none,
  }
}

pub fn lines_of(saved: Proposal) -> List<Line> {
  lines = saved.reservations.map((id, reservation) => Line { id, reservation })
  lines.sorted_by(line => line.reservation.span.first)
}

export mutation add(
  user: User,
  edit db: State,
  edit tx: Tx,
  now: Now,
  proposal_id: Text,
  wanted: Reservation,
) {
  claim if succeeds { chooses_nobody_disabled(old db, db, old tx) }

  var saved = access.proposal_to_staff(db, user, proposal_id)
  if saved.reservations.size >= max_reservations {
    fail calls.invalid(
      "A proposal can have up to {max_reservations} reservations. Split it into phases."
    )
  }

  check_can_choose(db, tx.members, user, wanted.person_id)
  calendar.check_can_start(wanted.span.first, week_at(now))
  saved.reservations[tx.new_id()] = wanted
  save(edit db, proposal_id, saved)
}

export mutation change(
  user: User,
  edit db: State,
  edit tx: Tx,
  now: Now,
  proposal_id: Text,
  id: Text,
  typed: Edit<Reservation>,
) -> Reservation {
  claim if succeeds { chooses_nobody_disabled(old db, db, old tx) }

  var saved = access.proposal_to_staff(db, user, proposal_id)
  current = find(saved, id)
  wanted = typed.over(current)
  if wanted.person_id != current.person_id {
    check_can_choose(db, tx.members, user, wanted.person_id)
  }

  // One that has begun can still be shortened or extended.
  if wanted.span.first != current.span.first {
    calendar.check_can_start(wanted.span.first, week_at(now))
  }

  saved.reservations[id] = wanted
  save(edit db, proposal_id, saved)
  wanted
}

export mutation release(user: User, edit db: State, proposal_id: Text, seen: Seen<Line>) {
  var saved = access.proposal_to_staff(db, user, proposal_id)
  id = seen.value.id
  seen.check_unchanged(Line { id, reservation: find(saved, id) })
  saved.reservations.retain((other_id, _) => other_id != id)
  save(edit db, proposal_id, saved)
}

// A freelancer has no account, so is never disabled.
pub fn is_disabled(accounts: Members, person_id: Str) -> Bool {
  accounts.get(person_id)?.disabled == true
}

fn check_can_choose(db: State, accounts: Members, user: User, person_id: Str) {
  name = access.person(db, user, person_id).profile.name
  if is_disabled(accounts, person_id) {
    fail calls.invalid("{name} has been disabled. Choose someone else.")
  }
}

// An open proposal may ask for more than anyone has, but a signed one has to fit.
fn save(edit db: State, id: Str, changed: Proposal) {
  db.proposals.put(id, changed)
  if changed.status is :signed { capacity.check(db) }
}

fn find(saved: Proposal, id: Str) -> Reservation {
  saved.reservations.get(id) else fail calls.not_found("Those hours have already been released.")
}

// Moves every reservation by the same number of weeks, as when a client is slow to decide. Its
// later phases go with it if `phases` says which were shown. `past` has the signed hours in past
// weeks that were shown, by proposal, and `moves_past` agrees to move those. This is one change, so
// a refusal undoes all of it.
export mutation move_start(
  user: User,
  edit db: State,
  now: Now,
  proposal_id: Text,
  seen: Seen<List<Line>>,
  start: Week,
  // allow(unchecked-edit): this default names no phases, so it decides nothing about them.
  phases: Seen<List<Stamp>?> = Seen.of(none),
  // allow(unchecked-edit): this default names no hours, so it agrees to none.
  past: Seen<Map<Text, Int>> = Seen.of(Map()),
  moves_past: Bool = false,
) {
  // Signed hours only leave past weeks if a director agreed to just those hours.
  claim every id: Text {
    is_changed = not identical(db.proposals.row(id), (old db).proposals.row(id))
    if succeeds and is_changed and past_hours.has_begun(old db, id, week_at(now)) {
      access.is_director(user)
        and moves_past
        and past_hours.is_total(old db, id, week_at(now), past.value.get(id))
    }
  }

  claim if succeeds
      and db.proposals.row(proposal_id) is some(moved)
      and not moved.reservations.is_empty() {
    (every _, it in moved.reservations { it.span.first >= start })
      and (any _, it in moved.reservations { it.span.first == start })
  }

  claim if succeeds { later_phases.only_moves_own(old db, db, user) }
  claim if succeeds and capacity.overbooks_nobody(old db) { capacity.overbooks_nobody(db) }

  spec named = phases.value else []
  spec old_start = (old db).proposals.row(proposal_id)?.first_week() else start
  claim every id: Text {
    if succeeds {
      if id == proposal_id or named.any(it => it.id == id) {
        later_phases.has_moved(old db, db, id, start - old_start, week_at(now))
      } else {
        identical(db.proposals.row(id), (old db).proposals.row(id))
      }
    }
  }

  var saved = access.proposal_to_staff(db, user, proposal_id)
  seen.check_unchanged(lines_of(saved))
  moving = [proposal_id] + (phases.value else []).map(it => it.id)
  past_hours.check_agreed(db, moving, week_at(now), past.value, moves_past)
  if phases.value is some(shown) {
    weeks = start - (saved.first_week() else start)
    later_phases.move(user, edit db, week_at(now), proposal_id, shown, weeks)
  }

  saved.reservations = starting_in(saved, start, week_at(now))
  db.proposals.put(proposal_id, saved)

  // Phases may pass through each other's weeks, so this waits until all of them have moved.
  if saved.status is :signed or (phases.value?.size else 0) > 0 {
    capacity.check(db)
  } else {
    prove db.proposals.differs_only_at((old db).proposals, proposal_id)
    prove capacity.adds_no_signed_work(old db, db)
  }
}

// The proposal's reservations, moved together so that the earliest begins in `start`.
pub fn starting_in(saved: Proposal, start: Int, this_week: Week) -> Map<Text, Reservation> {
  claim if succeeds {
    later_phases.are_shifted(
      saved.reservations,
      result,
      start - (saved.first_week() else start),
      this_week,
    )
  }

  var moved = copy saved.reservations
  old_start = saved.first_week() else return moved
  for _, edit reservation in moved {
    first = reservation.span.first - old_start + start
    calendar.check_can_start(first, this_week)
    reservation.span.first = first
  }

  moved
}

// ## What the claims mean

// Each reservation for someone who is disabled was already theirs.
spec fn chooses_nobody_disabled(before: State, after: State, tx: Tx) -> Bool {
  every proposal_id: Text {
    if after.proposals.row(proposal_id) is some(proposal) {
      every id, it in proposal.reservations {
        if tx.members.get(it.person_id)?.disabled == true {
          before.proposals.row(proposal_id)?.reservations.get(id)?.person_id == it.person_id
        }
      }
    }
  }
}
