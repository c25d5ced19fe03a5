// Reserving people's hours for a proposal.
import calls { Edit, Seen }
import server/backend { Now, Request, Tx, User }
import server/members { Members }
import ../share/staleness { out_of_date }
import ../share/weeks { Week, week_at }
import ./access
import ./account
import ./calendar
import ./capacity
import ./eligibility { exclusion_from_reserving }
import ./person { Profile }
import ./proposal { Proposal, Reservation, max_reservations }
import ./state { database, State }

pub data Line { key id: Text, reservation: Reservation }
pub data Teammate { key id: Text, profile: Profile, is_disabled: Bool }

// `lines` are in the order that they start, and `team` is everyone, even those who can't be chosen.
pub data Staffing {
  proposal_id: Text,
  lines: List<Line>,
  team: List<Teammate>,
  this_week: Week,
  may_change: Bool,
}

// A query that takes `db` can't see whose account is disabled.
export query of(user: User, request: Request, now: Now, proposal_id: Text) -> Staffing {
  accounts = database.members()
  database.read(request, db => staffing_in(db, accounts, user, week_at(now), proposal_id))
}

fn staffing_in(
  db: State,
  accounts: Members,
  user: User,
  this_week: Week,
  proposal_id: Str,
) -> Staffing {
  saved = access.proposal(db, user, proposal_id)
  team = access.people(db, user).map(((id, person)) => Teammate {
    id,
    profile: person.profile,
    is_disabled: account.is_disabled(accounts, id),
  })

  Staffing {
    proposal_id,
    lines: lines_of(saved),
    team: team.sorted_by(it => it.profile.name),
    this_week,
    may_change: access.may_staff(user, saved, () => db.standing(proposal_id, saved)),
  }
}

pub fn lines_of(saved: Proposal) -> List<Line> {
  lines = saved.reservations.map((id, reservation) => Line { id, reservation })
  lines.sorted_by(line => line.reservation.span.first)
}

export mutation add(
  user: User,
  edit db: State,
  edit tx: Tx,
  now: Now,
  proposal_id: Text,
  wanted: Reservation,
) {
  claim if succeeds { chooses_nobody_disabled(old db, db, old tx) }

  var saved = access.proposal_to_staff(db, user, proposal_id)
  if saved.reservations.size >= max_reservations {
    fail calls.invalid(
      "A proposal can have up to {max_reservations} reservations. Split it into phases."
    )
  }

  check_can_choose(db, tx.members, user, wanted.person_id)
  calendar.check_can_start(wanted.span.first, week_at(now))
  saved.reservations[tx.new_id()] = wanted
  save(edit db, proposal_id, saved)
}

export mutation change(
  user: User,
  edit db: State,
  edit tx: Tx,
  now: Now,
  proposal_id: Text,
  id: Text,
  typed: Edit<Reservation>,
) -> Reservation {
  claim if succeeds { chooses_nobody_disabled(old db, db, old tx) }

  var saved = access.proposal_to_staff(db, user, proposal_id)
  current = find_to_edit(saved, id)
  wanted = typed.over(current)
  if wanted.person_id != current.person_id {
    check_can_choose(db, tx.members, user, wanted.person_id)
  }

  // One that has begun can still be shortened or extended.
  if wanted.span.first != current.span.first {
    calendar.check_can_start(wanted.span.first, week_at(now))
  }

  saved.reservations[id] = wanted
  save(edit db, proposal_id, saved)
  wanted
}

export mutation release(user: User, edit db: State, proposal_id: Text, seen: Seen<Line>) {
  var saved = access.proposal_to_staff(db, user, proposal_id)
  id = seen.value.id
  seen.check_unchanged(Line { id, reservation: find_to_edit(saved, id) })
  saved.reservations.retain((other_id, _) => other_id != id)
  save(edit db, proposal_id, saved)
}

fn check_can_choose(db: State, accounts: Members, user: User, person_id: Str) {
  person = access.person(db, user, person_id)
  if exclusion_from_reserving(accounts, person_id) is some(exclusion) {
    fail exclusion.refusal(person)
  }
}

// An open proposal may ask for more than anyone has, but a signed one has to fit.
fn save(edit db: State, id: Str, changed: Proposal) {
  db.proposals.put(id, changed)
  if changed.status is :signed { capacity.check(db) }
}

fn find_to_edit(saved: Proposal, id: Str) -> Reservation {
  saved.reservations.get(id) else fail calls.not_found("Those hours have already been released.")
}

// Unlike an edit, a pass is refused as out of date if its reservation is gone. The form for time
// off sends several, and that tells it to drop this one's cover and keep the rest.
pub fn find_to_pass_on(saved: Proposal, id: Str) -> Reservation {
  saved.reservations.get(id)
    else fail out_of_date("That reservation has since been released or passed on.")
}

// ## What the claims mean

// Each reservation for someone who is disabled was already theirs.
spec fn chooses_nobody_disabled(before: State, after: State, tx: Tx) -> Bool {
  every proposal_id: Text {
    if after.proposals.row(proposal_id) is some(proposal) {
      every id, it in proposal.reservations {
        if account.is_disabled_in(tx, it.person_id) {
          before.proposals.row(proposal_id)?.reservations.get(id)?.person_id == it.person_id
        }
      }
    }
  }
}
