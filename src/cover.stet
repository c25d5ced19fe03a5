// Passing some of a reservation's hours on to someone else.
import calls { CallError, Seen }
import server/backend { Now, Tx, User }
import server/members { Members }
import ../share/weeks { Span, Week, horizon, week_at }
import ./access
import ./capacity
import ./person { Person }
import ./proposal { Hours, Proposal, Reservation, max_reservations }
import ./reservations { Line }
import ./state { State }

// `passed` is the new reservation, whose hours come out of the one that was seen.
export mutation pass(
  user: User,
  edit db: State,
  edit tx: Tx,
  now: Now,
  proposal_id: Text,
  seen: Seen<Line>,
  passed: Reservation,
) {
  hand_on(user, edit db, edit tx, week_at(now), proposal_id, seen.value, passed)
  if db.is_signed(proposal_id) { capacity.check(db) }
}

// Who takes how many of a signed reservation's hours, in the weeks that it shares with time off.
pub data Cover { proposal_id: Text, seen: Line, person_id: Text, hours: Hours }

// Makes one of the passes for someone's time off. A refusal says which project it's about.
pub fn arrange(
  user: User,
  edit db: State,
  edit tx: Tx,
  this_week: Week,
  absent_id: Str,
  absence: Span,
  cover: Cover,
) {
  Cover { proposal_id, seen, person_id, hours } = cover
  title = access.brief(db, user, proposal_id).title
  {
    if not db.is_signed(proposal_id) {
      fail out_of_date("It's no longer signed, so it needs no cover.")
    }

    source = as_seen(access.proposal(db, user, proposal_id), seen)
    if source.person_id != absent_id { fail calls.invalid("Those hours are someone else's.") }
    span = source.span.shared_with(absence)
      else fail calls.invalid("That reservation has none of the time off's weeks.")
    hand_on(user, edit db, edit tx, this_week, proposal_id, seen, Reservation {
      person_id,
      span,
      hours,
    })
  } catch refusal {
    fail CallError { ..refusal, message: "{title}: {refusal.message}" }
  }
}

// This leaves its caller to check that signed work still fits.
fn hand_on(
  user: User,
  edit db: State,
  edit tx: Tx,
  this_week: Week,
  proposal_id: Str,
  seen: Line,
  passed: Reservation,
) {
  var saved = access.proposal_to_staff(db, user, proposal_id)
  source = as_seen(saved, seen)
  check_is_part(source, passed.span, passed.hours, this_week)
  taker = access.person(db, user, passed.person_id)
  if exclusion(tx.members, source, passed.person_id, taker, passed.span) is some(reason) {
    fail calls.invalid("{taker.profile.name} {reason}. Choose someone else.")
  }

  split(edit saved, edit tx, seen.id, passed, this_week)
  db.proposals.put(proposal_id, saved)
}

const has_changed = "That reservation has changed since it was shown. Look at it again."

fn as_seen(saved: Proposal, seen: Line) -> Reservation {
  source = find(saved, seen.id)
  if source != seen.reservation { fail out_of_date(has_changed) }
  source
}

pub fn find(saved: Proposal, id: Str) -> Reservation {
  saved.reservations.get(id)
    else fail out_of_date("That reservation has since been released or passed on.")
}

// This has the code of a `Seen`'s refusal, by which a form knows that its screen was behind.
fn out_of_date(message: Str) -> CallError { calls.invalid(message).with_code("changed_elsewhere") }

// Only weeks and hours that the reservation has can be passed on, and no week that has passed.
pub fn check_is_part(source: Reservation, span: Span, hours: Hours, this_week: Week) {
  if span.first < this_week {
    fail calls.invalid("That week has passed. Choose this week or a later one.")
  }

  if span.first < source.span.first or span.last() > source.span.last() {
    fail calls.invalid("Choose weeks that the reservation covers.")
  }

  if hours > source.hours {
    fail calls.invalid("The reservation only has {source.hours} h a week to pass on.")
  }
}

// Returns why someone can't be chosen for these weeks, or none if they can.
pub fn exclusion(
  accounts: Members,
  source: Reservation,
  id: Str,
  person: Person,
  span: Span,
) -> Str? {
  if id == source.person_id { return "already has these hours" }
  if accounts.get(id)?.disabled == true { return "has been disabled" }
  if every week in span.first..=span.last() { person.hours_in(week) == 0 } {
    return "has no hours in those weeks"
  }

  none
}

// The first piece that's left keeps the reservation's id, so that a screen that's behind is told
// that it has changed, and not that it's gone.
fn split(edit saved: Proposal, edit tx: Tx, id: Str, passed: Reservation, this_week: Week) {
  source = find(saved, id)
  kept = what_is_left(source, passed)
  if saved.reservations.size + kept.size > max_reservations {
    fail calls.invalid(
      "A proposal can have up to {max_reservations} reservations, and this would make {saved.reservations.size + kept.size}."
    )
  }

  if passed.span.first > this_week + horizon
      or kept.any(it => it.span.first > this_week + horizon) {
    fail calls.invalid(
      "Every reservation has to start in the next two years, and this would make one that doesn't."
    )
  }

  saved.reservations.retain((other_id, _) => other_id != id)
  for at, piece in kept {
    saved.reservations[if at == 0 { Text(id) } else { tx.new_id() }] = piece
  }

  saved.reservations[tx.new_id()] = passed
}

// What the first person keeps before, during and after the weeks that are passed on.
fn what_is_left(source: Reservation, passed: Reservation) -> List<Reservation> {
  (whole, part) = (source.span, passed.span)
  var kept = List<Reservation>()
  if whole.first < part.first {
    kept.push(Reservation { ..source, span: Span { ..whole, weeks: part.first - whole.first } })
  }

  if passed.hours < source.hours {
    kept.push(Reservation { ..source, span: part, hours: source.hours - passed.hours })
  }

  if part.last() < whole.last() {
    after = Span { first: part.last() + 1, weeks: whole.last() - part.last() }
    kept.push(Reservation { ..source, span: after })
  }

  kept
}
