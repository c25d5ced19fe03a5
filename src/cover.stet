// Passing some of a reservation's hours on to someone else.
import calls { CallError, Seen }
import server/backend { Now, Tx, User }
import ../share/staleness { out_of_date }
import ../share/weeks { Span, Week, horizon, week_at }
import ./access
import ./account
import ./calendar
import ./capacity
import ./eligibility { exclusion_from_cover }
import ./outcomes { hours_of, hours_once_won }
import ./proposal { Hours, Proposal, Reservation, max_reservations }
import ./reservations { Line, find_to_pass_on }
import ./state { State }

// `passed` is the new reservation, whose hours come out of the one that was seen.
export mutation pass(
  user: User,
  edit db: State,
  edit tx: Tx,
  now: Now,
  proposal_id: Text,
  seen: Seen<Line>,
  passed: Reservation,
) {
  claim if succeeds {
    moves(old db, db, proposal_id, seen.value.reservation.person_id, passed)
  }

  claim if succeeds {
    only_restaffs(old db, db, passed.span) and passed.span.first >= week_at(now)
  }

  claim if succeeds {
    is_reserved(db, proposal_id, passed) and passed.person_id != seen.value.reservation.person_id
  }

  claim if succeeds { not account.is_disabled_in(old tx, passed.person_id) }

  hand_on(user, edit db, edit tx, week_at(now), proposal_id, seen.value, passed)
  if db.is_signed(proposal_id) { capacity.check(db) }
}

// Who takes how many of a signed reservation's hours, in the weeks that it shares with time off.
pub data Cover { proposal_id: Text, seen: Line, person_id: Text, hours: Hours }

// Makes one of the passes for someone's time off. A refusal says which project it's about.
pub fn arrange(
  user: User,
  edit db: State,
  edit tx: Tx,
  this_week: Week,
  absent_id: Str,
  absence: Span,
  cover: Cover,
) {
  claim if succeeds {
    only_restaffs(old db, db, absence) and keeps_unsigned(old db, db)
  }

  claim if succeeds {
    is_arranged(db, absent_id, absence, cover) and keeps_others(old db, db, absent_id)
  }

  claim if succeeds { not account.is_disabled_in(old tx, cover.person_id) }
  claim identical(db.people, (old db).people) and identical(tx.members, (old tx).members)
  claim if succeeds and (old db).reserves_only_the_team() { db.reserves_only_the_team() }

  Cover { proposal_id, seen, person_id, hours } = cover
  title = access.brief(db, user, proposal_id).title
  {
    if not db.is_signed(proposal_id) {
      fail out_of_date("It's no longer signed, so it needs no cover.")
    }

    source = as_seen(access.proposal(db, user, proposal_id), seen)
    if source.person_id != absent_id { fail calls.invalid("Those hours are someone else's.") }
    span = source.span.shared_with(absence)
      else fail calls.invalid("That reservation has none of the time off's weeks.")
    hand_on(user, edit db, edit tx, this_week, proposal_id, seen, Reservation {
      person_id,
      span,
      hours,
    })
  } catch refusal {
    fail CallError { ..refusal, message: "{title}: {refusal.message}" }
  }
}

// This leaves its caller to check that signed work still fits.
fn hand_on(
  user: User,
  edit db: State,
  edit tx: Tx,
  this_week: Week,
  proposal_id: Str,
  seen: Line,
  passed: Reservation,
) {
  claim if succeeds {
    moves(old db, db, proposal_id, seen.reservation.person_id, passed)
  }

  claim if succeeds {
    only_restaffs(old db, db, passed.span) and passed.span.first >= this_week
  }

  claim if succeeds {
    is_reserved(db, proposal_id, passed) and passed.person_id != seen.reservation.person_id
  }

  claim if succeeds { keeps_others(old db, db, seen.reservation.person_id) }
  claim if succeeds { not account.is_disabled_in(old tx, passed.person_id) }
  claim identical(tx.members, (old tx).members)

  var saved = access.proposal_to_staff(db, user, proposal_id)
  source = as_seen(saved, seen)
  check_is_part(source, passed.span, passed.hours, this_week)
  taker = access.person(db, user, passed.person_id)
  exclusion = exclusion_from_cover(tx.members, source, passed.person_id, taker, passed.span)
  if exclusion is some(reason) { fail reason.refusal(taker) }

  split(edit saved, edit tx, seen.id, passed, this_week)
  db.proposals.put(proposal_id, saved)
}

const has_changed = "That reservation has changed since it was shown. Look at it again."

fn as_seen(saved: Proposal, seen: Line) -> Reservation {
  source = find_to_pass_on(saved, seen.id)
  if source != seen.reservation { fail out_of_date(has_changed) }
  source
}

// Only weeks and hours that the reservation has can be passed on, and no week that has passed.
pub fn check_is_part(source: Reservation, span: Span, hours: Hours, this_week: Week) {
  calendar.check_has_not_passed(span.first, this_week)
  if span.first < source.span.first or span.last() > source.span.last() {
    fail calls.invalid("Choose weeks that the reservation covers.")
  }

  if hours > source.hours {
    fail calls.invalid("The reservation only has {source.hours} h a week to pass on.")
  }
}

// The first piece that's left keeps the reservation's id, so that a screen that's behind is told
// that it has changed, and not that it's gone.
fn split(edit saved: Proposal, edit tx: Tx, id: Str, passed: Reservation, this_week: Week) {
  proved require saved.reservations.get(id) is some(source) and is_part(source, passed)
  claim identical(saved, Proposal { ..old saved, reservations: saved.reservations })
  claim identical(tx.members, (old tx).members)
  claim every week: Int {
    if succeeds {
      total_in(saved.reservations.values(), week)
        == total_in((old saved).reservations.values(), week)
    }
  }

  claim every person_id: Text {
    every week: Int {
      if succeeds and (old saved).reservations.get(id) is some(source) {
        hours_of(saved.reservations.values(), person_id, week)
          == hours_of((old saved).reservations.values(), person_id, week)
            + gain(source.person_id, passed, person_id, week)
      }
    }
  }

  claim every _, it in saved.reservations {
    it.person_id == passed.person_id or (old saved).reserves(it.person_id)
  }

  claim if succeeds { saved.reservations.values().has(passed) }
  claim every other_id, it in (old saved).reservations {
    other_id == id or saved.reservations.values().has(it)
  }

  source = find_to_pass_on(saved, id)
  kept = what_is_left(source, passed)
  if saved.reservations.size + kept.size > max_reservations {
    fail calls.invalid(
      "A proposal can have up to {max_reservations} reservations, and this would make {saved.reservations.size + kept.size}."
    )
  }

  if passed.span.first > this_week + horizon
      or kept.any(it => it.span.first > this_week + horizon) {
    fail calls.invalid(
      "Every reservation has to start in the next two years, and this would make one that doesn't."
    )
  }

  saved.reservations.retain((other_id, _) => other_id != id)
  spec others = saved.reservations.values()
  pieces = kept + [passed]
  for at, piece in pieces {
    invariant saved.reservations.values() == others + pieces[..at]
    invariant identical(saved, Proposal { ..old saved, reservations: saved.reservations })
    invariant identical(tx.members, (old tx).members)

    piece_id = if at == 0 and not kept.is_empty() { Text(id) } else { tx.new_id() }
    if saved.reservations.has(piece_id) { panic("an id is only given out once") }
    saved.reservations[piece_id] = piece
  }

  prove every person_id: Text {
    every week: Int {
      hours_of(pieces, person_id, week)
        == hours_of([source], person_id, week) + gain(source.person_id, passed, person_id, week)
    }
  }

  prove every person_id: Text {
    every week: Int {
      hours_of(others, person_id, week) + hours_of([source], person_id, week)
        == hours_of((old saved).reservations.values(), person_id, week)
    }
  }
}

// What the first person keeps before, during and after the weeks that are passed on.
fn what_is_left(source: Reservation, passed: Reservation) -> List<Reservation> {
  proved require is_part(source, passed)
  claim every it in result { it.person_id == source.person_id }
  claim every week: Int {
    total_in(result, week) + total_in([passed], week) == total_in([source], week)
  }

  (whole, part) = (source.span, passed.span)
  var kept = List<Reservation>()
  if whole.first < part.first {
    kept.push(Reservation { ..source, span: Span { ..whole, weeks: part.first - whole.first } })
  }

  if passed.hours < source.hours {
    kept.push(Reservation { ..source, span: part, hours: source.hours - passed.hours })
  }

  if part.last() < whole.last() {
    after = Span { first: part.last() + 1, weeks: whole.last() - part.last() }
    kept.push(Reservation { ..source, span: after })
  }

  kept
}

// ## What the claims mean

// In this proposal, the hours go from the giver to the taker. No other hours or proposals change.
spec fn moves(before: State, after: State, id: Text, giver_id: Str, passed: Reservation) -> Bool {
  after.proposals.differs_only_at(before.proposals, id)
    and before.proposals.row(id) is some(was)
    and after.proposals.row(id) is some(now)
    and every person_id: Text {
      every week: Int {
        hours_of(now.reservations.values(), person_id, week)
          == hours_of(was.reservations.values(), person_id, week)
            + gain(giver_id, passed, person_id, week)
      }
    }
}

spec fn is_part(source: Reservation, passed: Reservation) -> Bool {
  source.span.covers(passed.span.first)
    and source.span.covers(passed.span.last())
    and passed.hours <= source.hours
}

spec fn gain(giver_id: Str, passed: Reservation, person_id: Str, week: Int) -> Int {
  hours = total_in([passed], week)
  (if person_id == passed.person_id { hours } else { 0 })
    - (if person_id == giver_id { hours } else { 0 })
}

// Each proposal has the same lead, links and status, and the same total in each week. Outside
// `span`, everyone has the same load, however the open proposals turn out.
pub spec fn only_restaffs(before: State, after: State, span: Span) -> Bool {
  keeps_totals = every id: Text {
    match (before.proposals.row(id), after.proposals.row(id)) {
      (some(was), some(now)) => identical(now, Proposal { ..was, reservations: now.reservations })
        and every week: Int {
          total_in(now.reservations.values(), week) == total_in(was.reservations.values(), week)
        }
      (none, none) => true
      else => false
    }
  }

  keeps_totals and every won: Set<Text> {
    every person_id: Text {
      every week: Int {
        if week < span.first or week >= span.first + span.weeks {
          hours_once_won(after.proposals.entries(), won, person_id, week)
            == hours_once_won(before.proposals.entries(), won, person_id, week)
        }
      }
    }
  }
}

// Someone else has a reservation for the cover's hours, in just the weeks that are shared.
pub spec fn is_arranged(db: State, absent_id: Str, absence: Span, cover: Cover) -> Bool {
  Cover { proposal_id, seen, person_id, hours } = cover
  person_id != absent_id
    and seen.reservation.span.shared_with(absence) is some(span)
    and is_reserved(db, proposal_id, Reservation { person_id, span, hours })
}

spec fn is_reserved(db: State, id: Text, reservation: Reservation) -> Bool {
  db.proposals.row(id) is some(proposal) and proposal.reservations.values().has(reservation)
}

// Everyone but the giver still has each of their reservations.
spec fn keeps_others(before: State, after: State, giver_id: Str) -> Bool {
  every id: Text {
    every it: Reservation {
      if it.person_id != giver_id and is_reserved(before, id, it) { is_reserved(after, id, it) }
    }
  }
}

pub spec fn keeps_unsigned(before: State, after: State) -> Bool {
  every id: Text {
    if before.proposals.row(id)?.status != :signed {
      identical(after.proposals.row(id), before.proposals.row(id))
    }
  }
}

spec fn total_in(work: [Reservation], week: Int) -> Int {
  work.sum(it => if it.span.first <= week < it.span.first + it.span.weeks {
    Int(it.hours)
  } else {
    0
  })
}
