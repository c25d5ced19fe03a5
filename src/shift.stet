// Shifting all of a proposal's reservations by the same number of weeks, for a move or for a copy.
import ../share/weeks { Span, Week }
import ./calendar
import ./proposal { Proposal, Reservation }

// The reservations, shifted so that the earliest begins in `start`. Each has to be able to start.
pub fn starting_in(saved: Proposal, start: Int, this_week: Week) -> Map<Text, Reservation> {
  claim if succeeds {
    are_shifted(saved.reservations, result, start - (saved.first_week() else start), this_week)
  }

  claim if succeeds and not saved.reservations.is_empty() {
    any _, it in result { it.span.first == start }
  }

  weeks = start - (saved.first_week() else start)
  for _, it in saved.reservations { calendar.check_can_start(it.span.first + weeks, this_week) }
  by_weeks(saved.reservations, weeks)
}

// This refuses nothing, so first check that each can start in its new week.
pub fn by_weeks(reservations: Map<Text, Reservation>, weeks: Int) -> Map<Text, Reservation> {
  claim every id: Text {
    match (reservations.get(id), result.get(id)) {
      (some(was), some(now)) => now.span.first == was.span.first + weeks
        and identical(now, Reservation { ..was, span: Span { ..was.span, first: now.span.first } })
      (none, none) => true
      else => false
    }
  }

  var shifted = copy reservations
  for _, edit reservation in shifted { reservation.span.first += weeks }
  shifted
}

// ## What the claims mean

// Each keeps its person, length and hours, and starts this week or in the next 104.
pub spec fn are_shifted(
  before: Map<Text, Reservation>,
  after: Map<Text, Reservation>,
  weeks: Int,
  this_week: Int,
) -> Bool {
  every id: Text {
    match (before.get(id), after.get(id)) {
      (some(was), some(now)) => now.person_id == was.person_id
        and now.hours == was.hours
        and now.span.weeks == was.span.weeks
        and now.span.first == was.span.first + weeks
        and this_week <= now.span.first <= this_week + 104
      (none, none) => true
      else => false
    }
  }
}
