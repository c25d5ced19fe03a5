// Signed hours that a move would take out of past weeks. Nothing says whether they were worked, so
// the director is asked.
import calls
import server/backend { Now, User }
import ../share/weeks { Week, week_at }
import ./access
import ./later_phases
import ./state { State }

// `hours` is the proposal's total before this week.
pub data PastHours { key id: Text, title: Text, hours: Int }

// The proposal comes first, and then the phases that would move with it. Any that has no such hours
// is left out.
export query of(user: User, db: State, now: Now, proposal_id: Text) -> List<PastHours> {
  ids = [proposal_id] + later_phases.moving_with(db, user, proposal_id).map(it => it.id)
  ids.filter_map(id => {
    hours = try total(db, id, week_at(now))
    PastHours { id, title: access.brief(db, user, id).title, hours }
  })
}

// Call this before moving the proposals in `ids`. `shown` has the totals that the form named.
pub fn check_agreed(
  db: State,
  ids: [Text],
  this_week: Week,
  shown: Map<Text, Int>,
  is_agreed: Bool,
) {
  claim every id in ids {
    if succeeds and has_begun(db, id, this_week) {
      is_agreed and is_total(db, id, this_week, shown.get(id))
    }
  }

  if ids.any(id => total(db, id, this_week) != shown.get(id)) {
    fail calls.invalid(
      "The signed hours in past weeks have changed since they were shown. Look at them again."
    ).with_code("changed_elsewhere")
  }

  if not shown.is_empty() and not is_agreed {
    fail calls.invalid(
      "That would move signed hours out of past weeks. Tick “Move those hours too” to agree."
    )
  }
}

// This is none unless the proposal is signed, and has hours before this week.
fn total(db: State, id: Str, this_week: Week) -> Int? {
  saved = try db.proposals.get(id)
  if saved.status is not :signed or try saved.first_week() >= this_week { return none }
  saved.reservations.values()
    .sum(it => it.hours * (this_week - it.span.first).clamp(0, it.span.weeks))
}

// ## What the claims mean

// The proposal is signed, and has hours in a week before this one.
pub spec fn has_begun(db: State, id: Text, this_week: Int) -> Bool {
  db.proposals.row(id) is some(saved)
    and saved.status is :signed
    and any _, it in saved.reservations { it.span.first < this_week }
}

// `total` is all of its hours, less those from this week on.
pub spec fn is_total(db: State, id: Text, this_week: Int, total: Int?) -> Bool {
  db.proposals.row(id) is some(saved)
    and total is some(hours)
    and hours == saved.reservations.values().sum(it => {
      weeks_left = min(max(it.span.first + it.span.weeks - this_week, 0), it.span.weeks)
      it.hours * (it.span.weeks - weeks_left)
    })
}
