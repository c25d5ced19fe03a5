// Signed hours that a move would take out of past weeks. Nothing says whether they were worked, so
// the director is asked.
import ./state { State }

// ## What the claims mean

// The proposal is signed, and has hours in a week before this one.
pub spec fn has_begun(db: State, id: Text, this_week: Int) -> Bool {
  db.proposals.row(id) is some(saved)
    and saved.status is :signed
    and any _, it in saved.reservations { it.span.first < this_week }
}

// `total` is all of its hours, less those from this week on.
pub spec fn is_total(db: State, id: Text, this_week: Int, total: Int?) -> Bool {
  db.proposals.row(id) is some(saved)
    and total is some(hours)
    and hours == saved.reservations.values().sum(it => {
      weeks_left = min(max(it.span.first + it.span.weeks - this_week, 0), it.span.weeks)
      it.hours * (it.span.weeks - weeks_left)
    })
}
