// Who could take some of a reservation's hours, and how much room each has.
import fields
import unicode
import server/backend { Now, Request, User }
import server/members { Members }
import ../share/weeks { Span, Week, week_at }
import ./access
import ./cover
import ./forecast { Forecast }
import ./impact
import ./person { Person }
import ./proposal { Hours, Reservation }
import ./state { database, State }
import ./workload

// The hours that need cover. `other_cover` is signed work that the same form would also pass on.
pub data Need {
  proposal_id: Text,
  line_id: Text,
  span: Span,
  hours: Hours,
  other_cover: List<Reservation> = [],
}

// The best comes first.
pub type Mark = free | at_risk | no_room

// The figures are for the tightest week, and from before they take the hours.
pub data Substitute {
  key id: Text,
  name: Text,
  job: Text,
  spare_for_certain: Int,
  spare_at_worst: Int,
  mark: Mark,
}

pub Substitute is fields.Fields

// A query that takes `db` can't see whose account is disabled.
export query list(user: User, request: Request, now: Now, need: Need) -> List<Substitute> {
  accounts = database.members()
  database.read(request, db => list_in(db, accounts, user, week_at(now), need))
}

fn list_in(
  db: State,
  accounts: Members,
  user: User,
  this_week: Week,
  need: Need,
) -> List<Substitute> {
  source = cover.find(access.proposal_to_staff(db, user, need.proposal_id), need.line_id)
  cover.check_is_part(source, need.span, need.hours, this_week)
  forecast = impact.once_signed(access.pipeline(db, user), need.proposal_id)
    else panic("only an open or signed proposal can be staffed")
  others = access.people(db, user)
    .filter(((id, person)) => cover.exclusion(accounts, source, id, person, need.span) is none)
  job = access.person(db, user, source.person_id).profile.job
  in_order(others.map(((id, person)) => Substitute(forecast, id, person, need)), job)
}

fn Substitute.new(forecast: Forecast, id: Str, person: Person, need: Need) -> Substitute {
  Span { first, weeks } = need.span
  load = workload.load_of(id, person, first, forecast.weeks_of(id, first, weeks))
  promised = need.other_cover.filter(it => it.person_id == id)
  spare = load.weeks.map(bar => {
    left = bar.available - promised.sum(it => it.hours_in(bar.week))
    (left - bar.certain, left - bar.worst)
  })

  spare_for_certain = spare.map(it => it.0).min() else panic("a span has a week")
  spare_at_worst = spare.map(it => it.1).min() else panic("a span has a week")
  mark: Mark = if spare_at_worst >= need.hours {
    :free
  } else if spare_for_certain >= need.hours {
    :at_risk
  } else {
    :no_room
  }

  Substitute { id, name: load.name, job: load.job, spare_for_certain, spare_at_worst, mark }
}

// Those who have `job` come first, unless it's blank.
fn in_order(substitutes: [Substitute], job: Str) -> List<Substitute> {
  wanted = unicode.name_key(job)
  substitutes.sorted_by(it => {
    has_same_job = not wanted.is_empty() and unicode.name_key(it.job) == wanted
    (not has_same_job, Int(it.mark), -it.spare_at_worst, unicode.name_key(it.name))
  })
}
