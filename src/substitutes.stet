// Who could take some of a reservation's hours, and how much room each has.
import fields
import unicode
import server/backend { Now, Request, User }
import server/members { Members }
import ../share/weeks { Span, Week, week_at }
import ./access
import ./cover
import ./eligibility { exclusion_from_cover }
import ./forecast { Forecast }
import ./impact
import ./outcomes { are_sound, could_happen, could_sign, hours_of, hours_once_won }
import ./person { Person }
import ./proposal { Hours, Proposal, Reservation }
import ./reservations { find_to_pass_on }
import ./state { database, State }
import ./workload

// The hours that need cover. `other_cover` is signed work that the same form would also pass on.
pub data Need {
  proposal_id: Text,
  line_id: Text,
  span: Span,
  hours: Hours,
  other_cover: List<Reservation> = [],
}

// The best comes first.
pub type Mark = free | at_risk | no_room

// The figures are for the tightest week, and from before they take the hours.
pub data Substitute {
  key id: Text,
  name: Text,
  job: Text,
  spare_for_certain: Int,
  spare_at_worst: Int,
  mark: Mark,
}

pub Substitute is fields.Fields

// A query that takes `db` can't see whose account is disabled.
export query list(user: User, request: Request, now: Now, need: Need) -> List<Substitute> {
  accounts = database.members()
  database.read(request, db => list_in(db, accounts, user, week_at(now), need))
}

fn list_in(
  db: State,
  accounts: Members,
  user: User,
  this_week: Week,
  need: Need,
) -> List<Substitute> {
  // Whoever is free can take the hours, however the other proposals turn out once this is signed.
  claim every won: Set<Text> {
    if succeeds
        and db.has_sound_deals()
        and could_sign(db.proposals.entries(), won, need.proposal_id) {
      every it in result {
        db.people.row(it.id) is some(person)
          and (if it.mark is :free { has_room(db.proposals.entries(), won, it.id, person, need) })
      }
    }
  }

  source = find_to_pass_on(access.proposal_to_staff(db, user, need.proposal_id), need.line_id)
  cover.check_is_part(source, need.span, need.hours, this_week)
  forecast = impact.once_signed(access.pipeline(db, user), need.proposal_id)
    else panic("only an open or signed proposal can be staffed")
  others = access.people(db, user)
    .filter(((id, person)) => exclusion_from_cover(accounts, source, id, person, need.span) is none)
  job = access.person(db, user, source.person_id).profile.job
  in_order(others.map(((id, person)) => Substitute(forecast, id, person, need)), job)
}

fn Substitute.new(forecast: Forecast, id: Str, person: Person, need: Need) -> Substitute {
  claim result.id == id
  claim every won: Set<Text> {
    if result.mark is :free
        and are_sound(forecast.plan.rows)
        and could_happen(forecast.plan.rows, won) {
      has_room(forecast.plan.rows, won, id, person, need)
    }
  }

  Span { first, weeks } = need.span
  load = workload.load_of(id, person, first, forecast.weeks_of(id, first, weeks))
  promised = need.other_cover.filter(it => it.person_id == id)
  spare = load.weeks.map(bar => {
    left = bar.available - promised.sum(it => it.hours_in(bar.week))
    (left - bar.certain, left - bar.worst)
  })

  spare_for_certain = spare.map(it => it.0).min() else panic("a span has a week")
  spare_at_worst = spare.map(it => it.1).min() else panic("a span has a week")
  prove every week: Int {
    promised.sum(it => it.hours_in(week)) == hours_of(need.other_cover, id, week)
  }

  prove every week in first..first + weeks {
    worst = load.weeks[week - first].worst
    spare_at_worst <= spare[week - first].1
      and spare[week - first].1
        == person.hours_in(week) - hours_of(need.other_cover, id, week) - worst
      and (if are_sound(forecast.plan.rows) {
        outcomes.is_worst_case(forecast.plan.rows, id, week, worst)
      })
  }

  mark: Mark = if spare_at_worst >= need.hours {
    :free
  } else if spare_for_certain >= need.hours {
    :at_risk
  } else {
    :no_room
  }

  Substitute { id, name: load.name, job: load.job, spare_for_certain, spare_at_worst, mark }
}

// Those who have `job` come first, unless it's blank.
fn in_order(substitutes: [Substitute], job: Str) -> List<Substitute> {
  wanted = unicode.name_key(job)
  substitutes.sorted_by(it => {
    has_same_job = not wanted.is_empty() and unicode.name_key(it.job) == wanted
    (not has_same_job, Int(it.mark), -it.spare_at_worst, unicode.name_key(it.name))
  })
}

// ## What the claims mean

// In this outcome, they could take these hours and their other cover, and stay within their own.
spec fn has_room(
  rows: [(Text, Proposal)],
  won: Set<Text>,
  id: Str,
  person: Person,
  need: Need,
) -> Bool {
  every week in need.span.first..need.span.first + need.span.weeks {
    hours_once_won(rows, won, id, week) + hours_of(need.other_cover, id, week) + need.hours
      <= person.hours_in(week)
  }
}
