// What the charts show.
import server/backend { Now, User }
import ../share/weeks { Span, Week, chart_weeks, week_at }
import ./access
import ./forecast { Forecast, Part, Weight, certain_hours, worst_hours }
import ./person { Person }
import ./state { State }
import ./what_if { WhatIf }

// `worst` includes what's certain.
pub data WeekLoad { key week: Int, available: Int, certain: Int, worst: Int }
pub data PersonLoad { key id: Text, name: Text, job: Text, weeks: List<WeekLoad> }
pub data Workload { this_week: Week, span: Span, people: List<PersonLoad> }

// Everyone whom the user may see, apart from those who have neither hours nor work in these weeks.
export query team(
  user: User,
  db: State,
  now: Now,
  from: Week?,
  what_if: WhatIf = WhatIf {},
) -> Workload {
  span = Span { first: from else week_at(now), weeks: chart_weeks }
  forecast = forecast_for(db, user, what_if)
  people = access.people(db, user)
    .map(((id, person)) => load_of(id, person, span, forecast.weeks_of(id, span)))
  Workload {
    this_week: week_at(now),
    span,
    people: people.filter(it => it.weeks.any(week => week.available > 0 or week.worst > 0)),
  }
}

fn forecast_for(db: State, user: User, what_if: WhatIf) -> Forecast {
  if what_if == WhatIf {} {
    Forecast(db.pipeline())
  } else {
    Forecast(what_if.applied_to(access.pipeline(db, user)))
  }
}

pub fn load_of(id: Str, person: Person, span: Span, parts: [List<Part>]) -> PersonLoad {
  weeks = List.filled_by(parts.size, offset => WeekLoad {
    week: span.first + offset,
    available: person.hours_in(span.first + offset),
    certain: certain_hours(parts[offset]),
    worst: worst_hours(parts[offset]),
  })

  PersonLoad { id, name: person.profile.name, job: person.profile.job, weeks }
}

// The hours that one project or proposal takes of one person's week.
pub data Share { key week: Int, hours: Int, weight: Weight }
pub data Engagement { key id: Text, title: Text, client: Text, shares: List<Share> }

// One person's load, and what it's made of. Only a planner may open those proposals.
pub data Breakdown {
  this_week: Week,
  span: Span,
  load: PersonLoad,
  engagements: List<Engagement>,
  may_open: Bool,
}

export query of(
  user: User,
  db: State,
  now: Now,
  id: Text,
  from: Week?,
  what_if: WhatIf = WhatIf {},
) -> Breakdown {
  (person, span) =
    (access.person(db, user, id), Span { first: from else week_at(now), weeks: chart_weeks })
  parts = forecast_for(db, user, what_if).weeks_of(id, span)
  Breakdown {
    this_week: week_at(now),
    span,
    load: load_of(id, person, span, parts),
    engagements: engagements(db, user, span, parts),
    may_open: access.is_planner(user),
  }
}

// Signed work comes first, and then each goes by the week that it starts.
fn engagements(db: State, user: User, span: Span, parts: [List<Part>]) -> List<Engagement> {
  var shares = Map<Text, List<Share>>()
  for offset, week_parts in parts {
    for Part { proposal_id, hours, weight } in week_parts {
      shares.get_or_insert(proposal_id, []).push(Share { week: span.first + offset, hours, weight })
    }
  }

  found = shares.map((id, own) => {
    (title, client) = access.title_and_client(db, user, id)
    Engagement { id, title, client, shares: own }
  })

  found.sorted_by(it => not db.is_signed(it.id))
}
