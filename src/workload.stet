// What the charts show.
import server/backend { Now, User }
import ../share/weeks { Span, Week, chart_weeks, week_at }
import ./access
import ./forecast { Forecast, Part, Weight, certain_hours, worst_hours }
import ./outcomes { is_worst_case, signed_hours }
import ./person { Person }
import ./roles
import ./state { State }
import ./what_if { WhatIf }

// `worst` includes what's certain.
pub data WeekLoad { key week: Int, available: Int, certain: Int, worst: Int }
pub data PersonLoad { key id: Text, name: Text, job: Text, weeks: List<WeekLoad> }
pub data Workload { this_week: Week, span: Span, people: List<PersonLoad> }

// Everyone whom the user may see, apart from those who have neither hours nor work in these weeks.
export query team(
  user: User,
  db: State,
  now: Now,
  from: Week?,
  what_if: WhatIf = WhatIf {},
) -> Workload {
  claim if succeeds and db.has_sound_deals() and what_if == WhatIf {} {
    every load in result.people { is_true_to(db, load, result.span) }
  }

  // A planner's chart leaves out nobody who could have any work in its weeks.
  claim if succeeds
      and db.has_sound_deals()
      and what_if == WhatIf {}
      and roles.is_planner(user.role) {
    every (id, _) in db.people.entries() {
      (any load in result.people { load.id == id }) or every offset in 0..result.span.weeks {
        is_at_most(db, id, result.span.first + offset, 0)
      }
    }
  }

  claim if succeeds and not roles.is_planner(user.role) {
    every load in result.people { load.id == user.id }
  }

  span = Span { first: from else week_at(now), weeks: chart_weeks }
  forecast = forecast_for(db, user, what_if)
  people = access.people(db, user).map(
    ((id, person)) => load_of(id, person, span.first, forecast.weeks_of(id, span.first, span.weeks))
  )
  Workload {
    this_week: week_at(now),
    span,
    people: people.filter(it => it.weeks.any(week => week.available > 0 or week.worst > 0)),
  }
}

fn forecast_for(db: State, user: User, what_if: WhatIf) -> Forecast {
  claim if succeeds and db.has_sound_deals() and what_if == WhatIf {} {
    identical(result.plan.rows, db.proposals.entries()) and outcomes.are_sound(result.plan.rows)
  }

  if what_if == WhatIf {} {
    Forecast(db.pipeline())
  } else {
    Forecast(what_if.applied_to(access.pipeline(db, user)))
  }
}

pub fn load_of(id: Str, person: Person, first: Week, parts: [List<Part>]) -> PersonLoad {
  weeks = List.filled_by(parts.size, offset => WeekLoad {
    week: first + offset,
    available: person.hours_in(first + offset),
    certain: certain_hours(parts[offset]),
    worst: worst_hours(parts[offset]),
  })

  PersonLoad { id, name: person.profile.name, job: person.profile.job, weeks }
}

// The hours that one project or proposal takes of one person's week.
pub data Share { key week: Int, hours: Int, weight: Weight }
pub data Engagement { key id: Text, title: Text, client: Text, shares: List<Share> }

// One person's load, and what it's made of. Only a planner may open those proposals.
pub data Breakdown {
  this_week: Week,
  span: Span,
  load: PersonLoad,
  engagements: List<Engagement>,
  may_open: Bool,
}

export query of(
  user: User,
  db: State,
  now: Now,
  id: Text,
  from: Week?,
  what_if: WhatIf = WhatIf {},
) -> Breakdown {
  claim if succeeds and db.has_sound_deals() and what_if == WhatIf {} {
    result.load.id == id and is_true_to(db, result.load, result.span)
  }

  (person, span) =
    (access.person(db, user, id), Span { first: from else week_at(now), weeks: chart_weeks })
  parts = forecast_for(db, user, what_if).weeks_of(id, span.first, span.weeks)
  Breakdown {
    this_week: week_at(now),
    span,
    load: load_of(id, person, span.first, parts),
    engagements: engagements(db, user, span, parts),
    may_open: access.is_planner(user),
  }
}

// Signed work comes first. The tables are only read in plain maps, which privacy.stet can follow.
pub fn engagements(db: State, user: User, span: Span, parts: [List<Part>]) -> List<Engagement> {
  shares = shares_by_proposal(span, parts)
  ids = shares.keys()
  named(
    shares,
    ids.map(id => access.title_and_client(db, user, id)),
    ids.map(id => db.is_signed(id)),
  )
}

// Each goes by the week that it starts.
fn shares_by_proposal(span: Span, parts: [List<Part>]) -> Map<Text, List<Share>> {
  var shares = Map<Text, List<Share>>()
  for offset, week_parts in parts {
    for Part { proposal_id, hours, weight } in week_parts {
      shares.get_or_insert(proposal_id, []).push(Share { week: span.first + offset, hours, weight })
    }
  }

  shares
}

// Both lists go by the position of each proposal in `shares`.
fn named(
  shares: Map<Text, List<Share>>,
  headings: [(Text, Text)?],
  are_signed: [Bool],
) -> List<Engagement> {
  List.filled_by(shares.size, at => at).sorted_by(at => not are_signed[at]).map(at => {
    (title, client) = headings[at] else panic("whoever may see a load may see what it's made of")
    Engagement { id: shares.key_at(at), title, client, shares: shares.value_at(at) }
  })
}

// ## What the claims mean

// There's a bar for each of these weeks, and its figures follow from what's saved.
spec fn is_true_to(db: State, load: PersonLoad, span: Span) -> Bool {
  rows = db.proposals.entries()
  db.people.row(load.id) is some(person)
    and load.weeks.size == span.weeks
    and every offset, bar in load.weeks {
      bar.week == span.first + offset
        and bar.available == person.hours_in(bar.week)
        and bar.certain == signed_hours(rows, load.id, bar.week)
        and is_worst_case(rows, load.id, bar.week, bar.worst)
    }
}

spec fn is_at_most(db: State, person_id: Text, week: Int, hours: Int) -> Bool {
  every won: Set<Text> {
    if outcomes.could_happen(db.proposals.entries(), won) {
      outcomes.hours_once_won(db.proposals.entries(), won, person_id, week) <= hours
    }
  }
}
