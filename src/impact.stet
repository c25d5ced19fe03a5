// What signing a proposal would do to the people that it reserves.
import server/backend { User }
import ../share/weeks { Span, Week, chart_weeks }
import ./access
import ./forecast { Forecast }
import ./outcomes { are_sound, could_happen, could_sign, ends_signed, hours_of, hours_once_won }
import ./pipeline { Pipeline, is_chain_from }
import ./proposal { Proposal, Reservation }
import ./state { State }
import ./workload { PersonLoad, load_of }

part impact_proof

// A proposal may last longer than a Span can.
pub data Impact { first: Week, weeks: Int, people: List<PersonLoad> }

// This is none if it reserves nobody, or can no longer be signed.
export query of(user: User, db: State, id: Text) -> Impact? {
  // No week that it reserves is left off anyone's row.
  claim if succeeds and result is some(shown) and db.proposals.row(id) is some(proposal) {
    every load in shown.people {
      every _, it in proposal.reservations { charts_all_of(load, it.span) }
    }
  }

  (saved, real) = (access.proposal(db, user, id), access.pipeline(db, user))
  (first, last) = (try saved.first_week(), try saved.last_week())
  weeks = max(last - first + 1, chart_weeks)
  forecast = try once_signed(real, id)
  reserved = access.people(db, user).filter(((person_id, _)) => saved.reserves(person_id))
  Impact {
    first,
    weeks,
    people: reserved.map(
      ((person_id, person)) => load_of(
        person_id,
        person,
        first,
        forecast.weeks_of(person_id, first, weeks),
      )
    ),
  }
}

// The same for a reservation that's still being typed, which may replace the one called `line_id`.
export query of_draft(
  user: User,
  db: State,
  id: Text,
  line_id: Text?,
  wanted: Reservation,
) -> PersonLoad? {
  var drafted = access.proposal(db, user, id)
  drafted.reservations[line_id else "draft"] = wanted
  forecast = try once_signed(access.pipeline(db, user).replacing(id, drafted), id)
  person = access.person(db, user, wanted.person_id)
  Span { first, weeks } = wanted.span
  load_of(wanted.person_id, person, first, forecast.weeks_of(wanted.person_id, first, weeks))
}

// This is none if it can no longer be signed.
pub fn once_signed(pipeline: Pipeline, id: Text) -> Forecast? {
  claim every won: Set<Text> {
    if result is some(forecast)
        and are_sound(pipeline.rows)
        and could_sign(pipeline.rows, won, id) {
      allows_for(forecast.plan.rows, pipeline.rows, won)
    }
  }

  if pipeline.standing(id) is some(:lost | :dropped) { return none }
  chain = pipeline.chain(id)
  supposed = pipeline.supposing(chain, :signed)
  prove every won: Set<Text> {
    if are_sound(pipeline.rows) and could_sign(pipeline.rows, won, id) {
      allows_for(supposed.rows, pipeline.rows, won)
    }
  } by {
    whole_chain_ends_signed(pipeline, id, chain, won, chain.size)
    supposing_loses_no_outcome(pipeline, supposed.rows, chain, won)
  }

  Forecast(supposed)
}

// ## What the claims mean

spec fn charts_all_of(load: PersonLoad, span: Span) -> Bool {
  load.weeks.first() is some(start)
    and start.week <= span.first
    and span.first + span.weeks <= start.week + load.weeks.size
    and every offset, bar in load.weeks { bar.week == start.week + offset }
}

// This outcome of the real plan is one of the supposed plan too, with the same hours for everyone.
pub spec fn allows_for(
  supposed: [(Text, Proposal)],
  real: [(Text, Proposal)],
  won: Set<Text>,
) -> Bool {
  are_sound(supposed) and could_happen(supposed, won) and every person_id: Text {
    every week: Int {
      hours_once_won(supposed, won, person_id, week) == hours_once_won(real, won, person_id, week)
    }
  }
}
