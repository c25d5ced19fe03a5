// Why the search in worst_case.stet, which knows only positions, is a search of what could happen
// to the proposals.
part of forecast

// ## The choices stand for the open proposals

spec fn has_each_open_proposal(
  choices: [OpenChoice],
  pitches: Map<Text, Pitch>,
  plan: Pipeline,
) -> Bool {
  group_alternatives = every id, pitch in pitches {
    every other_id, other in pitches {
      (pitch.choice == other.choice)
        == (plan.entries.get(id)?.proposal.choice == plan.entries.get(other_id)?.proposal.choice)
    }
  }

  (every id: Text { pitches.has(id) == (plan.entries.get(id)?.standing == :open) })
    and are_placed(choices, pitches)
    and group_alternatives
    and follow_rightly(choices, pitches, plan)
}

// Each pitch names the place that has its id, and each place has a pitch.
spec fn are_placed(choices: [OpenChoice], pitches: Map<Text, Pitch>) -> Bool {
  (every id, pitch in pitches {
    pitch.choice < choices.size
      and pitch.option < choices[pitch.choice].ids.size
      and choices[pitch.choice].ids[pitch.option] == id
  })
    and every at in 0..choices.size {
      every option in 0..choices[at].ids.size {
        pitches.get(choices[at].ids[option]) is some(pitch)
          and pitch.choice == at
          and pitch.option == option
      }
    }
}

spec fn follow_rightly(choices: [OpenChoice], pitches: Map<Text, Pitch>, plan: Pipeline) -> Bool {
  every id, pitch in pitches {
    pitch.choice < choices.size
      and plan.entries.get(id) is some(entry)
      and choices[pitch.choice].follows
        == (if entry.proposal.follows is some(earlier_id) { pitches.get(earlier_id) } else { none })
  }
}

// `choices` are the forecast's, with these hours for each id.
spec fn are_weighed(forecast: Forecast, choices: [Choice], hours: Map<Text, Int>) -> Bool {
  choices.size == forecast.choices.size and every at in 0..choices.size {
    ids = forecast.choices[at].ids
    choices[at].follows == forecast.choices[at].follows
      and choices[at].hours.size == ids.size
      and every option in 0..ids.size {
        choices[at].hours[option] == (hours.get(ids[option]) else 0)
      }
  }
}

// ## Their outcomes stand for what could happen

// The outcome signs just the open proposals that are won.
spec fn agree(forecast: Forecast, outcome: [Size?], won: Set<Text>) -> Bool {
  outcome.size == forecast.choices.size and every id, pitch in forecast.pitches {
    pitch.choice < outcome.size and won.has(id) == (outcome[pitch.choice] == some(pitch.option))
  }
}

spec fn outcome_of(forecast: Forecast, won: Set<Text>) -> [Size?] {
  forecast.choices.map(choice => choice.ids.find_where(id => won.has(id)))
}

// The hours of the open proposals that are won.
spec fn open_hours(plan: Pipeline, hours: Map<Text, Int>, won: Set<Text>) -> Int {
  plan.rows.sum(((id, _)) => if plan.entries.get(id)?.standing == :open and won.has(id) {
    hours.get(id) else 0
  } else {
    0
  })
}

proof fn possible_outcome_could_happen(
  forecast: Forecast,
  choices: [Choice],
  hours: Map<Text, Int>,
  outcome: [Size?],
  won: Set<Text>,
) {
  require are_sound(forecast.plan.rows) and are_weighed(forecast, choices, hours)
  require is_possible(choices, outcome) and agree(forecast, outcome, won)
  require every id in won { forecast.pitches.has(id) }
  claim could_happen(forecast.plan.rows, won)
}

proof fn what_could_happen_is_possible(
  forecast: Forecast,
  choices: [Choice],
  hours: Map<Text, Int>,
  outcome: [Size?],
  won: Set<Text>,
) {
  require are_sound(forecast.plan.rows) and are_weighed(forecast, choices, hours)
  require could_happen(forecast.plan.rows, won) and outcome == outcome_of(forecast, won)
  claim agree(forecast, outcome, won)
  claim is_possible(choices, outcome)
}

proof fn load_is_open_hours(
  forecast: Forecast,
  choices: [Choice],
  hours: Map<Text, Int>,
  outcome: [Size?],
  won: Set<Text>,
  count: Int,
) {
  require are_sound(forecast.plan.rows) and are_weighed(forecast, choices, hours)
  require agree(forecast, outcome, won) and 0 <= count <= choices.size
  claim load(choices, outcome, count)
    == forecast.plan.rows.sum(((id, _)) => hours_before(forecast, hours, won, id, count))
  claim if count == choices.size {
    load(choices, outcome, count) == open_hours(forecast.plan, hours, won)
  }

  if count > 0 {
    load_is_open_hours(forecast, choices, hours, outcome, won, count - 1)
    ids = forecast.choices[count - 1].ids
    rows = forecast.plan.rows
    if outcome[count - 1] is some(option)
        and option < ids.size
        and rows.find_where(((id, _)) => id == ids[option]) is some(at) {
      sum_differs_at(
        rows,
        at,
        ((id, _)) => hours_before(forecast, hours, won, id, count),
        ((id, _)) => hours_before(forecast, hours, won, id, count - 1),
      )
    } else {
      sum_same(
        rows,
        ((id, _)) => hours_before(forecast, hours, won, id, count),
        ((id, _)) => hours_before(forecast, hours, won, id, count - 1),
      )
    }
  }
}

// What a proposal adds to the load of the first `count` choices.
spec fn hours_before(
  forecast: Forecast,
  hours: Map<Text, Int>,
  won: Set<Text>,
  id: Text,
  count: Int,
) -> Int {
  if forecast.pitches.get(id) is some(pitch) and pitch.choice < count and won.has(id) {
    hours.get(id) else 0
  } else {
    0
  }
}
