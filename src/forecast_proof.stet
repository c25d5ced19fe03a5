// Why the search in worst_case.stet, which knows only positions, is a search of what could happen
// to the proposals.
part of forecast

// ## The choices stand for the open proposals

spec fn has_each_open_proposal(
  choices: [OpenChoice],
  pitches: Map<Text, Pitch>,
  plan: Pipeline,
) -> Bool {
  group_alternatives = every id, pitch in pitches {
    every other_id, other in pitches {
      (pitch.choice == other.choice)
        == (plan.entries.get(id)?.proposal.choice == plan.entries.get(other_id)?.proposal.choice)
    }
  }

  (every id: Text { pitches.has(id) == (plan.entries.get(id)?.standing == :open) })
    and are_placed(choices, pitches)
    and group_alternatives
    and follow_rightly(choices, pitches, plan)
}

// Each pitch names the place that has its id, and each place has a pitch.
spec fn are_placed(choices: [OpenChoice], pitches: Map<Text, Pitch>) -> Bool {
  (every id, pitch in pitches {
    pitch.choice < choices.size
      and pitch.option < choices[pitch.choice].ids.size
      and choices[pitch.choice].ids[pitch.option] == id
  })
    and every at in 0..choices.size {
      every option in 0..choices[at].ids.size {
        pitches.get(choices[at].ids[option]) is some(pitch)
          and pitch.choice == at
          and pitch.option == option
      }
    }
}

spec fn follow_rightly(choices: [OpenChoice], pitches: Map<Text, Pitch>, plan: Pipeline) -> Bool {
  every id, pitch in pitches {
    pitch.choice < choices.size
      and plan.entries.get(id) is some(entry)
      and choices[pitch.choice].follows
        == (if entry.proposal.follows is some(earlier_id) { pitches.get(earlier_id) } else { none })
  }
}

// `choices` are the forecast's, with these hours for each id.
spec fn are_weighed(forecast: Forecast, choices: [Choice], hours: Map<Text, Int>) -> Bool {
  choices.size == forecast.choices.size and every at in 0..choices.size {
    ids = forecast.choices[at].ids
    choices[at].follows == forecast.choices[at].follows
      and choices[at].hours.size == ids.size
      and every option in 0..ids.size {
        choices[at].hours[option] == (hours.get(ids[option]) else 0)
      }
  }
}

// ## Their outcomes stand for what could happen

// The outcome signs just the open proposals that are won.
spec fn agree(forecast: Forecast, outcome: [Size?], won: Set<Text>) -> Bool {
  outcome.size == forecast.choices.size and every id, pitch in forecast.pitches {
    pitch.choice < outcome.size and won.has(id) == (outcome[pitch.choice] == some(pitch.option))
  }
}

spec fn outcome_of(forecast: Forecast, won: Set<Text>) -> [Size?] {
  forecast.choices.map(choice => choice.ids.find_where(id => won.has(id)))
}

// The hours of the open proposals that are won.
spec fn open_hours(plan: Pipeline, hours: Map<Text, Int>, won: Set<Text>) -> Int {
  plan.rows.sum(((id, _)) => if plan.entries.get(id)?.standing == :open and won.has(id) {
    hours.get(id) else 0
  } else {
    0
  })
}

proof fn possible_outcome_could_happen(
  forecast: Forecast,
  choices: [Choice],
  hours: Map<Text, Int>,
  outcome: [Size?],
  won: Set<Text>,
) {
  require are_sound(forecast.plan.rows) and are_weighed(forecast, choices, hours)
  require is_possible(choices, outcome) and agree(forecast, outcome, won)
  require every id in won { forecast.pitches.has(id) }
  claim could_happen(forecast.plan.rows, won)
}

proof fn what_could_happen_is_possible(
  forecast: Forecast,
  choices: [Choice],
  hours: Map<Text, Int>,
  outcome: [Size?],
  won: Set<Text>,
) {
  require are_sound(forecast.plan.rows) and are_weighed(forecast, choices, hours)
  require could_happen(forecast.plan.rows, won) and outcome == outcome_of(forecast, won)
  claim agree(forecast, outcome, won)
  claim is_possible(choices, outcome)
}

proof fn load_is_open_hours(
  forecast: Forecast,
  choices: [Choice],
  hours: Map<Text, Int>,
  outcome: [Size?],
  won: Set<Text>,
  count: Int,
) {
  require are_sound(forecast.plan.rows) and are_weighed(forecast, choices, hours)
  require agree(forecast, outcome, won) and 0 <= count <= choices.size
  claim load(choices, outcome, count)
    == forecast.plan.rows.sum(((id, _)) => hours_before(forecast, hours, won, id, count))
  claim if count == choices.size {
    load(choices, outcome, count) == open_hours(forecast.plan, hours, won)
  }

  if count > 0 {
    load_is_open_hours(forecast, choices, hours, outcome, won, count - 1)
    ids = forecast.choices[count - 1].ids
    rows = forecast.plan.rows
    if outcome[count - 1] is some(option)
        and option < ids.size
        and rows.find_where(((id, _)) => id == ids[option]) is some(at) {
      sum_differs_at(
        rows,
        at,
        ((id, _)) => hours_before(forecast, hours, won, id, count),
        ((id, _)) => hours_before(forecast, hours, won, id, count - 1),
      )
    } else {
      sum_same(
        rows,
        ((id, _)) => hours_before(forecast, hours, won, id, count),
        ((id, _)) => hours_before(forecast, hours, won, id, count - 1),
      )
    }
  }
}

// What a proposal adds to the load of the first `count` choices.
spec fn hours_before(
  forecast: Forecast,
  hours: Map<Text, Int>,
  won: Set<Text>,
  id: Text,
  count: Int,
) -> Int {
  if forecast.pitches.get(id) is some(pitch) and pitch.choice < count and won.has(id) {
    hours.get(id) else 0
  } else {
    0
  }
}

// ## The holds stand for the reservations

spec fn has_each_reservation(holds: [Hold], plan: Pipeline) -> Bool {
  (every hold in holds { stands_as_held(hold, plan) }) and every id: Text {
    every person_id: Text {
      every week: Int {
        held(holds, id, person_id, week) == hours_at_stake(plan, id, person_id, week)
      }
    }
  }
}

spec fn stands_as_held(hold: Hold, plan: Pipeline) -> Bool {
  plan.entries.get(hold.proposal_id) is some(entry)
    and (if hold.is_signed { entry.standing is :signed } else { entry.standing is :open })
}

spec fn held(holds: [Hold], id: Text, person_id: Text, week: Int) -> Int {
  holds.sum(hold => {
    it = hold.reservation
    is_that_week = it.span.first <= week < it.span.first + it.span.weeks
    if hold.proposal_id == id and it.person_id == person_id and is_that_week {
      Int(it.hours)
    } else {
      0
    }
  })
}

// What a proposal reserves of someone's week, unless it's lost or dropped.
spec fn hours_at_stake(plan: Pipeline, id: Text, person_id: Text, week: Int) -> Int {
  if plan.entries.get(id) is some(entry) and entry.standing is :open | :signed {
    hours_of(entry.proposal.reservations.values(), person_id, week)
  } else {
    0
  }
}

// If each proposal's hours are right, and `counted` is the heaviest outcome, so are the totals.
proof fn hours_add_up(
  plan: Pipeline,
  signed: Map<Text, Int>,
  open: Map<Text, Int>,
  counted: Set<Text>,
  person_id: Text,
  week: Int,
) {
  require are_sound(plan.rows) and could_happen(plan.rows, counted)
  require every id, _ in signed { plan.entries.get(id)?.standing == :signed }
  require every id, _ in open { plan.entries.get(id)?.standing == :open }
  require every id: Text {
    (signed.get(id) else 0) + (open.get(id) else 0) == hours_at_stake(plan, id, person_id, week)
  }

  require every won: Set<Text> {
    if could_happen(plan.rows, won) {
      open_hours(plan, open, won) <= open_hours(plan, open, counted)
    }
  }

  claim signed.entry_list().sum(it => it.value) == signed_hours(plan.rows, person_id, week)
  claim is_worst_case(
    plan.rows,
    person_id,
    week,
    signed.entry_list().sum(it => it.value)
      + open.entry_list().sum(it => if counted.has(it.key) { it.value } else { 0 }),
  )

  rows = plan.rows
  prove every (id, proposal) in rows {
    plan.entries.get(id) is some(entry) and identical(entry.proposal, proposal)
  }

  sum_by_rows(rows, signed.keys(), id => signed.get(id) else 0)
  prove signed.entry_list().sum(it => it.value) == signed.keys().sum(id => signed.get(id) else 0)
  prove every (id, proposal) in rows {
    (signed.get(id) else 0) == outcomes.hours_if_signed(proposal, person_id, week)
  }

  prove signed.entry_list().sum(it => it.value) == signed_hours(rows, person_id, week)
  sum_by_rows(rows, open.keys(), id => if counted.has(id) { open.get(id) else 0 } else { 0 })
  prove open.entry_list().sum(it => if counted.has(it.key) { it.value } else { 0 })
    == open.keys().sum(id => if counted.has(id) { open.get(id) else 0 } else { 0 })
  prove open.entry_list().sum(it => if counted.has(it.key) { it.value } else { 0 })
    == open_hours(plan, open, counted)
  prove every won: Set<Text> {
    if could_happen(rows, won) {
      hours_once_won(rows, won, person_id, week)
        == signed_hours(rows, person_id, week) + open_hours(plan, open, won)
    }
  } by {
    prove every (id, proposal) in rows {
      if ends_signed(id, proposal, won) {
        plan.entries.get(id) is some(entry) and entry.standing is :open | :signed
      }
    } by {
      pipeline.drops_nothing_that_could_be_signed(plan, won, id)
    }
  }
}

// Adding up some ids is the same as adding up the rows that have them.
pub proof fn sum_by_rows(rows: [(Text, Proposal)], ids: [Text], amount: fn(Text) -> Int) {
  require has_distinct_ids(rows) and ids.all_distinct(id => id)
  require every id in ids {
    any (other_id, _) in rows { other_id == id }
  }

  claim ids.sum(amount) == rows.sum(((id, _)) => if ids.has(id) { amount(id) } else { 0 })

  if ids.last() is some(last) and rows.find_where(((id, _)) => id == last) is some(at) {
    rest = ids[..ids.size - 1]
    sum_by_rows(rows, rest, amount)
    sum_differs_at(
      rows,
      at,
      ((id, _)) => if ids.has(id) { amount(id) } else { 0 },
      ((id, _)) => if rest.has(id) { amount(id) } else { 0 },
    )
  }
}
