// Works out a person's certain and worst possible hours, week by week. Each week has a worst case
// of its own, since the alternative that's heavier in one week may be lighter in the next.
import ../share/weeks { Week }
import ./outcomes {
  are_sound, could_happen, ends_signed, has_distinct_ids, hours_of, hours_once_won, is_worst_case,
  signed_hours,
}
import ./pipeline
import ./pipeline { Pipeline }
import ./proposal { Proposal, Reservation }
import ./worst_case { Choice, Pitch, is_possible, load, worst_outcome }

part forecast_proof

// An open proposal is left out if the worst case has one that rules it out.
pub type Weight = certain | in_worst_case | left_out

// One proposal's hours of a person's week.
pub data Part { proposal_id: Text, hours: Int, weight: Weight }

pub fn certain_hours(parts: [Part]) -> Int {
  claim result == total(parts, :certain)

  parts.filter(part => part.weight is :certain).sum(part => part.hours)
}

pub fn worst_hours(parts: [Part]) -> Int {
  claim result == total(parts, :certain) + total(parts, :in_worst_case)

  parts.filter(part => part.weight is not :left_out).sum(part => part.hours)
}

// A set of open alternatives, by their ids.
data OpenChoice { follows: Pitch?, ids: List<Text> }

// A reservation of a proposal that's signed or open.
data Hold { proposal_id: Text, is_signed: Bool, reservation: Reservation }

// `plan` is what it was made from, and `pitches` says where in `choices` each open proposal is.
pub type Forecast {
  choices: List<OpenChoice>,
  holds: List<Hold>,
  pub readonly plan: ProofOnly<Pipeline>,
  pitches: ProofOnly<Map<Text, Pitch>>,
}
  claim has_each_reservation(@holds, @plan)
  claim if are_sound(@plan.rows) { has_each_open_proposal(@choices, @pitches, @plan) }

pub fn Forecast.new(pipeline: Pipeline) -> Forecast {
  claim identical(result.plan, pipeline)

  var holds = List<Hold>()
  for proposal_id, entry in pipeline.entries {
    invariant every hold in holds { stands_as_held(hold, pipeline) }
    invariant every id: Text {
      every person_id: Text {
        every week: Int {
          held(holds, id, person_id, week)
            == (if _rest.has(id) { 0 } else { hours_at_stake(pipeline, id, person_id, week) })
        }
      }
    }

    if entry.standing is :lost | :dropped { continue }
    is_signed = entry.standing is :signed
    added = entry.proposal.reservations.values()
      .map(reservation => Hold { proposal_id, is_signed, reservation })
    prove every id: Text {
      every person_id: Text {
        every week: Int {
          held(added, id, person_id, week)
            == (if id == proposal_id {
              hours_of(entry.proposal.reservations.values(), person_id, week)
            } else {
              0
            })
        }
      }
    }

    holds.append(added)
  }

  (choices, pitches) = open_choices(pipeline)
  Forecast { choices, holds, plan: proof_only(pipeline), pitches }
}

fn open_choices(pipeline: Pipeline) -> (List<OpenChoice>, ProofOnly<Map<Text, Pitch>>) {
  claim if are_sound(pipeline.rows) { has_each_open_proposal(result.0, result.1, pipeline) }

  var choices = List<OpenChoice>(), positions = Map<Text, Size>(), pitches = Map<Text, Pitch>()
  for id, entry in pipeline.entries {
    invariant every other: Text {
      pitches.has(other) == (pipeline.standing(other) == :open and not _rest.has(other))
    }

    invariant every other, found in pipeline.entries {
      if are_sound(pipeline.rows)
          and not _rest.has(other)
          and found.proposal.follows is some(earlier_id) {
        not _rest.has(earlier_id)
      }
    }

    invariant every _, position in positions { position < choices.size }
    invariant every one, position in positions {
      every other, also in positions {
        if position == also { one == other }
      }
    }

    invariant every other, pitch in pitches {
      pipeline.entries.get(other) is some(found)
        and positions.get(found.proposal.choice) == pitch.choice
    }

    invariant every choice in choices { not choice.ids.is_empty() }
    invariant are_placed(choices, pitches)
    invariant if are_sound(pipeline.rows) { follow_rightly(choices, pitches, pipeline) }

    if entry.standing is not :open { continue }
    at = copy positions.get_or_insert(entry.proposal.choice, choices.size)
    if at == choices.size {
      // A phase that follows a signed one waits for nothing, and that isn't in `pitches`.
      follows = if entry.proposal.follows is some(earlier_id) {
        pitches.get(earlier_id)
      } else {
        none
      }

      choices.push(OpenChoice { follows, ids: [] })
    }

    // An alternative that came first follows the same phase, and none that's placed follows this.
    prove if are_sound(pipeline.rows) and choices[at].ids.first() is some(first_id) {
      pipeline.entries.get(first_id) is some(first)
        and first.proposal.choice == entry.proposal.choice
        and first.proposal.follows == entry.proposal.follows
    }

    prove if are_sound(pipeline.rows) {
      entry.proposal.follows != id
        and every other, _ in pitches { pipeline.entries.get(other)?.proposal.follows != id }
    }

    prove if are_sound(pipeline.rows) {
      choices[at].follows
        == (if entry.proposal.follows is some(earlier_id) { pitches.get(earlier_id) } else { none })
    }

    pitches[id] = Pitch { choice: at, option: choices[at].ids.size }
    choices[at].ids.push(id)
  }

  (choices, proof_only(pitches))
}

// Returns the parts of each of so many weeks.
pub fn Forecast.weeks_of(self, person_id: Str, first: Week, weeks: Size) -> List<List<Part>> {
  claim result.size == weeks
  claim every offset, parts in result {
    if are_sound(@plan.rows) { add_up_rightly(parts, @plan.rows, person_id, first + offset) }
  }

  own = @holds.filter(hold => hold.reservation.person_id == person_id)
  whose: ProofOnly<Text> = proof_only(person_id)
  List.filled_by(weeks, offset => @parts(whose, own, first + offset))
}

fn Forecast.parts(self, person_id: ProofOnly<Text>, own: [Hold], week: Int) -> List<Part> {
  proved require identical(own, @holds.filter(hold => hold.reservation.person_id == person_id))
  claim if are_sound(@plan.rows) { add_up_rightly(result, @plan.rows, person_id, week) }

  var signed = Map<Text, Int>(), open = Map<Text, Int>()
  for at, hold in own {
    invariant every id, _ in signed { @plan.entries.get(id)?.standing == :signed }
    invariant every id, _ in open { @plan.entries.get(id)?.standing == :open }
    invariant every id: Text {
      (signed.get(id) else 0) + (open.get(id) else 0) == held(own[..at], id, person_id, week)
    }

    if not hold.reservation.span.covers(week) { continue }
    edit hours = if hold.is_signed { signed } else { open }
    hours.get_or_insert(hold.proposal_id, 0) += hold.reservation.hours
  }

  counted = if open.is_empty() { Set<Text>() } else { @worst_case(open) }
  certain = signed.map((proposal_id, hours) => Part { proposal_id, hours, weight: :certain })
  possible = open.map((proposal_id, hours) => Part {
    proposal_id,
    hours,
    weight: if counted.has(proposal_id) { :in_worst_case } else { :left_out },
  })

  prove every id: Text {
    held(own, id, person_id, week) == held(@holds, id, person_id, week)
  }

  prove total(certain + possible, :certain) == signed.entry_list().sum(it => it.value)
  prove total(certain + possible, :in_worst_case)
    == open.entry_list().sum(it => if counted.has(it.key) { it.value } else { 0 })
  prove if are_sound(@plan.rows) {
    add_up_rightly(certain + possible, @plan.rows, person_id, week)
  } by {
    hours_add_up(@plan, signed, open, counted, person_id, week)
  }

  certain + possible
}

// The ids of the open proposals that are signed in the worst case, given each one's hours.
fn Forecast.worst_case(self, hours: Map<Text, Int>) -> Set<Text> {
  claim if are_sound(@plan.rows) { could_happen(@plan.rows, result) }
  claim every won: Set<Text> {
    if are_sound(@plan.rows) and could_happen(@plan.rows, won) {
      open_hours(@plan, hours, won) <= open_hours(@plan, hours, result)
    }
  }

  choices = @choices.map(choice => Choice {
    follows: choice.follows,
    hours: choice.ids.map(id => hours.get(id) else 0),
  })

  outcome = worst_outcome(choices)
  var ids = Set<Text>()
  for at, picked in outcome {
    invariant every id in ids {
      if are_sound(@plan.rows) { @pitches.has(id) }
    }

    invariant every id, pitch in @pitches {
      if are_sound(@plan.rows) {
        ids.has(id) == (pitch.choice < at and outcome[pitch.choice] == some(pitch.option))
      }
    }

    if picked is some(option) { ids.add(@choices[at].ids[option]) }
  }

  prove if are_sound(@plan.rows) {
    could_happen(@plan.rows, ids)
      and load(choices, outcome, choices.size) == open_hours(@plan, hours, ids)
  } by {
    possible_outcome_could_happen(self, choices, hours, outcome, ids)
    load_is_open_hours(self, choices, hours, outcome, ids, choices.size)
  }

  prove every won: Set<Text> {
    if are_sound(@plan.rows) and could_happen(@plan.rows, won) {
      open_hours(@plan, hours, won) <= load(choices, outcome, choices.size)
    }
  } by {
    spec rival = outcome_of(self, won)
    what_could_happen_is_possible(self, choices, hours, rival, won)
    load_is_open_hours(self, choices, hours, rival, won, choices.size)
  }

  ids
}

// ## What the claims mean

// The certain parts are the person's signed work that week, and with those that are in the worst
// case they're the most that could happen.
pub spec fn add_up_rightly(
  parts: [Part],
  rows: [(Text, Proposal)],
  person_id: Str,
  week: Int,
) -> Bool {
  total(parts, :certain) == signed_hours(rows, person_id, week)
    and is_worst_case(rows, person_id, week, total(parts, :certain) + total(parts, :in_worst_case))
}

pub spec fn total(parts: [Part], weight: Weight) -> Int {
  parts.sum(part => if part.weight == weight { part.hours } else { 0 })
}
