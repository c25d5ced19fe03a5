// Works out a person's certain and worst possible hours, week by week. Each week has a worst case
// of its own, since the alternative that's heavier in one week may be lighter in the next.
import ../share/weeks { Span }
import ./pipeline { Pipeline }
import ./proposal { Reservation }
import ./worst_case { Choice, Pitch, worst_outcome }

// An open proposal is left out if the worst case has one that rules it out.
pub type Weight = certain | in_worst_case | left_out

// One proposal's hours of a person's week.
pub data Part { proposal_id: Text, hours: Int, weight: Weight }

pub fn certain_hours(parts: [Part]) -> Int {
  parts.filter(part => part.weight is :certain).sum(part => part.hours)
}

pub fn worst_hours(parts: [Part]) -> Int {
  parts.filter(part => part.weight is not :left_out).sum(part => part.hours)
}

// A set of open alternatives, by their ids.
data OpenChoice { follows: Pitch?, ids: List<Text> }

// A reservation of a proposal that's signed or open.
data Hold { proposal_id: Text, is_signed: Bool, reservation: Reservation }

pub type Forecast { choices: List<OpenChoice>, holds: List<Hold> }

pub fn Forecast.new(pipeline: Pipeline) -> Forecast {
  var holds = List<Hold>()
  for proposal_id, entry in pipeline.entries {
    if entry.standing is :lost | :dropped { continue }
    for _, reservation in entry.proposal.reservations {
      holds.push(Hold { proposal_id, is_signed: entry.standing is :signed, reservation })
    }
  }

  Forecast { choices: open_choices(pipeline), holds }
}

fn open_choices(pipeline: Pipeline) -> List<OpenChoice> {
  var choices = List<OpenChoice>(), positions = Map<Text, Size>(), pitches = Map<Text, Pitch>()
  for id, entry in pipeline.entries {
    if entry.standing is not :open { continue }
    at = copy positions.get_or_insert(entry.proposal.choice, choices.size)
    if at == choices.size {
      // A phase that follows a signed one waits for nothing, and that isn't in `pitches`.
      follows = if entry.proposal.follows is some(earlier_id) {
        pitches.get(earlier_id)
      } else {
        none
      }

      choices.push(OpenChoice { follows, ids: [] })
    }

    pitches[id] = Pitch { choice: at, option: choices[at].ids.size }
    choices[at].ids.push(id)
  }

  choices
}

// Returns the parts of each of these weeks.
pub fn Forecast.weeks_of(self, person_id: Str, span: Span) -> List<List<Part>> {
  own = @holds.filter(hold => hold.reservation.person_id == person_id)
  List.filled_by(span.weeks, offset => @parts(own, span.first + offset))
}

fn Forecast.parts(self, own: [Hold], week: Int) -> List<Part> {
  var signed = Map<Text, Int>(), open = Map<Text, Int>()
  for hold in own {
    if not hold.reservation.span.covers(week) { continue }
    edit hours = if hold.is_signed { signed } else { open }
    hours.get_or_insert(hold.proposal_id, 0) += hold.reservation.hours
  }

  counted = if open.is_empty() { Set<Text>() } else { @worst_case(open) }
  signed.map((proposal_id, hours) => Part { proposal_id, hours, weight: :certain })
    + open.map((proposal_id, hours) => {
      Part {
        proposal_id,
        hours,
        weight: if counted.has(proposal_id) { :in_worst_case } else { :left_out },
      }
    })
}

// The ids of the open proposals that are signed in the worst case, given each one's hours.
fn Forecast.worst_case(self, hours: Map<Text, Int>) -> Set<Text> {
  choices = @choices.map(choice => Choice {
    follows: choice.follows,
    hours: choice.ids.map(id => hours.get(id) else 0),
  })

  var ids = Set<Text>()
  for at, picked in worst_outcome(choices) {
    if picked is some(option) { ids.add(@choices[at].ids[option]) }
  }

  ids
}
