// Finds the way that open proposals could turn out which gives one person the most hours in a week.
//
// Taking the largest of each set of alternatives isn't enough, since a small one may lead to a
// large later phase. So this works back from the last phases, adding the most that each can bring
// to the proposal that it follows. That takes one pass, however many outcomes there are.

// One open proposal: the position of its choice, and its own among that choice's options.
pub data Pitch { choice: Size, option: Size }

// A set of alternatives, or a proposal that has none, with the hours that each option would take.
pub data Choice { follows: Pitch?, hours: List<Int> }

// An outcome is a list that has the option which is signed in each choice, if any is. So it has no
// way to hold two alternatives.
pub fn worst_outcome(choices: [Choice]) -> List<Size?> {
  require is_in_order(choices)

  // It could really happen, and nothing that could happen takes more hours.
  claim is_possible(choices, result)
  claim every outcome: List<Size?> {
    if is_possible(choices, outcome) {
      load(choices, outcome, choices.size) <= load(choices, result, choices.size)
    }
  }

  heaviest = heaviest_options(choices)
  var outcome = List<Size?>()
  for at, choice in choices {
    invariant outcome.size == at
    invariant every earlier in 0..at { takes(choices, outcome, heaviest, earlier) }

    outcome.push(if is_reached(choice, outcome) { some(heaviest[at]) } else { none })
  }

  outcome
}

// Returns the option in each choice that leads to the most hours, counting its later phases.
fn heaviest_options(choices: [Choice]) -> List<Size> {
  proved require is_in_order(choices)
  claim result.size == choices.size
  claim every at in 0..choices.size { result[at] < choices[at].hours.size }
  claim every outcome: List<Size?> {
    every greedy: List<Size?> {
      if is_possible(choices, outcome) and takes_from(choices, greedy, result, 0) {
        load(choices, outcome, choices.size) <= load(choices, greedy, choices.size)
      }
    }
  }

  var gains: List<Choice> = choices, heaviest = List.filled(choices.size, Size(0))
  spec var total = 0
  for at in reverse 0..choices.size {
    invariant heaviest.size == choices.size and has_same_shape(choices, gains)

    // The choices from `at` on have been folded into `total` and into the options that they follow.
    // That never understates an outcome's load.
    invariant every outcome: List<Size?> {
      if is_possible(choices, outcome) {
        load(choices, outcome, choices.size) <= total + load(gains, outcome, at)
      }
    }

    // It's exact for an outcome that takes the heaviest option wherever it can.
    invariant every greedy: List<Size?> {
      if takes_from(choices, greedy, heaviest, at) {
        load(choices, greedy, choices.size) == total + load(gains, greedy, at)
      }
    }

    spec before = gains
    heaviest[at] = position_of_largest(gains[at].hours)
    gain = gains[at].hours[heaviest[at]]
    if choices[at].follows is some(earlier) {
      gains[earlier.choice].hours[earlier.option] += gain
      prove every outcome: List<Size?> {
        if outcome.size == choices.size {
          load(gains, outcome, at)
            == load(before, outcome, at) + (if is_reached(choices[at], outcome) { gain } else { 0 })
        }
      } by {
        raising_one_option(before, gains, outcome, at, earlier, gain)
      }
    } else {
      spec total += gain
    }
  }

  heaviest
}

fn position_of_largest(hours: [Int]) -> Size {
  require not hours.is_empty()
  claim result < hours.size and every other in hours { other <= hours[result] }

  var largest: Size = 0
  for at, amount in hours {
    if amount > hours[largest] { largest = at }
  }

  largest
}

// Whether the phase that this choice follows, if there is one, is signed in the outcome.
fn is_reached(choice: Choice, outcome: [Size?]) -> Bool {
  earlier = choice.follows else return true
  outcome.get(earlier.choice) == some(some(earlier.option))
}

// Each choice has an option, no hours are negative, and a phase comes after the one that it
// follows.
fn is_in_order(choices: [Choice]) -> Bool {
  every at, choice in choices {
    not choice.hours.is_empty()
      and choice.hours.all(amount => amount >= 0)
      and follows_earlier(choices, at)
  }
}

fn follows_earlier(choices: [Choice], at: Size) -> Bool {
  require at < choices.size

  earlier = choices[at].follows else return true
  earlier.choice < at and earlier.option < choices[earlier.choice].hours.size
}

// ## What the claims mean

// Only options that exist are signed, and a later phase only if the one that it follows is.
pub spec fn is_possible(choices: [Choice], outcome: [Size?]) -> Bool {
  outcome.size == choices.size and every at in 0..choices.size {
    if outcome[at] is some(option) {
      option < choices[at].hours.size
        and (if choices[at].follows is some(earlier) {
          outcome[earlier.choice] == some(earlier.option)
        })
    }
  }
}

// The hours of what's signed in the first `count` choices.
pub spec fn load(choices: [Choice], outcome: [Size?], count: Int) -> Int {
  if count <= 0 { return 0 }
  load(choices, outcome, count - 1) + hours_taken(choices, outcome, count - 1)
}

spec fn hours_taken(choices: [Choice], outcome: [Size?], at: Int) -> Int {
  if 0 <= at < choices.size
      and at < outcome.size
      and outcome[at] is some(option)
      and option < choices[at].hours.size {
    choices[at].hours[option]
  } else {
    0
  }
}

// ## The proof

// The outcome signs this choice's heaviest option if it can.
spec fn takes(choices: [Choice], outcome: [Size?], heaviest: [Size], at: Int) -> Bool {
  outcome[at] == (if is_reached(choices[at], outcome) { some(heaviest[at]) } else { none })
}

spec fn takes_from(choices: [Choice], outcome: [Size?], heaviest: [Size], first: Int) -> Bool {
  outcome.size == choices.size
    and every at in first..choices.size { takes(choices, outcome, heaviest, at) }
}

spec fn has_same_shape(choices: [Choice], gains: [Choice]) -> Bool {
  gains.size == choices.size and every at in 0..choices.size {
    gains[at].hours.size == choices[at].hours.size
      and every amount in gains[at].hours { amount >= 0 }
  }
}

// Adding to one option's hours adds to the load of just the outcomes in which it's signed.
proof fn raising_one_option(
  before: [Choice],
  after: [Choice],
  outcome: [Size?],
  count: Int,
  raised: Pitch,
  gain: Int,
) {
  require before.size == after.size and outcome.size == before.size and count <= before.size
  require raised.choice < before.size and raised.option < before[raised.choice].hours.size
  require every at in 0..before.size {
    after[at].hours.size == before[at].hours.size and every option in 0..before[at].hours.size {
      after[at].hours[option]
        == before[at].hours[option]
          + (if at == raised.choice and option == raised.option { gain } else { 0 })
    }
  }

  claim load(after, outcome, count)
    == load(before, outcome, count)
      + (if raised.choice < count and outcome[raised.choice] == some(raised.option) {
        gain
      } else {
        0
      })

  if count > 0 {
    raising_one_option(before, after, outcome, count - 1, raised, gain)
  }
}
