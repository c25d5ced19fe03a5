// These tests break each rule on purpose. The mutations never do, so nothing else would notice if a
// rule were weakened or removed.

import ./person { Profile, WeeklyHours }

fn mia(hours: WeeklyHours) -> Person {
  Person { profile: Profile { name: "Mia" }, contract: Contract { starting_hours: hours } }
}

// Mia works 40 hours a week.
fn agency() -> State {
  var state = State {}
  state.people.insert("mia", mia(40))
  state
}

// Returns the name of the rule that refuses this edit of `agency()`, or "" if it's allowed.
fn refusal(user_id: Str, role: Role, make_edit: fn(edit State)) -> Text {
  before = agency()
  var after = copy before, tx = saved_state.fake_tx(user_id, Moment.epoch(), role.rank())
  make_edit(edit after)
  saved_state.run_rules(before, after, edit tx)
  if tx.broken_rule is some(broken) { "{broken.text()}" } else { "" }
}

test "only a director sets weekly hours" {
  expect refusal("dee", :director, db => db.people.put("mia", mia(20))) == ""
  expect refusal(each("mia", "new"), :lead, db => db.people.put(each("mia", "new"), mia(20)))
    == "only a director sets weekly hours"
}
