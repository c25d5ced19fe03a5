// These tests break each rule on purpose. The mutations never do, so nothing else would notice if a
// rule were weakened or removed.

import ./person { Profile, WeeklyHours }

fn mia(hours: WeeklyHours) -> Person {
  Person { profile: Profile { name: "Mia" }, contract: Contract { starting_hours: hours } }
}

// Mia works 40 hours a week, and Ann leads the proposal "site".
fn example() -> State {
  var state = State {}
  state.people.insert("mia", mia(40))
  state.proposals.insert("site", Proposal { lead_id: "ann" })
  state.put_brief("site", Brief { title: "Site", client: "Acme" })
  state
}

// Returns the name of the rule that refuses this edit of `example()`, or "" if it's allowed.
fn refusal(user_id: Str, role: Role, make_edit: fn(edit State)) -> Text {
  before = example()
  var after = copy before, tx = saved_state.fake_tx(user_id, Moment.epoch(), role.rank())
  make_edit(edit after)
  saved_state.run_rules(before, after, edit tx)
  if tx.broken_rule is some(broken) { "{broken.text()}" } else { "" }
}

test "only a director sets weekly hours" {
  expect refusal("dee", :director, db => db.people.put("mia", mia(20))) == ""
  expect refusal(each("mia", "new"), :lead, db => db.people.put(each("mia", "new"), mia(20)))
    == "only a director sets weekly hours"
}

test "leads edit only their own proposals" {
  (rule, renamed) = ("leads edit only their own proposals", Brief { title: "App", client: "Acme" })
  expect refusal("ann", :lead, db => db.put_brief("site", renamed)) == ""
  expect refusal("dee", :director, db => db.put_brief("site", renamed)) == ""
  expect refusal("bo", :lead, db => db.put_brief("site", renamed)) == rule
  expect refusal("bo", :lead, db => db.proposals.remove("site")) == rule
  expect refusal("bo", :lead, db => db.proposals.put("site", Proposal { lead_id: "bo" })) == rule
  expect refusal("ann", :lead, db => db.proposals.put("site", Proposal { lead_id: "bo" })) == rule
  expect refusal("ann", :member, db => db.put_brief("site", renamed))
    == "team members edit no proposals"
}
