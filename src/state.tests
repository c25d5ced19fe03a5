// These tests break each rule on purpose. The mutations never do, so nothing else would notice if a
// rule were weakened or removed.

import ../share/weeks { Span }
import ./person { HoursChange, Profile, WeeklyHours }
import ./proposal { Hours, Reservation, Status }

fn mia(hours: WeeklyHours) -> Person {
  Person { profile: Profile { name: "Mia" }, contract: Contract { starting_hours: hours } }
}

// One of Ann's proposals, which takes so many of Mia's hours in weeks 10 and 11.
fn taking(hours: Hours, status: Status, choice: Str = "2", follows: Text? = none) -> Proposal {
  var proposal = Proposal { lead_id: "ann", status, choice, follows }
  proposal.reservations["1"] = Reservation {
    person_id: "mia",
    span: Span { first: 10, weeks: 2 },
    hours,
  }

  proposal
}

// Mia works 40 hours a week. Ann leads "site", which is open, and "app", which is signed for 15.
fn example() -> State {
  var state = State {}
  state.people.insert("mia", mia(40))
  state.proposals.insert("site", Proposal { lead_id: "ann", choice: "2" })
  state.proposals.insert("app", taking(15, :signed, choice: "1"))
  state.put_brief("site", Brief { title: "Site", client: "Acme" })
  state
}

// Returns the name of the rule that refuses this edit of `example()`, or "" if it's allowed.
fn refusal(user_id: Str, role: Role, make_edit: fn(edit State)) -> Text {
  refusal_in(example(), user_id, role, make_edit)
}

fn refusal_in(before: State, user_id: Str, role: Role, make_edit: fn(edit State)) -> Text {
  var after = copy before, tx = saved_state.fake_tx(user_id, Moment.epoch(), role.rank())
  make_edit(edit after)
  saved_state.run_rules(before, after, edit tx)
  if tx.broken_rule is some(broken) { "{broken.text()}" } else { "" }
}

test "only a director sets weekly hours" {
  expect refusal("dee", :director, db => db.people.put("mia", mia(20))) == ""
  expect refusal(each("mia", "new"), :lead, db => db.people.put(each("mia", "new"), mia(20)))
    == "only a director sets weekly hours"
}

test "leads edit only their own proposals" {
  (rule, renamed) = ("leads edit only their own proposals", Brief { title: "App", client: "Acme" })
  expect refusal("ann", :lead, db => db.put_brief("site", renamed)) == ""
  expect refusal("dee", :director, db => db.put_brief("site", renamed)) == ""
  expect refusal("bo", :lead, db => db.put_brief("site", renamed)) == rule
  expect refusal("bo", :lead, db => db.proposals.remove("site")) == rule
  expect refusal("bo", :lead, db => db.proposals.put("site", Proposal {
    lead_id: "bo",
    choice: "2",
  })) == rule

  expect refusal("ann", :lead, db => db.proposals.put("site", Proposal {
    lead_id: "bo",
    choice: "2",
  })) == rule

  expect refusal("ann", :member, db => db.put_brief("site", renamed))
    == "team members edit no proposals"
}

test "only a director decides a deal, or changes one that's decided" {
  rule = "only a director decides a deal, or changes one that's decided"
  expect refusal("dee", :director, db => db.proposals.put("site", taking(5, :signed))) == ""
  expect refusal(
    "ann",
    :lead,
    db => db.proposals.put(each("site", "new", "app"), taking(5, each(:signed, :lost))),
  ) == rule
  expect refusal("ann", :lead, db => db.proposals.put("app", taking(15, :open))) == rule
  expect refusal("ann", :lead, db => db.proposals.remove("app")) == rule
}

test "only a director changes a decided deal's title or client" {
  rule = "only a director changes a decided deal's title or client"
  (brief, status) = (Brief { title: "Site", client: "Acme" }, each(Status.signed, Status.lost))
  renamed = each(Brief { ..brief, title: "Shop" }, Brief { ..brief, client: "Pop" })
  var decided = example()
  decided.proposals.put("site", taking(5, status))
  expect refusal_in(decided, "ann", :lead, db => db.put_brief("site", renamed)) == rule
  expect refusal_in(decided, "ann", :lead, db => db.briefs.remove("site")) == rule
  expect refusal_in(decided, "dee", :director, db => db.put_brief("site", renamed)) == ""
  expect refusal_in(decided, "ann", :lead, db => db.put_brief("site", Brief {
    ..brief,
    notes: "Paid.",
  })) == ""
}

test "a lead only adds a proposal if they have room for it" {
  var full = example(), new = Proposal { lead_id: "ann", choice: "new" }
  for n in 2..200 {
    full.proposals.insert("{n}", Proposal { lead_id: "ann", choice: "of {n}" })
  }

  expect refusal_in(full, "ann", :lead, db => db.proposals.put("last", Proposal {
    ..new,
    choice: "last",
  })) == ""

  full.proposals.insert("last", Proposal { ..new, choice: "last" })
  expect refusal_in(full, "ann", :lead, db => db.proposals.put("new", new))
    == "a lead only adds a proposal if they have room for it"
  expect refusal_in(full, "dee", :director, db => db.proposals.put("new", new)) == ""

  full.proposals.insert("new", new)
  expect refusal_in(full, "ann", :lead, db => db.proposals.put("site", taking(5, :open))) == ""
}

test "signed work fits in everyone's weekly hours" {
  rule = "signed work fits in everyone's weekly hours"
  expect refusal("dee", :director, db => db.proposals.put("site", taking(25, :signed))) == ""
  expect refusal("dee", :director, db => db.proposals.put("site", taking(99, :open))) == ""
  expect refusal("dee", :director, db => db.proposals.put("site", taking(26, :signed))) == rule
  expect refusal("dee", :director, db => db.people.put("mia", mia(14))) == rule
}

test "changes of weekly hours are in order" {
  expect refusal("dee", :director, db => db.people.put("mia", changing_in([3, 5, 8]))) == ""
  expect refusal(
    "dee",
    :director,
    db => db.people.put(each("mia", "new"), changing_in([3, 5, each(2, 4, 5)])),
  ) == "changes of weekly hours are in order"
}

fn changing_in(weeks: [Int]) -> Person {
  changes = weeks.map(from => HoursChange { from, hours: 30 })
  Person { ..mia(40), contract: Contract { starting_hours: 40, changes } }
}

test "hours are only reserved for someone on the team" {
  rule = "hours are only reserved for someone on the team"
  var for_nobody = taking(5, :open)
  for _, edit reservation in for_nobody.reservations { reservation.person_id = "nobody" }
  expect refusal("dee", :director, db => db.proposals.put("site", for_nobody)) == rule
  expect refusal("dee", :director, db => db.people.remove("mia")) == rule
}

test "two alternatives are never both signed" {
  expect refusal("dee", :director, db => db.proposals.put("site", taking(5, :open, choice: "1")))
    == ""
  expect refusal("dee", :director, db => db.proposals.put("site", taking(5, :signed, choice: "1")))
    == "two alternatives are never both signed"
}

test "a later phase is only signed if the one before it is" {
  rule = "a later phase is only signed if the one before it is"
  after_app = taking(5, :signed, choice: "3", follows: "app")
  expect refusal("dee", :director, db => db.proposals.put("new", after_app)) == ""
  expect refusal("dee", :director, db => db.proposals.put("new", Proposal {
    ..after_app,
    follows: "site",
  })) == rule

  var before = example()
  before.proposals.put("new", after_app)
  expect refusal_in(
    before,
    "dee",
    :director,
    db => db.proposals.put("app", taking(15, :open, choice: "1")),
  ) == rule
}

test "the links between proposals are sound" {
  expect refusal(
    "ann",
    :lead,
    db => db.proposals.put("site", taking(5, :open, follows: each("site", "gone"))),
  ) == "the links between proposals are sound"
}
