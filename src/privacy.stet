// Proves that a team member's queries give away nothing of a brief, apart from the title and client
// of what they're reserved for. Nothing calls this code.
import server/backend { Now, User }
import ../share/weeks { Span, Week, chart_weeks, week_at }
import ./account
import ./forecast { Forecast }
import ./hours
import ./proposal { Brief }
import ./roles
import ./state { State }
import ./what_if { WhatIf }
import ./workload

// A proposal's brief, as it is in one world and in another.
pub data Secret { id: Text, one: Brief, other: Brief }

fn Secret.is_kept_from(self, user: User, db: State) -> Bool {
  is_reserved = db.proposals.get(@id) is some(saved)
    and saved.reservations.any((_, it) => it.person_id == user.id)
  differs_only_in_notes = @one.title == @other.title and @one.client == @other.client
  not roles.is_planner(user.role) and (differs_only_in_notes or not is_reserved)
}

type Outcome<T, E> = replied(T) | refused(E)

fn outcome<T, E>(query: fn() -> T fails E) -> Outcome<T, E> {
  :replied(query() catch refusal { return :refused(refusal) })
}

// Whether the query gives the user the same reply or refusal in both worlds.
fn hides<T: Owned, E: Owned>(
  edit db: State,
  secret: Secret,
  user: User,
  query: fn(State) -> T fails E,
) -> ProofOnly<Bool> {
  if not secret.is_kept_from(user, db) { return proof_only(true) }
  db.put_brief(secret.id, secret.one)
  before = outcome(() => query(db))
  db.put_brief(secret.id, secret.other)
  after = outcome(() => query(db))
  proof_only(identical(before, after))
}

// ## Each query that a team member may use, as access.tests lists them

pub fn account_hides(edit db: State, secret: Secret, user: User) -> ProofOnly<Bool> fails nothing {
  claim result

  hides(edit db, secret, user, world => account.me(user, world))
}

pub fn hours_hides(
  edit db: State,
  secret: Secret,
  user: User,
  now: Now,
  id: Text,
) -> ProofOnly<Bool> fails nothing {
  claim result

  hides(edit db, secret, user, world => hours.of(user, world, now, id))
}

pub fn team_chart_hides(
  edit db: State,
  secret: Secret,
  user: User,
  now: Now,
  from: Week?,
  what_if: WhatIf,
) -> ProofOnly<Bool> fails nothing {
  claim result

  hides(edit db, secret, user, world => workload.team(user, world, now, from, what_if))
}

pub fn breakdown_hides(
  edit db: State,
  secret: Secret,
  user: User,
  now: Now,
  id: Text,
  from: Week?,
  what_if: WhatIf,
) -> ProofOnly<Bool> fails nothing {
  claim result

  if not secret.is_kept_from(user, db) { return proof_only(true) }
  db.put_brief(secret.id, secret.one)
  before = outcome(() => workload.of(user, db, now, id, from, what_if))
  first_world = copy db
  db.put_brief(secret.id, secret.other)
  after = outcome(() => workload.of(user, db, now, id, from, what_if))

  // This is `hides`, with a step: both worlds give the user's own work the same names.
  span = Span { first: from else week_at(now), weeks: chart_weeks }
  parts = Forecast(db.pipeline()).weeks_of(user.id, span.first, span.weeks)
  named_before = workload.engagements(first_world, user, span, parts)
  named_after = workload.engagements(db, user, span, parts)
  prove identical(named_before, named_after)
  proof_only(identical(before, after))
}
