// Recording a deal as signed or lost, which only a director does.
import calls { Seen }
import server/backend { Now, Staff, User }
import ../share/weeks { week_at }
import ./access
import ./capacity
import ./pipeline { Standing }
import ./proposal { Decision, Proposal }
import ./reservations { Line, lines_of }
import ./state { State }

// A proposal that a decision would drop. Several may have one title, and even one client.
pub data Casualty { id: Text, title: Text, client: Text }

// All that a decision rests on. If any of it changes before the decision arrives, that's refused.
pub data Deal {
  id: Text,
  title: Text,
  client: Text,
  standing: Standing,
  decided_at_ms: Int?,  // so that a deal that's been reopened doesn't look as it did before
  lines: List<Line>,
  dropped_if_signed: List<Casualty>,
  dropped_if_lost: List<Casualty>,
  is_dropped_if_reopened: Bool,
}

// An overload that signing would cause.
pub data Obstacle { person_id: Text, name: Text, week: Int, needed: Int, available: Int }

pub data Decided { by: Text, at: Moment }

// `waits_for` is the title of the phase before it, if that isn't signed.
pub data Outlook {
  deal: Deal,
  decided: Decided?,
  waits_for: Text?,
  obstacles: List<Obstacle>,
  is_late: Bool,
  may_decide: Bool,
}

export query outlook(user: User, db: State, now: Now, id: Text) -> Outlook {
  saved = access.proposal(db, user, id)
  deal = deal_at(db, user, id, saved)
  Outlook {
    deal,
    waits_for: unsigned_earlier_phase(db, user, saved),
    decided: decided(db, saved),
    obstacles: if deal.standing is :open { obstacles(db, saved) } else { [] },
    is_late: deal.standing is :open and saved.first_week() is some(first) and first < week_at(now),
    may_decide: access.is_director(user),
  }
}

fn deal_at(db: State, user: User, id: Str, saved: Proposal) -> Deal {
  (brief, pipeline) = (access.brief(db, user, id), access.pipeline(db, user))
  Deal {
    id,
    title: brief.title,
    client: brief.client,
    standing: pipeline.standing(id) else panic("the links are sound"),
    decided_at_ms: saved.decision.map(it => it.at.ms()),
    lines: lines_of(saved),
    dropped_if_signed: casualties(db, user, pipeline.dropped_by(id, :signed)),
    dropped_if_lost: casualties(db, user, pipeline.dropped_by(id, :lost)),
    is_dropped_if_reopened: saved.status is :lost
      and pipeline.supposing([Text(id)], :open).standing(id) == :dropped,
  }
}

fn decided(db: State, saved: Proposal) -> Decided? {
  if saved.status is :open { return none }
  saved.decision.map(it => Decided { by: db.name_of(it.director_id), at: it.at })
}

fn casualties(db: State, user: User, ids: [Text]) -> List<Casualty> {
  ids.map(id => {
    brief = access.brief(db, user, id)
    Casualty { id, title: brief.title, client: brief.client }
  })
}

fn unsigned_earlier_phase(db: State, user: User, saved: Proposal) -> Text? {
  earlier_id = try saved.follows
  if db.is_signed(earlier_id) { none } else { access.brief(db, user, earlier_id).title }
}

fn obstacles(db: State, saved: Proposal) -> List<Obstacle> {
  work = capacity.signed_work(db) + saved.reservations.values()
  capacity.overloads(db, work).map(overload => {
    capacity.Overload { person_id, week, needed, available } = overload
    Obstacle { person_id, name: db.name_of(person_id), week, needed, available }
  })
}

export mutation sign(director: Staff, edit db: State, now: Now, seen: Seen<Deal>) {
  (id, saved) = as_seen(db, director, seen)
  check_is_open(saved)
  if db.proposals.count_by(it => it.signed_in_choice, saved.choice) > 0 {
    fail calls.invalid("One of its alternatives has been signed.")
  }

  if unsigned_earlier_phase(db, User.of_staff(director), saved) is some(title) {
    fail calls.invalid("It can't be signed before {title}, which it follows.")
  }

  db.proposals.put(id, Proposal {
    ..saved,
    status: :signed,
    decision: Decision { director_id: director.id, at: now },
  })

  capacity.check(db)
}

export mutation lose(director: Staff, edit db: State, now: Now, seen: Seen<Deal>) {
  (id, saved) = as_seen(db, director, seen)
  check_is_open(saved)
  db.proposals.put(id, Proposal {
    ..saved,
    status: :lost,
    decision: Decision { director_id: director.id, at: now },
  })
}

// Takes a decision back, because it was a mistake or the client has changed their mind.
export mutation reopen(director: Staff, edit db: State, now: Now, seen: Seen<Deal>) {
  claim if succeeds and (old db).has_sound_deals() { db.has_sound_deals() }
  claim if succeeds and capacity.overbooks_nobody(old db) { capacity.overbooks_nobody(db) }

  (id, saved) = as_seen(db, director, seen)
  if saved.status is :open { fail calls.invalid("It hasn't been signed or lost.") }
  if db.proposals.count_by(it => it.signed_following, id) > 0 {
    fail calls.invalid("A later phase has been signed. Reopen that first.")
  }

  prove every later_id: Text {
    if db.proposals.row(later_id) is some(later) and later.follows == id {
      later.status is not :signed
    }
  }

  db.proposals.put(id, Proposal {
    ..saved,
    status: :open,
    decision: Decision { director_id: director.id, at: now },
  })

  prove every ids: List<Text> { db.follow_each_other(ids) == (old db).follow_each_other(ids) }

  prove capacity.adds_no_signed_work(old db, db)
}

fn as_seen(db: State, director: Staff, seen: Seen<Deal>) -> (Text, Proposal) {
  claim if succeeds { identical(db.proposals.row(result.0), some(result.1)) }

  (user, id) = (User.of_staff(director), seen.value.id)
  saved = access.proposal(db, user, id)
  seen.check_unchanged(deal_at(db, user, id, saved))
  (id, saved)
}

fn check_is_open(saved: Proposal) {
  if saved.status is not :open { fail calls.invalid("It's already {saved.status.name}.") }
}
