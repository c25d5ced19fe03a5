// Recording a deal as signed or lost, which only a director does.
import calls { Seen }
import server/backend { Now, Staff, User }
import ./access
import ./capacity
import ./proposal { Decision, Proposal, Status }
import ./reservations { Line, lines_of }
import ./roles
import ./state { State }

// All that a decision rests on. If any of it changes before the decision arrives, that's refused.
pub data Deal { id: Text, title: Text, client: Text, status: Status, lines: List<Line> }

// An overload that signing would cause.
pub data Obstacle { person_id: Text, name: Text, week: Int, needed: Int, available: Int }

pub data Decided { by: Text, at: Moment }
pub data Outlook { deal: Deal, decided: Decided?, obstacles: List<Obstacle>, may_decide: Bool }

export query outlook(user: User, db: State, id: Text) -> Outlook {
  saved = access.proposal(db, user, id)
  Outlook {
    deal: deal(db, user, id, saved),
    decided: saved.decision.map(it => Decided { by: db.name_of(it.director_id), at: it.at }),
    obstacles: if saved.status is :open { obstacles(db, saved) } else { [] },
    may_decide: roles.is_director(user.role),
  }
}

fn deal(db: State, user: User, id: Str, saved: Proposal) -> Deal {
  brief = access.brief(db, user, id)
  Deal {
    id,
    title: brief.title,
    client: brief.client,
    status: saved.status,
    lines: lines_of(saved),
  }
}

fn obstacles(db: State, saved: Proposal) -> List<Obstacle> {
  work = capacity.signed_work(db) + saved.reservations.values()
  capacity.overloads(db, work).map(overload => {
    capacity.Overload { person_id, week, needed, available } = overload
    Obstacle { person_id, name: db.name_of(person_id), week, needed, available }
  })
}

export mutation sign(director: Staff, edit db: State, now: Now, seen: Seen<Deal>) {
  (id, saved) = as_seen(db, director, seen)
  check_is_open(saved)
  db.proposals.put(id, Proposal {
    ..saved,
    status: :signed,
    decision: Decision { director_id: director.id, at: now },
  })

  capacity.check(db)
}

export mutation lose(director: Staff, edit db: State, now: Now, seen: Seen<Deal>) {
  (id, saved) = as_seen(db, director, seen)
  check_is_open(saved)
  db.proposals.put(id, Proposal {
    ..saved,
    status: :lost,
    decision: Decision { director_id: director.id, at: now },
  })
}

// Takes a decision back, because it was a mistake or the client has changed their mind.
export mutation reopen(director: Staff, edit db: State, seen: Seen<Deal>) {
  (id, saved) = as_seen(db, director, seen)
  if saved.status is :open { fail calls.invalid("It hasn't been signed or lost.") }
  db.proposals.put(id, Proposal { ..saved, status: :open, decision: none })
}

fn as_seen(db: State, director: Staff, seen: Seen<Deal>) -> (Text, Proposal) {
  (user, id) = (User.of_staff(director), seen.value.id)
  saved = access.proposal(db, user, id)
  seen.check_unchanged(deal(db, user, id, saved))
  (id, saved)
}

fn check_is_open(saved: Proposal) {
  if saved.status is not :open { fail calls.invalid("It's already {saved.status.name}.") }
}
