// Signed work has to fit in everyone's weekly hours. Nothing here is cached: each check adds up the
// saved reservations afresh, inside the change that it judges.
import calls
import ./calendar
import ./outcomes { hours_if_signed, hours_of, signed_hours }
import ./person { Person }
import ./proposal { Reservation }
import ./state { State }

// A week in which someone would have more signed work than hours.
pub data Overload { person_id: Text, week: Int, needed: Int, available: Int }

pub fn signed_work_fits(db: State) -> Bool {
  claim result == overbooks_nobody(db)

  overloads(db, signed_work(db)).is_empty()
}

// Call this last in a mutation that may add signed work or take hours away. If it fails, the whole
// change is undone.
pub fn check(db: State) {
  claim succeeds == overbooks_nobody(db)

  Overload { person_id, week, needed, available } =
    overloads(db, signed_work(db)).first() else return
  (name, when) = (db.name_of(person_id), calendar.describe(week))
  fail calls.invalid(
    "{name} would have {needed} h of signed work in {when}, but only {available} h to do it in."
  )
}

pub fn signed_work(db: State) -> List<Reservation> {
  claim every id: Text {
    every week: Int {
      hours_of(result, id, week) == signed_hours(db.proposals.entries(), id, week)
    }
  }

  var work = List<Reservation>()
  rows = db.proposals.all().to_list()
  for at, (_, proposal) in rows {
    invariant every id: Text {
      every week: Int {
        hours_of(work, id, week) == rows[..at].sum(((_, it)) => hours_if_signed(it, id, week))
      }
    }

    if proposal.status is :signed { work.append(proposal.reservations.values()) }
  }

  work
}

// Every week in which `work` is too much for someone, by person and then by week.
pub fn overloads(db: State, work: [Reservation]) -> List<Overload> {
  claim result.is_empty() == every (id, person) in db.people.entries() { fits(work, id, person) }

  var found = List<Overload>()
  people = db.people.all().to_list()
  for at, (id, person) in people {
    // Nothing has been found just if the work fits everyone so far.
    invariant found.is_empty() == every done in 0..at { fits(work, people[done].0, people[done].1) }

    found.append(overloads_of(id, person, work))
  }

  found
}

fn overloads_of(person_id: Str, person: Person, work: [Reservation]) -> List<Overload> {
  claim result.is_empty() == fits(work, person_id, person)

  own = work.filter(it => it.person_id == person_id)
  prove every week: Int {
    own.sum(it => it.hours_in(week)) == hours_of(work, person_id, week)
  }

  first = own.map(it => Int(it.span.first)).min() else 0
  last = own.map(it => it.span.last()).max() else 0
  prove every week: Int {
    if week < first or week > last { own.sum(it => it.hours_in(week)) == 0 }
  }

  var found = List<Overload>()
  for week in first..last + 1 {
    invariant found.is_empty()
      == every done in first..week { hours_of(work, person_id, done) <= person.hours_in(done) }

    (needed, available) = (own.sum(it => it.hours_in(week)), person.hours_in(week))
    if needed > available { found.push(Overload { person_id, week, needed, available }) }
  }

  found
}

// ## What the claims mean

pub spec fn overbooks_nobody(db: State) -> Bool {
  every id: Text {
    every week: Int {
      if db.people.row(id) is some(person) {
        signed_hours(db.proposals.entries(), id, week) <= person.hours_in(week)
      }
    }
  }
}

// A change to the proposals needs no check if this is true of it.
pub spec fn adds_no_signed_work(before: State, after: State) -> Bool {
  every id: Text {
    every week: Int {
      signed_hours(after.proposals.entries(), id, week)
        <= signed_hours(before.proposals.entries(), id, week)
    }
  }
}

spec fn fits(work: [Reservation], person_id: Str, person: Person) -> Bool {
  every week: Int { hours_of(work, person_id, week) <= person.hours_in(week) }
}
