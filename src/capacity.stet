// Signed work has to fit in everyone's weekly hours. Nothing here is cached: each check adds up the
// saved reservations afresh, inside the change that it judges.
import calls
import ./calendar
import ./person { Person }
import ./proposal { Reservation }
import ./state { State }

// A week in which someone would have more signed work than hours.
pub data Overload { person_id: Text, week: Int, needed: Int, available: Int }

pub fn signed_work(db: State) -> List<Reservation> {
  signed = db.proposals.all().values().filter(proposal => proposal.status is :signed)
  signed.flat_map(proposal => proposal.reservations.values())
}

// Every week in which `work` is too much for someone, by person and then by week.
pub fn overloads(db: State, work: [Reservation]) -> List<Overload> {
  var found = List<Overload>()
  for (id, person) in db.people.all().to_list() {
    found.append(overloads_of(id, person, work.filter(it => it.person_id == id)))
  }

  found
}

fn overloads_of(person_id: Str, person: Person, own_work: [Reservation]) -> List<Overload> {
  var found = List<Overload>()
  first = own_work.map(it => Int(it.span.first)).min() else return found
  last = own_work.map(it => it.span.last()).max() else return found
  for week in first..last + 1 {
    (needed, available) = (own_work.sum(it => it.hours_in(week)), person.hours_in(week))
    if needed > available { found.push(Overload { person_id, week, needed, available }) }
  }

  found
}

pub fn signed_work_fits(db: State) -> Bool { overloads(db, signed_work(db)).is_empty() }

// Call this last in a mutation that may add signed work or take hours away. If it fails, the whole
// change is undone.
pub fn check(db: State) {
  Overload { person_id, week, needed, available } =
    overloads(db, signed_work(db)).first() else return
  (name, when) = (db.name_of(person_id), calendar.describe(week))
  fail calls.invalid(
    "{name} would have {needed} h of signed work in {when}, but only {available} h to do it in."
  )
}
