// One person's name, weekly hours and time off, which only a director changes.
import calls { Edit, Seen }
import server/backend { Now, Staff, Tx, User }
import ../share/weeks { Week, week_at }
import ./access
import ./account
import ./calendar
import ./capacity
import ./cover
import ./cover { Cover }
import ./person { Contract, HoursChange, Person, Profile, TimeOff, WeeklyHours }
import ./reservations { Line, lines_of }
import ./state { State }

// `usual_hours` are this week's, apart from any time off. The lists leave out what's over.
pub data PersonHours {
  id: Text,
  profile: Profile,
  contract: Contract,
  usual_hours: Int,
  coming_changes: List<HoursChange>,
  time_off: List<TimeOff>,
  this_week: Week,
  may_change: Bool,
}

export query of(user: User, db: State, now: Now, id: Text) -> PersonHours {
  (Person { profile, contract, time_off }, this_week) = (access.person(db, user, id), week_at(now))
  PersonHours {
    id,
    profile,
    contract,
    usual_hours: contract.hours_in(this_week),
    coming_changes: contract.changes.filter(change => change.from > this_week),
    time_off: time_off.filter(off => off.span.last() >= this_week).sorted_by(off => off.span.first),
    this_week,
    may_change: access.is_director(user),
  }
}

export mutation rename(
  director: Staff,
  edit db: State,
  id: Text,
  change: Edit<Profile>,
) -> Profile {
  var person = access.person(db, User.of_staff(director), id)
  person.profile = change.over(person.profile)
  db.people.put(id, person)
  person.profile
}

export mutation set_weekly(
  director: Staff,
  edit db: State,
  now: Now,
  id: Text,
  seen: Seen<Contract>,
  from: Week,
  hours: WeeklyHours,
) {
  var person = access.person(db, User.of_staff(director), id)
  seen.check_unchanged(person.contract)
  calendar.check_can_start(from, week_at(now))
  person.contract.change(from, hours)
  db.people.put(id, person)
  capacity.check(db)
}

// One reservation of a signed project.
pub data Commitment { proposal_id: Text, title: Text, client: Text, line: Line }

// What time off could need cover for: their signed reservations that aren't over, as they start.
export query commitments(director: Staff, db: State, now: Now, id: Text) -> List<Commitment> {
  user = User.of_staff(director)
  var found = List<Commitment>()
  for proposal_id, entry in access.pipeline(db, user).entries {
    if entry.standing is not :signed or not entry.proposal.reserves(id) { continue }
    brief = access.brief(db, user, proposal_id)
    for line in lines_of(entry.proposal) {
      if line.reservation.person_id == id and line.reservation.span.last() >= week_at(now) {
        found.push(Commitment { proposal_id, title: brief.title, client: brief.client, line })
      }
    }
  }

  found.sorted_by(it => it.line.reservation.span.first)
}

// This is one change, so a refusal undoes any cover that came before it.
export mutation add_time_off(
  director: Staff,
  edit db: State,
  edit tx: Tx,
  now: Now,
  id: Text,
  off: TimeOff,
  covers: List<Cover> = [],
) {
  claim if succeeds { db.people.row(id) is some(saved) and saved.time_off.has(off) }
  claim every chosen in covers {
    if succeeds { cover.is_arranged(db, id, off.span, chosen) }
  }

  claim every chosen in covers {
    if succeeds { not account.is_disabled_in(old tx, chosen.person_id) }
  }

  claim if succeeds {
    cover.only_restaffs(old db, db, off.span) and cover.keeps_unsigned(old db, db)
  }

  user = User.of_staff(director)
  var person = access.person(db, user, id)
  calendar.check_can_start(off.span.first, week_at(now))
  for at, chosen in covers {
    invariant every done in covers[..at] { cover.is_arranged(db, id, off.span, done) }
    invariant cover.only_restaffs(old db, db, off.span) and cover.keeps_unsigned(old db, db)
    invariant every done in covers[..at] { not account.is_disabled_in(tx, done.person_id) }
    invariant identical(db.people, (old db).people) and identical(tx.members, (old tx).members)
    invariant if (old db).reserves_only_the_team() { db.reserves_only_the_team() }

    cover.arrange(user, edit db, edit tx, week_at(now), id, off.span, chosen)
  }

  if not person.time_off.has(off) { person.time_off.push(off) }
  db.people.put(id, person)
  capacity.check(db)
}

export mutation cancel_time_off(director: Staff, edit db: State, id: Text, off: TimeOff) {
  var person = access.person(db, User.of_staff(director), id)
  person.time_off.retain(other => other != off)
  db.people.put(id, person)
}
