// "Move dates", which moves a proposal and its later phases, as when a client is slow to decide.
import calls { Seen }
import codec
import fields
import sha256
import unicode
import server/backend { Now, User }
import ../share/staleness { out_of_date }
import ../share/weeks { Week, horizon, week_at }
import ./access
import ./capacity
import ./proposal { Proposal, Reservation }
import ./reservations { Line, lines_of }
import ./roles
import ./shift
import ./state { State }

// Moves the proposal so that it begins in `start`. Each Seen is something that the form showed: its
// reservations, the later phases that go with it, and each one's signed hours in past weeks.
// `seen_phases` has none if the phases are to stay, and `moves_past` agrees to move those hours.
// This is one change, so a refusal undoes all of it.
export mutation move_dates(
  user: User,
  edit db: State,
  now: Now,
  proposal_id: Text,
  start: Week,
  seen_lines: Seen<List<Line>>,
  seen_phases: Seen<List<Stamp>?>,
  seen_past_hours: Seen<Map<Text, Int>>,
  moves_past: Bool,
) {
  // Signed hours only leave past weeks if a director agreed to just those hours.
  claim every id: Text {
    is_changed = not identical(db.proposals.row(id), (old db).proposals.row(id))
    if succeeds and is_changed and has_begun(old db, id, week_at(now)) {
      access.is_director(user)
        and moves_past
        and is_past_total(old db, id, week_at(now), seen_past_hours.value.get(id))
    }
  }

  claim if succeeds
      and db.proposals.row(proposal_id) is some(moved)
      and not moved.reservations.is_empty() {
    (every _, it in moved.reservations { it.span.first >= start })
      and (any _, it in moved.reservations { it.span.first == start })
  }

  claim if succeeds { only_moves_own(old db, db, user) }
  claim if succeeds and capacity.overbooks_nobody(old db) { capacity.overbooks_nobody(db) }

  spec named = seen_phases.value else []
  spec old_start = (old db).proposals.row(proposal_id)?.first_week() else start
  claim every id: Text {
    if succeeds {
      if id == proposal_id or named.any(it => it.id == id) {
        has_moved(old db, db, id, start - old_start, week_at(now))
      } else {
        identical(db.proposals.row(id), (old db).proposals.row(id))
      }
    }
  }

  var saved = access.proposal_to_staff(db, user, proposal_id)
  seen_lines.check_unchanged(lines_of(saved))
  moving = [proposal_id] + (seen_phases.value else []).map(it => it.id)
  check_agreed(db, moving, week_at(now), seen_past_hours.value, moves_past)
  if seen_phases.value is some(stamps) {
    weeks = start - (saved.first_week() else start)
    move_phases(user, edit db, week_at(now), proposal_id, stamps, weeks)
  }

  saved.reservations = shift.starting_in(saved, start, week_at(now))
  db.proposals.put(proposal_id, saved)

  // Phases may pass through each other's weeks, so this waits until all of them have moved.
  if saved.status is :signed or (seen_phases.value?.size else 0) > 0 {
    capacity.check(db)
  } else {
    prove db.proposals.differs_only_at((old db).proposals, proposal_id)
    prove capacity.adds_no_signed_work(old db, db)
  }
}

// ## The later phases that go with it

// `start` is the week that it starts now.
pub data Phase { key id: Text, title: Text, lead: Text, start: Week }

pub Phase is fields.Fields

// Stands for a phase's reservations, which can be too many to send back with a move.
pub data Stamp { id: Text, digest: Text }

// `staying` are those that would move too if they weren't another lead's. `stamps` are for the ones
// that are `moving`, in an order that doesn't depend on their titles.
pub data LaterPhases { moving: List<Phase>, staying: List<Phase>, stamps: List<Stamp> }

export query later_phases(user: User, db: State, proposal_id: Text) -> LaterPhases {
  claim every id: Text {
    if succeeds {
      result.moving.any(it => it.id == id) == result.stamps.any(it => it.id == id)
    }
  }

  (moving, staying) = moving_and_staying_phases(db, user, proposal_id)
  LaterPhases {
    moving: as_shown(db, user, moving),
    staying: as_shown(db, user, staying),
    stamps: stamps_of(moving),
  }
}

// Moves the phases that were `seen` by so many weeks. This leaves its caller to check that signed
// work still fits.
fn move_phases(
  user: User,
  edit db: State,
  this_week: Week,
  proposal_id: Str,
  seen: [Stamp],
  weeks: Int,
) {
  claim identical(db.people, (old db).people) and identical(db.briefs, (old db).briefs)
  claim if succeeds { only_moves_own(old db, db, user) }
  claim if seen.is_empty() { identical(db.proposals, (old db).proposals) }
  claim every id: Text {
    if succeeds {
      if seen.any(it => it.id == id) {
        has_moved(old db, db, id, weeks, this_week)
      } else {
        identical(db.proposals.row(id), (old db).proposals.row(id))
      }
    }
  }

  (moving, _) = moving_and_staying_phases(db, user, proposal_id)
  if stamps_of(moving) != seen {
    fail out_of_date("Its later phases have changed since they were shown. Look at them again.")
  }

  for id, saved in moving {
    invariant identical(db.people, (old db).people) and identical(db.briefs, (old db).briefs)
    invariant if moving.is_empty() { identical(db.proposals, (old db).proposals) }
    invariant every other: Text {
      if moving.has(other) and not _rest.has(other) {
        has_moved(old db, db, other, weeks, this_week)
      } else {
        identical(db.proposals.row(other), (old db).proposals.row(other))
      }
    }

    check_phase_can_move(saved, access.brief(db, user, id).title, weeks, this_week)
    reservations = shift.by_weeks(saved.reservations, weeks)
    db.proposals.put(id, Proposal { ..saved, reservations })
  }
}

// The limits are those of `calendar.check_can_start`. But the week that was chosen isn't the
// phase's own, so a refusal has to say which phase is in the way.
fn check_phase_can_move(saved: Proposal, title: Str, weeks: Int, this_week: Week) {
  if saved.reservations.any((_, it) => it.span.first + weeks < this_week) {
    fail calls.invalid("{title} would start before this week. Choose a later week.")
  }

  if saved.reservations.any((_, it) => it.span.first + weeks > this_week + horizon) {
    fail calls.invalid(
      "{title} would have hours that start more than {horizon} weeks ahead. Choose an earlier week."
    )
  }
}

// The later phases that the user's move takes along, and those that are another lead's.
fn moving_and_staying_phases(
  db: State,
  user: User,
  proposal_id: Str,
) -> (Map<Text, Proposal>, Map<Text, Proposal>) {
  claim if succeeds {
    every id, saved in result.0 {
      identical(db.proposals.row(id), some(saved)) and may_move(user, saved)
    }
  }

  var moving = Map<Text, Proposal>(), staying = Map<Text, Proposal>()
  if access.proposal(db, user, proposal_id).reservations.is_empty() { return (moving, staying) }
  pipeline = access.pipeline(db, user)
  later = pipeline.phases_after(proposal_id)
  for id, entry in pipeline.entries {
    invariant every done, saved in moving {
      identical(db.proposals.row(done), some(saved)) and may_move(user, saved)
    }

    is_staffed = not entry.proposal.reservations.is_empty()
    if not later.has(id) or not is_staffed or entry.standing is :lost | :dropped { continue }
    if access.may_staff(user, entry.proposal, () => entry.standing) {
      moving[id] = entry.proposal
    } else if not access.may_edit(user, entry.proposal) {
      staying[id] = entry.proposal
    }
  }

  (moving, staying)
}

fn as_shown(db: State, user: User, phases: Map<Text, Proposal>) -> List<Phase> {
  shown = phases.map((id, saved) => Phase {
    id,
    title: access.brief(db, user, id).title,
    lead: db.name_of(saved.lead_id),
    start: saved.first_week() else panic("only a phase with reservations is listed"),
  })

  shown.sorted_by(it => order_shown(it.start, it.title))
}

fn order_shown(start: Week, title: Str) -> (Week, Text) { (start, unicode.name_key(title)) }

fn stamps_of(phases: Map<Text, Proposal>) -> List<Stamp> {
  claim every id: Text { result.any(it => it.id == id) == phases.has(id) }

  phases.map((id, saved) => Stamp { id, digest: digest_of(saved) }).sorted_by(it => it.id)
}

fn digest_of(saved: Proposal) -> Text {
  lines = saved.reservations.map((id, reservation) => {
    Reservation { person_id, span, hours } = reservation
    "{id} {person_id} {span.first} {span.weeks} {hours}"
  })

  codec.base64(sha256.sha256(lines.join("\n")))
}

// ## Signed hours that it takes out of past weeks

// `hours` is the proposal's total before this week. Nothing says whether those were worked, so the
// director is asked.
pub data PastHours { key id: Text, title: Text, start: Week, hours: Int }

// The proposal comes first, and then the phases that would move with it. Any that has no such hours
// is left out. This is apart from `later_phases` because a query that takes `now` is run every 2
// seconds, and the stamps are costly.
export query past_hours(user: User, db: State, now: Now, proposal_id: Text) -> List<PastHours> {
  (moving, _) = moving_and_staying_phases(db, user, proposal_id)
  begun = ([proposal_id] + moving.keys()).filter_map(id => {
    saved = access.proposal(db, user, id)
    (hours, start) = (try past_total(saved, week_at(now)), try saved.first_week())
    PastHours { id, title: access.brief(db, user, id).title, start, hours }
  })

  begun.sorted_by(it => (it.id != proposal_id, order_shown(it.start, it.title)))
}

// Call this before moving the proposals in `ids`. `shown` has the totals that the form named.
fn check_agreed(db: State, ids: [Text], this_week: Week, shown: Map<Text, Int>, is_agreed: Bool) {
  claim every id in ids {
    if succeeds and has_begun(db, id, this_week) {
      is_agreed and is_past_total(db, id, this_week, shown.get(id))
    }
  }

  has_changed = ids.any(id => {
    total = if db.proposals.get(id) is some(saved) { past_total(saved, this_week) } else { none }
    total != shown.get(id)
  })

  if has_changed {
    fail out_of_date(
      "The signed hours in past weeks have changed since they were shown. Look at them again."
    )
  }

  if not shown.is_empty() and not is_agreed {
    fail calls.invalid(
      "That would move signed hours out of past weeks. Tick “Move those hours too” to agree."
    )
  }
}

// This is none unless the proposal is signed, and has hours before this week.
fn past_total(saved: Proposal, this_week: Week) -> Int? {
  if saved.status is not :signed or try saved.first_week() >= this_week { return none }
  saved.reservations.values()
    .sum(it => it.hours * (this_week - it.span.first).clamp(0, it.span.weeks))
}

// ## What the claims mean

// The proposal's reservations have moved by so many weeks, and nothing else of it has changed.
spec fn has_moved(before: State, after: State, id: Text, weeks: Int, this_week: Int) -> Bool {
  before.proposals.row(id) is some(was)
    and after.proposals.row(id) is some(now)
    and identical(now, Proposal { ..was, reservations: now.reservations })
    and shift.are_shifted(was.reservations, now.reservations, weeks, this_week)
}

// Whatever has changed was the user's to change, and wasn't lost.
spec fn only_moves_own(before: State, after: State, user: User) -> Bool {
  every id: Text {
    identical(after.proposals.row(id), before.proposals.row(id))
      or (before.proposals.row(id) is some(was) and may_move(user, was))
  }
}

spec fn may_move(user: User, saved: Proposal) -> Bool {
  match saved.status {
    :open => roles.is_director(user.role) or saved.lead_id == user.id
    :signed => roles.is_director(user.role)
    :lost => false
  }
}

// The proposal is signed, and has hours in a week before this one.
spec fn has_begun(db: State, id: Text, this_week: Int) -> Bool {
  db.proposals.row(id) is some(saved)
    and saved.status is :signed
    and any _, it in saved.reservations { it.span.first < this_week }
}

// `total` is all of its hours, less those from this week on.
spec fn is_past_total(db: State, id: Text, this_week: Int, total: Int?) -> Bool {
  db.proposals.row(id) is some(saved)
    and total is some(hours)
    and hours == saved.reservations.values().sum(it => {
      weeks_left = min(max(it.span.first + it.span.weeks - this_week, 0), it.span.weeks)
      it.hours * (it.span.weeks - weeks_left)
    })
}
