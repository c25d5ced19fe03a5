// What the claims about standings and charts mean, in terms of the saved proposals alone. Nothing
// here is built, and it shares no code with what it judges.
//
// `rows` are the proposals with their ids. `won` is a way that the open ones could turn out: it has
// the ids of those that are signed in the end.
import ./proposal { Proposal, Reservation }

// What's saved is always like this (state.stet).
pub spec fn are_sound(rows: [(Text, Proposal)]) -> Bool {
  are_linked_soundly(rows) and sign_no_two_alternatives(rows) and sign_phases_in_order(rows)
}

pub spec fn sign_no_two_alternatives(rows: [(Text, Proposal)]) -> Bool {
  every (id, one) in rows {
    every (other_id, other) in rows {
      if one.status is :signed and other.status is :signed and one.choice == other.choice {
        id == other_id
      }
    }
  }
}

pub spec fn sign_phases_in_order(rows: [(Text, Proposal)]) -> Bool {
  every (_, later) in rows {
    if later.status is :signed and later.follows is some(earlier_id) {
      any (id, earlier) in rows { id == earlier_id and earlier.status is :signed }
    }
  }
}

// Each chain of phases leads back to a first one, and alternatives follow the same phase.
pub spec fn are_linked_soundly(rows: [(Text, Proposal)]) -> Bool {
  follow_real_phases = every (_, later) in rows {
    if later.follows is some(earlier_id) {
      any (id, _) in rows { id == earlier_id }
    }
  }

  form_no_circle = every ids: List<Text> {
    if follow_each_other(rows, ids) {
      every (id, _) in rows { not ids.has(id) }
    }
  }

  follow_the_same = every (_, one) in rows {
    every (_, other) in rows {
      if one.choice == other.choice { one.follows == other.follows }
    }
  }

  has_distinct_ids(rows) and follow_real_phases and form_no_circle and follow_the_same
}

pub spec fn has_distinct_ids(rows: [(Text, Proposal)]) -> Bool {
  every at in 0..rows.size {
    every other in 0..rows.size {
      if rows[at].0 == rows[other].0 { at == other }
    }
  }
}

// Each of these follows another of them, as in a circle.
pub spec fn follow_each_other(rows: [(Text, Proposal)], ids: [Text]) -> Bool {
  every (id, proposal) in rows {
    if ids.has(id) { proposal.follows is some(earlier_id) and ids.has(earlier_id) }
  }
}

pub spec fn ends_signed(id: Text, proposal: Proposal, won: Set<Text>) -> Bool {
  proposal.status is :signed or (proposal.status is :open and won.has(id))
}

// No two alternatives end up signed, and a later phase only does if the one that it follows does.
pub spec fn could_happen(rows: [(Text, Proposal)], won: Set<Text>) -> Bool {
  every (id, proposal) in rows {
    if ends_signed(id, proposal, won) {
      (every (other_id, other) in rows {
        if other.choice == proposal.choice and ends_signed(other_id, other, won) { other_id == id }
      })
        and (if proposal.follows is some(earlier_id) {
          any (other_id, other) in rows {
            other_id == earlier_id and ends_signed(other_id, other, won)
          }
        })
    }
  }
}

// It could happen, and this proposal is then signed.
pub spec fn could_sign(rows: [(Text, Proposal)], won: Set<Text>, id: Text) -> Bool {
  could_happen(rows, won)
    and any (other_id, proposal) in rows { other_id == id and ends_signed(id, proposal, won) }
}

pub spec fn has_signed_in(rows: [(Text, Proposal)], choice: Text) -> Bool {
  any (_, proposal) in rows { proposal.choice == choice and proposal.status is :signed }
}

// ## Hours

// Some way that the open proposals could turn out gives the person these hours, and none gives
// more.
pub spec fn is_worst_case(rows: [(Text, Proposal)], person_id: Str, week: Int, hours: Int) -> Bool {
  (any won: Set<Text> {
    could_happen(rows, won) and hours_once_won(rows, won, person_id, week) == hours
  })
    and every won: Set<Text> {
      if could_happen(rows, won) { hours_once_won(rows, won, person_id, week) <= hours }
    }
}

pub spec fn hours_once_won(
  rows: [(Text, Proposal)],
  won: Set<Text>,
  person_id: Str,
  week: Int,
) -> Int {
  rows.sum(((id, proposal)) => {
    if ends_signed(id, proposal, won) {
      hours_of(proposal.reservations.values(), person_id, week)
    } else {
      0
    }
  })
}

pub spec fn signed_hours(rows: [(Text, Proposal)], person_id: Str, week: Int) -> Int {
  rows.sum(((_, proposal)) => hours_if_signed(proposal, person_id, week))
}

pub spec fn hours_if_signed(proposal: Proposal, person_id: Str, week: Int) -> Int {
  if proposal.status is :signed {
    hours_of(proposal.reservations.values(), person_id, week)
  } else {
    0
  }
}

pub spec fn hours_of(work: [Reservation], person_id: Str, week: Int) -> Int {
  work.sum(it => {
    is_that_week = it.span.first <= week < it.span.first + it.span.weeks
    if it.person_id == person_id and is_that_week { Int(it.hours) } else { 0 }
  })
}
