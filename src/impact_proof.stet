// Why supposing that a proposal is signed leaves out no outcome in which it is.
part of impact

spec fn all_end_signed(real: Pipeline, ids: [Text], won: Set<Text>) -> Bool {
  every id in ids {
    real.entries.get(id) is some(entry) and ends_signed(id, entry.proposal, won)
  }
}

proof fn whole_chain_ends_signed(
  real: Pipeline,
  id: Text,
  chain: [Text],
  won: Set<Text>,
  count: Int,
) {
  require are_sound(real.rows) and could_sign(real.rows, won, id)
  require is_chain_from(real.entries, id, chain) and 0 <= count <= chain.size
  claim all_end_signed(real, chain[..count], won)

  if count > 0 { whole_chain_ends_signed(real, id, chain, won, count - 1) }
}

// `supposed` has the same rows in another order, and those in `ids` are signed.
proof fn supposing_loses_no_outcome(
  real: Pipeline,
  supposed: [(Text, Proposal)],
  ids: [Text],
  won: Set<Text>,
) {
  require are_sound(real.rows) and could_happen(real.rows, won) and all_end_signed(real, ids, won)
  require every id in ids {
    if real.entries.get(id)?.proposal.follows is some(earlier_id) { ids.has(earlier_id) }
  }

  require identical(supposed, real.entries.map((id, entry) => {
    (id, if ids.has(id) { Proposal { ..entry.proposal, status: :signed } } else { entry.proposal })
  }))

  claim allows_for(supposed, real.rows, won)

  prove every (id, proposal) in real.rows {
    real.entries.get(id) is some(entry) and identical(entry.proposal, proposal)
  }

  prove every (id, one) in supposed {
    any (other_id, other) in real.rows {
      other_id == id and stands_in_for(id, one, other, ids, won)
    }
  }

  prove every (id, other) in real.rows {
    any (one_id, one) in supposed { one_id == id and stands_in_for(id, one, other, ids, won) }
  }

  prove outcomes.has_distinct_ids(supposed)
  prove could_happen(supposed, won)
  prove every circle: List<Text> {
    if outcomes.follow_each_other(supposed, circle) {
      outcomes.follow_each_other(real.rows, circle)
    }
  }

  prove outcomes.are_linked_soundly(supposed)
  prove outcomes.sign_no_two_alternatives(supposed)
  prove outcomes.sign_phases_in_order(supposed)
  prove every person_id: Text {
    every week: Int {
      hours_once_won(supposed, won, person_id, week)
        == hours_once_won(real.rows, won, person_id, week)
    }
  } by {
    forecast.sum_by_rows(
      real.rows,
      real.entries.keys(),
      id => hours_if_won(real, id, won, person_id, week),
    )
    prove hours_once_won(supposed, won, person_id, week)
      == real.entries.keys().sum(id => hours_if_won(real, id, won, person_id, week))
  }
}

spec fn stands_in_for(
  id: Text,
  supposed: Proposal,
  real: Proposal,
  ids: [Text],
  won: Set<Text>,
) -> Bool {
  supposed.choice == real.choice
    and supposed.follows == real.follows
    and (supposed.status is :signed) == (real.status is :signed or ids.has(id))
    and ends_signed(id, supposed, won) == ends_signed(id, real, won)
}

spec fn hours_if_won(real: Pipeline, id: Text, won: Set<Text>, person_id: Text, week: Int) -> Int {
  if real.entries.get(id) is some(entry) and ends_signed(id, entry.proposal, won) {
    hours_of(entry.proposal.reservations.values(), person_id, week)
  } else {
    0
  }
}
