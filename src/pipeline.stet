// Where each proposal stands, given the others. Being dropped isn't saved, but follows from what a
// director has recorded. So it can't be forgotten, and reopening a deal brings back what it
// dropped.
import ./outcomes {
  are_linked_soundly, could_happen, ends_signed, has_distinct_ids, has_signed_in, follow_each_other,
}
import ./proposal { Proposal, Status }

pub type Standing = open | signed | lost | dropped

// `earlier` is the standing of the phase that it follows.
fn standing_of(status: Status, has_signed_alternative: Bool, earlier: Standing?) -> Standing {
  claim (result is :signed) == (status is :signed)
  claim (result is :lost) == (status is :lost)
  claim if has_signed_alternative { result is not :open }
  claim (result is :dropped)
    == (status is :open and (has_signed_alternative or earlier == :lost or earlier == :dropped))

  match status {
    :signed => :signed
    :lost => :lost
    :open if has_signed_alternative or earlier is some(:lost | :dropped) => :dropped
    :open => :open
  }
}

// A family is a first phase, its alternatives and all that follows them. It's named by their
// choice.
pub data Entry { proposal: Proposal, standing: Standing, family: Text }

// The entries are by id, and `rows` are what they were made from.
pub type Pipeline {
  pub readonly entries: Map<Text, Entry>,
  pub readonly rows: ProofOnly<List<(Text, Proposal)>>,
}
  claim if has_distinct_ids(@rows) { are_from(@entries, @rows) }
  claim if has_distinct_ids(@rows) { are_in_order(@entries) }
  claim if has_distinct_ids(@rows) { stand_rightly(@entries, @rows) }
  claim if are_linked_soundly(@rows) {
    every (id, _) in @rows { @entries.has(id) }
  }

// This leaves out any row that can't be reached from a first phase.
pub fn Pipeline.new(rows: [(Text, Proposal)]) -> Pipeline {
  claim identical(result.rows, rows)

  var waiting = Deque<Size>(), later_phases = Map<Text, List<Size>>(), settled = Set<Text>()
  for at, (_, proposal) in rows {
    invariant every choice: Text { settled.has(choice) == has_signed_in(rows[..at], choice) }
    invariant every first in waiting { first < rows.size and rows[first].1.follows is none }
    invariant are_filed_rightly(later_phases, rows)
    invariant every done in 0..at { is_pending(rows, done, waiting.items(), later_phases) }

    if proposal.status is :signed { settled.add(proposal.choice) }
    match proposal.follows {
      some(earlier_id) => later_phases.get_or_insert(earlier_id, []).push(at)
      none => waiting.push_back(at)
    }
  }

  var entries = Map<Text, Entry>()
  while waiting.pop_front() is some(at) {
    invariant are_filed_rightly(later_phases, rows)
    invariant every next in waiting { next < rows.size and is_reached(rows[next].1, entries) }
    invariant every id, _ in entries { not later_phases.has(id) }
    invariant every row in 0..rows.size {
      entries.has(rows[row].0) or is_pending(rows, row, waiting.items(), later_phases)
    }

    invariant if has_distinct_ids(rows) { are_from(entries, rows) }
    invariant if has_distinct_ids(rows) { are_in_order(entries) }
    invariant if has_distinct_ids(rows) { stand_rightly(entries, rows) }

    (id, proposal) = rows[at]
    earlier = if proposal.follows is some(earlier_id) { entries.get(earlier_id) } else { none }
    standing = standing_of(proposal.status, settled.has(proposal.choice), earlier?.standing)
    entries[id] = Entry { proposal, standing, family: earlier?.family else proposal.choice }
    phases = later_phases.swap_remove(id) else []
    spec before = waiting.items()
    for done, later in phases {
      invariant waiting.items() == before + phases[..done]

      waiting.push_back(later)
    }
  }

  // A row is only missed if the one that it follows is, so those would form a circle.
  spec missed = rows.map(((id, _)) => id).filter(id => not entries.has(id))
  prove every (id, _) in rows { missed.has(id) == not entries.has(id) }
  prove if are_linked_soundly(rows) { follow_each_other(rows, missed) }

  Pipeline { entries, rows: proof_only(rows) }
}

pub fn Pipeline.standing(self, id: Str) -> Standing? { @entries.get(id)?.standing }

// The proposal, and then each phase before it, back to the first.
pub fn Pipeline.chain(self, id: Str) -> List<Text> {
  claim if @entries.has(id) { result.has(id) }
  claim is_chain_from(@entries, id, result)
  claim every phase in result {
    @entries.get(phase) is some(entry)
      and (if entry.proposal.follows is some(earlier_id) and @entries.has(earlier_id) {
        result.has(earlier_id)
      })
  }

  var chain = List<Text>(), next: Text? = id
  while next is some(current) and @entries.get(current) is some(entry) {
    invariant chain.has(id) or next == id
    invariant is_chain_from(@entries, id, chain)
    invariant if chain.last() is some(last) {
      @entries.get(last)?.proposal.follows == next
    } else {
      next == id
    }

    invariant every phase in chain {
      @entries.get(phase) is some(found)
        and (if found.proposal.follows is some(earlier_id) {
          chain.has(earlier_id) or next == earlier_id
        })
    }

    chain.push(current)
    next = copy entry.proposal.follows
  }

  chain
}

// Its later phases, theirs and so on, however they stand.
pub fn Pipeline.phases_after(self, id: Str) -> Set<Text> {
  var later = Set<Text>()

  // One pass is enough, since each entry comes after the phase that it follows.
  for other, entry in @entries {
    earlier_id = entry.proposal.follows else continue
    if earlier_id == id or later.has(earlier_id) { later.add(other) }
  }

  later
}

// The pipeline as it would be if these proposals had this status.
pub fn Pipeline.supposing(self, ids: [Text], status: Status) -> Pipeline {
  Pipeline(@entries.map((id, entry) => {
    (id, if ids.has(id) { Proposal { ..entry.proposal, status } } else { entry.proposal })
  }))
}

pub fn Pipeline.replacing(self, id: Str, proposal: Proposal) -> Pipeline {
  Pipeline(
    @entries.map((other, entry) => (other, if other == id { proposal } else { entry.proposal }))
  )
}

// The open proposals that would be dropped if this one were decided so.
pub fn Pipeline.dropped_by(self, id: Str, status: Status) -> List<Text> {
  after = @supposing([Text(id)], status)
  @entries.keys().filter(other => @standing(other) == :open and after.standing(other) == :dropped)
}

// Whether each chain of phases leads back to a first one, and alternatives follow the same phase.
pub fn links_are_sound(rows: [(Text, Proposal)]) -> Bool {
  claim if has_distinct_ids(rows) { result == are_linked_soundly(rows) }

  followed = Map.of(rows, ((_, proposal)) => (proposal.choice, proposal.follows))
  reached = Pipeline(rows)
  prove every ids: List<Text> {
    every (id, _) in rows {
      if has_distinct_ids(rows) and follow_each_other(rows, ids) and reached.entries.has(id) {
        not ids.has(id)
      }
    }
  } by {
    entries_reach_a_first_phase(reached, ids, id)
  }

  rows.all(((id, proposal)) => {
    reached.entries.has(id) and followed.get(proposal.choice) == some(proposal.follows)
  })
}

// ## What the claims mean

// The harm that dropping could do: a deal that might still be signed would vanish from the charts.
pub proof fn drops_nothing_that_could_be_signed(pipeline: Pipeline, won: Set<Text>, id: Text) {
  require has_distinct_ids(pipeline.rows) and could_happen(pipeline.rows, won)
  claim if pipeline.entries.get(id) is some(entry) and ends_signed(id, entry.proposal, won) {
    entry.standing is :open | :signed
  }

  decreases pipeline.entries.position(id) else 0

  if pipeline.entries.get(id) is some(entry) and entry.proposal.follows is some(earlier_id) {
    drops_nothing_that_could_be_signed(pipeline, won, earlier_id)
  }
}

pub spec fn are_from(entries: Map<Text, Entry>, rows: [(Text, Proposal)]) -> Bool {
  every id, entry in entries {
    any at in 0..rows.size { rows[at].0 == id and identical(rows[at].1, entry.proposal) }
  }
}

// The first is `id`, and each of the others is the phase that the one before it follows.
pub spec fn is_chain_from(entries: Map<Text, Entry>, id: Str, chain: [Text]) -> Bool {
  every at, phase in chain {
    if at == 0 { phase == id } else { entries.get(chain[at - 1])?.proposal.follows == phase }
  }
}

// Each comes after the phase that it follows.
pub spec fn are_in_order(entries: Map<Text, Entry>) -> Bool {
  every id, entry in entries {
    if entry.proposal.follows is some(earlier_id) {
      entries.position(earlier_id) is some(earlier)
        and entries.position(id) is some(later)
        and earlier < later
    }
  }
}

// A proposal that isn't decided is dropped just if an alternative is signed, or the phase before it
// is lost or dropped.
pub spec fn stand_rightly(entries: Map<Text, Entry>, rows: [(Text, Proposal)]) -> Bool {
  every _, entry in entries {
    saved = entry.proposal
    is_cut_off = saved.follows is some(earlier_id)
      and entries.get(earlier_id) is some(earlier)
      and earlier.standing is :lost | :dropped
    match entry.standing {
      :signed => saved.status is :signed
      :lost => saved.status is :lost
      :dropped => saved.status is :open and (has_signed_in(rows, saved.choice) or is_cut_off)
      :open => saved.status is :open and not has_signed_in(rows, saved.choice) and not is_cut_off
    }
  }
}

// ## The proof

spec fn is_reached(proposal: Proposal, entries: Map<Text, Entry>) -> Bool {
  if proposal.follows is some(earlier_id) { entries.has(earlier_id) }
}

spec fn are_filed_rightly(later_phases: Map<Text, List<Size>>, rows: [(Text, Proposal)]) -> Bool {
  every id, phases in later_phases {
    every at in phases { at < rows.size and rows[at].1.follows == id }
  }
}

spec fn is_pending(
  rows: [(Text, Proposal)],
  at: Size,
  waiting: [Size],
  later_phases: Map<Text, List<Size>>,
) -> Bool {
  waiting.has(at)
    or (rows[at].1.follows is some(id) and later_phases.get(id) is some(phases) and phases.has(at))
}

proof fn entries_reach_a_first_phase(pipeline: Pipeline, ids: [Text], id: Text) {
  require has_distinct_ids(pipeline.rows) and follow_each_other(pipeline.rows, ids)
  claim if pipeline.entries.has(id) { not ids.has(id) }
  decreases pipeline.entries.position(id) else 0

  if pipeline.entries.get(id) is some(entry) and entry.proposal.follows is some(earlier_id) {
    entries_reach_a_first_phase(pipeline, ids, earlier_id)
  }
}
