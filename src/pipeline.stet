// Where each proposal stands, given the others. Being dropped isn't saved, but follows from what a
// director has recorded. So it can't be forgotten, and reopening a deal brings back what it
// dropped.
import ./proposal { Proposal, Status }

pub type Standing = open | signed | lost | dropped

// `earlier` is the standing of the phase that it follows.
fn standing_of(status: Status, has_signed_alternative: Bool, earlier: Standing?) -> Standing {
  claim (result is :signed) == (status is :signed)
  claim if has_signed_alternative { result is not :open }

  match status {
    :signed => :signed
    :lost => :lost
    :open if has_signed_alternative or earlier is some(:lost | :dropped) => :dropped
    :open => :open
  }
}

// A family is a first phase, its alternatives and all that follows them. It's named by their
// choice.
pub data Entry { proposal: Proposal, standing: Standing, family: Text }

// The entries are by id. Each comes after the phase that it follows.
pub type Pipeline { pub readonly entries: Map<Text, Entry> }

// This leaves out any row that can't be reached from a first phase.
pub fn Pipeline.new(rows: [(Text, Proposal)]) -> Pipeline {
  var waiting = Deque<Size>(), later_phases = Map<Text, List<Size>>(), settled = Set<Text>()
  for at, (_, proposal) in rows {
    if proposal.status is :signed { settled.add(proposal.choice) }
    match proposal.follows {
      some(earlier_id) => later_phases.get_or_insert(earlier_id, []).push(at)
      none => waiting.push_back(at)
    }
  }

  var entries = Map<Text, Entry>()
  while waiting.pop_front() is some(at) {
    (id, proposal) = rows[at]
    earlier = if proposal.follows is some(earlier_id) { entries.get(earlier_id) } else { none }
    standing = standing_of(proposal.status, settled.has(proposal.choice), earlier?.standing)
    entries[id] = Entry { proposal, standing, family: earlier?.family else proposal.choice }
    for later in later_phases.swap_remove(id) else [] { waiting.push_back(later) }
  }

  Pipeline { entries }
}

pub fn Pipeline.standing(self, id: Str) -> Standing? { @entries.get(id)?.standing }

// The proposal, and then each phase before it, back to the first.
pub fn Pipeline.chain(self, id: Str) -> List<Text> {
  var chain = List<Text>(), next: Text? = id
  while next is some(current) and @entries.get(current) is some(entry) {
    chain.push(current)
    next = copy entry.proposal.follows
  }

  chain
}

// The pipeline as it would be if these proposals had this status.
pub fn Pipeline.supposing(self, ids: [Text], status: Status) -> Pipeline {
  Pipeline(@entries.map((id, entry) => {
    (id, if ids.has(id) { Proposal { ..entry.proposal, status } } else { entry.proposal })
  }))
}

pub fn Pipeline.replacing(self, id: Str, proposal: Proposal) -> Pipeline {
  Pipeline(
    @entries.map((other, entry) => (other, if other == id { proposal } else { entry.proposal }))
  )
}

// The open proposals that would be dropped if this one were decided so.
pub fn Pipeline.dropped_by(self, id: Str, status: Status) -> List<Text> {
  after = @supposing([Text(id)], status)
  @entries.keys().filter(other => @standing(other) == :open and after.standing(other) == :dropped)
}

// Whether each chain of phases leads back to a first one, and alternatives follow the same phase.
pub fn links_are_sound(rows: [(Text, Proposal)]) -> Bool {
  followed = Map.of(rows, ((_, proposal)) => (proposal.choice, proposal.follows))
  Pipeline(rows).entries.size == rows.size
    and rows.all(((_, proposal)) => followed.get(proposal.choice) == some(proposal.follows))
}
