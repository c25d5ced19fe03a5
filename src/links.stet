// Marking a proposal as an alternative to another, or as a later phase.
import calls { Edit, Seen }
import server/backend { Tx, User }
import ./access
import ./capacity
import ./pipeline { Pipeline, Standing }
import ./proposal { Proposal }
import ./state { State }

pub type LinkKind = alone | alternative | later_phase
pub data Link { kind: LinkKind = :alone, other_id: Text = "" }

// The ids of the phases that a proposal follows before a new link, and after it.
pub data Following { before: Text?, after: Text? }

// A proposal, as it's shown beside others.
pub data Relative {
  key id: Text,
  title: Text,
  client: Text,
  standing: Standing,
  choice: Text,
  follows: Text?,
  total_hours: Int,
}

// `family` includes the proposal itself.
pub data Links { id: Text, link: Link, family: List<Relative>, may_change: Bool }

export query of(user: User, db: State, id: Text) -> Links {
  (saved, pipeline) = (access.proposal(db, user, id), access.pipeline(db, user))
  family = pipeline.entries.get(id)?.family
  Links {
    id,
    link: link_of(db, id, saved),
    family: relatives(db, user, pipeline, entry => entry.family == family),
    may_change: access.may_edit(user, saved) and pipeline.standing(id) == :open,
  }
}

// The proposals that another could be linked to.
export query linkable(user: User, db: State) -> List<Relative> {
  alive = relatives(db, user, access.pipeline(db, user), entry => entry.standing is :open | :signed)
  alive.sorted_by(it => (it.client[..], it.title[..]))
}

fn relatives(
  db: State,
  user: User,
  all: Pipeline,
  is_wanted: fn(pipeline.Entry) -> Bool,
) -> List<Relative> {
  var found = List<Relative>()
  for id, entry in all.entries {
    if not is_wanted(entry) { continue }
    brief = access.brief(db, user, id)
    found.push(Relative {
      id,
      title: brief.title,
      client: brief.client,
      standing: entry.standing,
      choice: entry.proposal.choice,
      follows: entry.proposal.follows,
      total_hours: entry.proposal.total_hours(),
    })
  }

  found
}

pub fn alternatives_of(db: State, id: Str, saved: Proposal) -> List<Text> {
  db.proposals.all_with_key(it => it.choice, saved.choice).keys().filter(other => other != id)
}

fn link_of(db: State, id: Str, saved: Proposal) -> Link {
  if alternatives_of(db, id, saved).first() is some(other_id) {
    return Link { kind: :alternative, other_id }
  }

  if saved.follows is some(other_id) { Link { kind: :later_phase, other_id } } else { Link {} }
}

// The proposal's later phases go with it, and any alternatives that it had stay behind.
export mutation change(
  user: User,
  edit db: State,
  edit tx: Tx,
  id: Text,
  seen: Seen<Following>,
  typed: Edit<Link>,
) -> Link {
  // What it follows only changes as the form said, and nothing else comes to follow another phase.
  claim if succeeds {
    (old db).proposals.row(id)?.follows == seen.value.before
      and db.proposals.row(id)?.follows == seen.value.after
      and db.proposals.differs_only_at((old db).proposals, id)
  }

  claim if succeeds and (old db).is_linked_soundly() { db.is_linked_soundly() }
  claim if succeeds and capacity.overbooks_nobody(old db) { capacity.overbooks_nobody(db) }

  saved = access.proposal_to_edit(db, user, id)
  pipeline = access.pipeline(db, user)
  if saved.status is not :open or pipeline.standing(id) == :dropped {
    fail calls.invalid("It's no longer open, so its links can't be changed.")
  }

  current = link_of(db, id, saved)
  link = typed.over(current)
  (choice, follows) = if link == current {
    (saved.choice, saved.follows)
  } else {
    place_for(pipeline, link, new_choice(db, edit tx))
  }

  seen.check_unchanged(
    Following { before: saved.follows, after: follows },
    message: "The phase that it follows, or would follow, has changed since it was shown. Look at it again.",
  )
  if link == current { return link }
  above = if follows is some(earlier_id) { pipeline.chain(earlier_id) } else { [] }
  if above.has(id) {
    fail calls.invalid("That would make it a later phase of itself.")
  }

  changed = Proposal { ..saved, choice, follows }
  db.proposals.put(id, changed)
  prove if (old db).is_linked_soundly() { db.has_no_circle() } by {
    state.new_link_makes_no_circle(old db, db, id, above)
  }

  prove capacity.adds_no_signed_work(old db, db)
  link_of(db, id, changed)
}

// A choice that no proposal is part of yet. A proof doesn't know that of a new id, so this looks.
pub fn new_choice(db: State, edit tx: Tx) -> Text {
  claim every id: Text { db.proposals.row(id)?.choice != result }

  choice = tx.new_id()
  if db.proposals.count_by(it => it.choice, choice) > 0 { panic("an id is only given out once") }
  choice
}

// Returns the choice that a proposal with this link is part of, and the phase that it follows.
pub fn place_for(pipeline: Pipeline, link: Link, unused: Text) -> (Text, Text?) {
  if link.kind is :alone { return (unused, none) }
  other = pipeline.entries.get(link.other_id)
    else fail calls.invalid("That proposal has been deleted. Choose another.")
  match (link.kind, other.standing) {
    (:alternative, :open) => (other.proposal.choice, other.proposal.follows)
    (:later_phase, :open | :signed) => (unused, some(link.other_id))
    else => fail calls.invalid("That proposal has been {other.standing.name}. Choose another.")
  }
}
