// Entering, listing and editing proposals.
import calls { Edit, Seen }
import server/backend { Now, Staff, Tx, User }
import ../share/weeks { week_at }
import ./access
import ./eligibility { can_lead }
import ./links { Link }
import ./pipeline { Entry, Pipeline, Standing }
import ./proposal { Brief, Client, Notes, Proposal, Title }
import ./reservations { Line, lines_of }
import ./shift
import ./state { database, State }

pub data Summary {
  key id: Text,
  title: Text,
  client: Text,
  lead: Text,
  standing: Standing,
  link: Text,  // such as "Alternative to Full rebrand", or ""
  weeks: (Int, Int)?,
  total_hours: Int,
}

// Open proposals come first, and within each standing the newest do.
export query list(user: User, db: State) -> List<Summary> {
  all = access.pipeline(db, user).entries.map((id, entry) => summary(db, user, id, entry))
  all.sorted_by(it => it.id).reversed().sorted_by(it => Int(it.standing))
}

fn summary(db: State, user: User, id: Str, entry: Entry) -> Summary {
  saved = entry.proposal
  Brief { title, client, .. } = access.brief(db, user, id)
  Summary {
    id,
    title,
    client,
    lead: db.name_of(saved.lead_id),
    standing: entry.standing,
    link: link_in_words(db, user, id, saved),
    weeks: weeks_of(saved),
    total_hours: saved.total_hours(),
  }
}

fn link_in_words(db: State, user: User, id: Str, saved: Proposal) -> Text {
  var words = List<Text>()
  if saved.follows is some(earlier_id) {
    words.push("Follows {access.brief(db, user, earlier_id).title}")
  }

  match links.alternatives_of(db, id, saved) {
    [] => {}
    [only] => words.push("Alternative to {access.brief(db, user, only).title}")
    several => words.push("Has {several.size} alternatives")
  }

  words.join(" · ")
}

// The first and last weeks in which it reserves any hours.
fn weeks_of(saved: Proposal) -> (Int, Int)? { (Int(try saved.first_week()), try saved.last_week()) }

// The page's copy of a brief.
pub data Description { title: Title, client: Client, notes: Notes = "" }

fn Description.new(brief: Brief) -> Description {
  Description { title: brief.title, client: brief.client, notes: brief.notes }
}

fn Description.as_brief(self) -> Brief { Brief { title: @title, client: @client, notes: @notes } }

pub data Details {
  id: Text,
  brief: Description,
  lead_id: Text,
  lead: Text,
  lines: List<Line>,
  may_edit: Bool,
  naming_refusal: Text?,  // why the title and client are fixed, if they are
  may_delete: Bool,
  may_hand_over: Bool,
}

export query one(user: User, db: State, id: Text) -> Details {
  saved = access.proposal(db, user, id)
  Details {
    id,
    brief: Description(access.brief(db, user, id)),
    lead_id: saved.lead_id,
    lead: db.name_of(saved.lead_id),
    lines: lines_of(saved),
    may_edit: access.may_edit(user, saved),
    naming_refusal: access.naming_refusal(user, saved),
    may_delete: access.may_edit(user, saved) and saved.status is :open,
    may_hand_over: access.is_director(user),
  }
}

// `copies` is the id of a proposal whose hours the new one starts with.
pub data NewProposal { brief: Description, link: Link = Link {}, copies: Text? = none }

export mutation add(user: User, edit db: State, edit tx: Tx, now: Now, new: NewProposal) -> Text {
  claim if succeeds and (old db).is_linked_soundly() { db.is_linked_soundly() }

  pipeline = access.pipeline(db, user)
  (choice, follows) = links.place_for(pipeline, new.link, links.new_choice(db, edit tx))
  var proposal = Proposal { lead_id: user.id, choice, follows }
  if new.copies is some(source_id) {
    source = access.proposal(db, user, source_id)
    start = max(start_of_copy(pipeline, proposal, source) else 0, week_at(now))
    proposal.reservations = shift.starting_in(source, start, week_at(now))
  }

  id = tx.new_id()
  db.proposals.insert(id, proposal)
  db.put_brief(id, new.brief.as_brief())
  access.check_room(db, user)
  prove if (old db).is_linked_soundly() { db.has_no_circle() } by {
    state.last_phase_makes_no_circle(old db, db, id)
  }

  id
}

// That's after the nearest earlier phase that has reservations. If there's none, or `source` is an
// alternative to the new proposal, it's when the source starts.
fn start_of_copy(pipeline: Pipeline, new: Proposal, source: Proposal) -> Int? {
  if new.follows is some(earlier_id) and source.choice != new.choice {
    for id in pipeline.chain(earlier_id) {
      if pipeline.entries.get(id)?.proposal.last_week() is some(last) { return last + 1 }
    }
  }

  Int(try source.first_week())
}

export mutation describe(
  user: User,
  edit db: State,
  id: Text,
  change: Edit<Description>,
) -> Description {
  saved = access.proposal_to_edit(db, user, id)
  current = Description(access.brief(db, user, id))
  brief = change.over(current)
  is_renamed = brief.title != current.title or brief.client != current.client
  if is_renamed and access.naming_refusal(user, saved) is some(reason) {
    fail calls.forbidden("{reason} Nothing was saved.")
  }

  db.put_brief(id, brief.as_brief())
  brief
}

export mutation delete(user: User, edit db: State, seen: Seen<Details>) {
  claim if succeeds and (old db).is_linked_soundly() { db.is_linked_soundly() }

  id = seen.value.id
  saved = access.proposal_to_edit(db, user, id)
  if saved.status is not :open {
    fail calls.invalid("A decided deal is kept on record. Reopen it first.")
  }

  if db.proposals.all_with_key(it => it.following, id).keys().first() is some(later_id) {
    fail calls.invalid(blocked_by(db, user, id, later_id))
  }

  seen.check_unchanged(one(user, db, id))
  db.proposals.remove(id)
  db.briefs.remove(id)
  prove if (old db).is_linked_soundly() { db.has_no_circle() } by {
    state.last_phase_makes_no_circle(old db, db, id)
  }
}

// Names the later phase that keeps a proposal from being deleted, and who can do what about it.
fn blocked_by(db: State, user: User, id: Str, later_id: Str) -> Text {
  later = access.proposal(db, user, later_id)
  (title, lead) = (access.brief(db, user, later_id).title, db.name_of(later.lead_id))

  // What follows a dropped proposal isn't open, even once it's reopened, so can't be unlinked.
  can_unlink = access.pipeline(db, user).standing(id) == :open
  or_unlink = if can_unlink { " or unlink" } else { "" }
  advice: Text = match later.status {
    :lost if access.is_director(user) =>
      "That was lost, so first reopen it, and then delete{or_unlink} it."
    :lost => "That was lost, so ask a director to reopen it, and then delete{or_unlink} it."
    _ if access.may_edit(user, later) => "Delete{or_unlink} that first."
    else => "Ask {lead} or a director to delete{or_unlink} that first."
  }

  "A later phase follows it: {title}, led by {lead}. {advice}"
}

pub data Lead { key id: Text, name: Text }

// Those to whom a proposal can be handed over.
export query leads(_: Staff) -> List<Lead> {
  database.members()
    .list().items
    .filter(can_lead)
    .map(member => Lead { id: member.id, name: database.state().name_of(member.id) })
    .sorted_by(lead => lead.name)
}

export mutation hand_over(
  director: Staff,
  edit db: State,
  edit tx: Tx,
  id: Text,
  change: Edit<Text>,
) -> Text {
  saved = access.proposal(db, User.of_staff(director), id)
  lead_id = change.over(saved.lead_id)
  is_lead = tx.members.get(lead_id) is some(member) and can_lead(member)
  if not is_lead { fail calls.invalid("Choose an account lead or a director.") }
  db.proposals.put(id, Proposal { ..saved, lead_id })
  lead_id
}
