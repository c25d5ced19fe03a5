// What the server saves. Rows are held in memory, and each change is synced to a log on disk before
// the reply is sent. Changes take effect one at a time.
import server/members
import server/private_rows
import server/private_rows { Private }
import server/saved_state
import server/store
import ./capacity
import ./outcomes
import ./person { Contract, Person }
import ./pipeline
import ./pipeline { Pipeline, Standing }
import ./proposal { Brief, Proposal, max_open_per_lead }
import ./roles
import ./roles { Role }

part sound_state

pub type State {
  // Someone who has an account is saved under its id. A freelancer has none.
  pub people: store.Table<Text, Person> = store.Table(),
  pub proposals: store.Table<Text, Proposal, store.InMemory, ProposalIndexes> = store.Table(),
  pub briefs: store.Table<Text, Private<Brief>> = store.Table(),  // by the proposal's id
}

pub State is store.Tables

pub data ProposalIndexes {
  choice: store.Index<Text>,
  signed_in_choice: store.Index<Text>,
  following: store.Index<Text>,
  signed_following: store.Index<Text>,
}

pub ProposalIndexes is store.Indexes<Text, Proposal> {
  fn add_keys(edit self, _id: Text, proposal: Proposal) {
    @choice.add(proposal.choice)
    if proposal.status is :signed { @signed_in_choice.add(proposal.choice) }
    earlier_id = proposal.follows else return
    @following.add(earlier_id)
    if proposal.status is :signed { @signed_following.add(earlier_id) }
  }
}

pub fn State.pipeline(self) -> Pipeline {
  claim identical(result.rows, @proposals.entries())
  claim if @is_linked_soundly() {
    every id: Text {
      identical(result.entries.get(id)?.proposal, @proposals.row(id))
    }
  }

  claim if @has_sound_deals() { outcomes.are_sound(result.rows) }

  proof links_read_the_same(self)
  Pipeline(@proposals.all().to_list())
}

// Where one proposal stands. Only one that's undecided needs the whole pipeline worked out.
pub fn State.standing(self, id: Str, saved: Proposal) -> Standing {
  match saved.status {
    :open => if @pipeline().standing(id) == :dropped { :dropped } else { :open }
    :signed => :signed
    :lost => :lost
  }
}

pub fn State.count_open(self, lead_id: Str) -> Int {
  @pipeline().entries.count((_, it) => it.standing is :open and it.proposal.lead_id == lead_id)
}

pub fn State.is_signed(self, id: Str) -> Bool { @proposals.get(id)?.status == :signed }

// The planners share the briefs, so they all have this one owner.
pub const agency = "agency"

pub fn State.put_brief(edit self, id: Str, take brief: Brief) {
  @briefs.put(id, Private(agency, brief))
}

pub fn State.name_of(self, person_id: Str) -> Text { @people.get(person_id)?.profile.name else "" }

pub const database = saved_state.Database<State>.new()

// Users sign in with an email address that they've shown is theirs. Their session is in a cookie.
pub const store_options: saved_state.Options = saved_state.Options {
  members: members.Options {
    token_transport: :cookie,
    names: :confirmed_emails,
    top_role: Role.director.rank(),  // so that a director who leaves can be removed by another
  },
}

pub State is saved_state.Stored {
  keeps_members = true
  keeps_jobs = true
  staff_role = Role.director.rank()

  // Who may change what. This runs after every change, and if a rule is broken, nothing is saved.
  fn rules(before: State, after: State, edit tx: saved_state.Tx) {
    State { people, proposals, briefs } = after
    is_director = roles.is_director(tx.role)

    // The first director adds themselves, with no hours, in a change whose role a proof can't see.
    only_adds_self = people.all_changes(before.people, (id, old_person, new_person) => {
      id == tx.user_id and old_person is none and new_person?.contract == Contract {}
    })

    kept_hours = tx.keeps_rule("only a director sets weekly hours", is_director or only_adds_self)
    proved require kept_hours

    only_own_rows = proposals.all_changes(
      before.proposals,
      (id, _, _) => is_own(before, after, id, tx.user_id),
    ) and briefs.all_changes(before.briefs, (id, _, _) => is_own(before, after, id, tx.user_id))

    kept_owners = tx.keeps_rule("leads edit only their own proposals", is_director or only_own_rows)
    proved require kept_owners

    is_untouched = proposals.all_changes(before.proposals, (_, _, _) => false)
      and briefs.all_changes(before.briefs, (_, _, _) => false)

    kept_planners =
      tx.keeps_rule("team members edit no proposals", roles.is_planner(tx.role) or is_untouched)
    proved require kept_planners

    only_open_rows = proposals.all_changes(
      before.proposals,
      (_, was, now) => is_undecided(was) and is_undecided(now),
    )
    kept_decisions = tx.keeps_rule(
      "only a director decides a deal, or changes one that's decided",
      is_director or only_open_rows,
    )
    proved require kept_decisions

    only_open_names = briefs.all_changes(before.briefs, (id, was, now) => {
      is_undecided(before.proposals.get(id)) or have_same_name(was, now)
    })

    kept_names = tx.keeps_rule(
      "only a director changes a decided deal's title or client",
      is_director or only_open_names,
    )
    proved require kept_names

    // A handover or a reopening may take a lead past the limit, and they can still edit.
    adds_none = proposals.all_changes(before.proposals, (_, was, _) => was is not none)
    kept_room = tx.keeps_rule(
      "a lead only adds a proposal if they have room for it",
      is_director or adds_none or after.count_open(tx.user_id) <= max_open_per_lead,
    )
    proved require kept_room

    // No mutation has to be stopped by the guards below, since each refuses first.
    if not tx.skips_proof {
      proved require if before.is_staffed_soundly() { after.reserves_only_the_team() }
      proved require if before.is_staffed_soundly() { capacity.overbooks_nobody(after) }
      proved require if before.is_linked_soundly() { after.is_linked_soundly() }
    }
  }

  // What's true of all the rows. This runs after every change too, and when a new build starts.
  fn invariants(before: State, after: State, edit checks: saved_state.Checks) {
    checks.guard_rule(
      "signed work fits in everyone's weekly hours",
      capacity.signed_work_fits(after),
    )

    kept_dates =
      checks.keeps_rule("changes of weekly hours are in order", keeps_dates_in_order(before, after))
    proved require kept_dates

    kept_alternatives =
      checks.keeps_rule("two alternatives are never both signed", has_sole_winners(before, after))
    proved require kept_alternatives

    // A proof can't follow that count over the rows that a start finds, so those are walked too.
    checks.guard_rule(
      "no two saved alternatives are signed",
      before.proposals.size() > 0 or signs_each_choice_once(after),
    )

    kept_order = checks.keeps_rule(
      "a later phase is only signed if the one before it is",
      is_signed_in_order(before, after),
    )
    proved require kept_order

    checks.guard_rule("the links between proposals are sound", has_sound_links(after))
    checks.guard_rule(
      "hours are only reserved for someone on the team",
      reserves_real_people(before, after),
    )

    // So the saved rows are always sound, even those that a start finds.
    proved require if before.is_staffed_soundly() and checks.have_passed() {
      after.is_staffed_soundly()
    }

    proved require if before.has_sound_deals() and checks.have_passed() { after.has_sound_deals() }
  }
}

// Whether the proposal is this lead's on both sides of a change, wherever it exists.
fn is_own(before: State, after: State, id: Str, lead_id: Str) -> Bool {
  match (before.proposals.get(id), after.proposals.get(id)) {
    (some(was), some(now)) => was.lead_id == lead_id and now.lead_id == lead_id
    (some(only), none) | (none, some(only)) => only.lead_id == lead_id
    (none, none) => false
  }
}

fn is_undecided(row: Proposal?) -> Bool { row is none or row?.status == :open }

// Whether both briefs are there, with the same title and client.
fn have_same_name(was: Private<Brief>?, now: Private<Brief>?) -> Bool {
  reader = private_rows.read_as(agency)
  was?.read(reader) is some(one)
    and now?.read(reader) is some(other)
    and one.title == other.title
    and one.client == other.client
}

// No change puts a contract out of order. A start counts each as new, so it refuses one that is.
fn keeps_dates_in_order(before: State, after: State) -> Bool {
  after.people.all_changes(before.people, (_, was, now) => {
    now?.contract.is_in_order() != false or was?.contract.is_in_order() == false
  })
}

fn has_sound_links(db: State) -> Bool {
  claim result == db.is_linked_soundly()

  proof links_read_the_same(db)
  pipeline.links_are_sound(db.proposals.all().to_list())
}

fn has_sole_winners(before: State, after: State) -> Bool {
  after.proposals.all_new_values(
    before.proposals,
    proposal => (proposal.status, proposal.choice),
    ((status, choice)) => status is not :signed
      or after.proposals.count_by(it => it.signed_in_choice, choice) <= 1,
  )
}

fn signs_each_choice_once(db: State) -> Bool {
  claim if result { db.signs_no_two_alternatives() }

  signed = db.proposals.all().to_list().filter(((_, proposal)) => proposal.status is :signed)
  winners = Map.of(signed, ((id, proposal)) => (proposal.choice, id))
  signed.all(((id, proposal)) => winners.get(proposal.choice) == id)
}

// This can be broken by signing a later phase, or by taking back the one that it follows.
fn is_signed_in_order(before: State, after: State) -> Bool {
  follows_signed = after.proposals.all_new_values(
    before.proposals,
    proposal => if proposal.status is :signed { copy proposal.follows } else { none },
    follows => after.is_signed(follows else return true),
  )

  strands_nothing = after.proposals.all_changes(before.proposals, (id, was, now) => {
    is_taken_back = was?.status == :signed and now?.status != :signed
    not is_taken_back or after.proposals.count_by(it => it.signed_following, id) == 0
  })

  follows_signed and strands_nothing
}

// This can be broken by saving a proposal, or by removing a person.
fn reserves_real_people(before: State, after: State) -> Bool {
  names_team = after.proposals.all_changes(before.proposals, (_, _, now) => {
    proposal = now else return true
    proposal.reservations.all((_, it) => after.people.has(it.person_id))
  })

  keeps_reserved = after.people.all_changes(before.people, (id, _, now) => {
    now is not none or after.proposals.all().values().all(proposal => not proposal.reserves(id))
  })

  names_team and keeps_reserved
}
