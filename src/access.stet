// Who may see and do what. Queries and mutations get their rows from these functions, and don't
// test the user themselves. An export that's only for directors takes `Staff`.
import calls
import server/backend { User }
import server/private_rows
import ./person { Person }
import ./pipeline { Pipeline, Standing }
import ./proposal { Brief, Proposal, max_open_per_lead }
import ./roles
import ./state { State }

pub fn is_planner(user: User) -> Bool { roles.is_planner(user.role) }

pub fn is_director(user: User) -> Bool { roles.is_director(user.role) }

// A team member is told the same whether or not someone else exists.
pub fn person(db: State, user: User, id: Str) -> Person {
  claim if succeeds { id == user.id or roles.is_planner(user.role) }

  if id != user.id and not is_planner(user) {
    fail calls.forbidden("You can only see your own workload.")
  }

  db.people.get(id) else fail calls.not_found("That person is no longer on the team.")
}

// Everyone whom the user may see, with their id.
pub fn people(db: State, user: User) -> List<(Text, Person)> {
  if is_planner(user) { db.people.all().to_list() } else { db.people.get_all([user.id]) }
}

pub fn check_planner(user: User) {
  if not is_planner(user) {
    fail calls.forbidden("Only account leads and directors can see or change the agency's plan.")
  }
}

pub fn pipeline(db: State, user: User) -> Pipeline {
  check_planner(user)
  db.pipeline()
}

pub fn proposal(db: State, user: User, id: Str) -> Proposal {
  check_planner(user)
  db.proposals.get(id) else fail calls.not_found("That proposal has been deleted.")
}

// Call this after adding a proposal. If it fails, the whole change is undone.
pub fn check_room(db: State, user: User) {
  if not is_director(user) and db.count_open(user.id) > max_open_per_lead {
    fail calls.invalid(
      "You can have up to {max_open_per_lead} open proposals. Delete some, or have a director decide them."
    )
  }
}

pub fn may_edit(user: User, saved: Proposal) -> Bool {
  is_director(user) or (is_planner(user) and saved.lead_id == user.id)
}

pub fn proposal_to_edit(db: State, user: User, id: Str) -> Proposal {
  saved = proposal(db, user, id)
  if not may_edit(user, saved) {
    fail calls.forbidden(
      "That's {db.name_of(saved.lead_id)}'s proposal. You can only edit your own."
    )
  }

  saved
}

// Returns why someone who may edit a proposal can't change its hours, or none if they can.
fn staffing_refusal(user: User, standing: Standing) -> Str? {
  match standing {
    :open => none
    :signed if is_director(user) => none
    :signed => "It's been signed, so only a director can change its hours."
    :lost => "It was lost, so its hours can't be changed."
    :dropped => "It was dropped, so its hours can't be changed."
  }
}

// A standing can be costly to work out, so this only asks for it if the user may edit the proposal.
pub fn may_staff(user: User, saved: Proposal, standing: fn() -> Standing) -> Bool {
  may_edit(user, saved) and staffing_refusal(user, standing()) is none
}

pub fn proposal_to_staff(db: State, user: User, id: Str) -> Proposal {
  saved = proposal_to_edit(db, user, id)
  if staffing_refusal(user, db.standing(id, saved)) is some(reason) { fail calls.forbidden(reason) }
  saved
}

// Returns why someone who may edit this proposal can't change its title or client, or none if they
// can.
pub fn naming_refusal(user: User, saved: Proposal) -> Text? {
  if saved.status is :open or is_director(user) { return none }
  "This deal is {saved.status.name}, so only a director can change its title or client."
}

pub fn brief(db: State, user: User, id: Str) -> Brief {
  claim if succeeds { roles.is_planner(user.role) }

  check_planner(user)
  stored = db.briefs.get(id) else fail calls.not_found("That proposal has been deleted.")
  stored.read(private_rows.read_as(state.agency)) else panic("the agency owns every brief")
}

// This much of a brief is also for the people whose hours it reserves. Anyone else gets none.
pub fn title_and_client(db: State, user: User, id: Str) -> (Text, Text)? {
  claim if result is not none { roles.is_planner(user.role) or is_reserved(db, user, id) }

  if not is_planner(user) and not is_reserved(db, user, id) { return none }
  stored = try db.briefs.get(id)
  found = stored.read(private_rows.read_as(state.agency)) else panic("the agency owns every brief")
  (found.title, found.client)
}

fn is_reserved(db: State, user: User, id: Str) -> Bool {
  db.proposals.get(id) is some(saved) and saved.reserves(user.id)
}
