// Who may see and do what. Queries and mutations get their rows from these functions, and don't
// test the user themselves. An export that's only for directors takes `Staff`.
import calls
import server/backend { User }
import ./person { Person }
import ./roles
import ./state { State }

// A team member is told the same whether or not someone else exists.
pub fn person(db: State, user: User, id: Str) -> Person {
  claim if succeeds { id == user.id or roles.is_planner(user.role) }

  if id != user.id and not roles.is_planner(user.role) {
    fail calls.forbidden("You can only see your own workload.")
  }

  db.people.get(id) else fail calls.not_found("That person is no longer on the team.")
}
