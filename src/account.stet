// Signing in, a user's own account, and whose is disabled. An account is only made by an
// invitation, or for the first director, and people.stet has both.
import server/backend { Password, Session, Tx, User }
import server/members { Members }
import ./access
import ./roles
import ./roles { Role }
import ./state { database, State }

pub data Me { id: Text, name: Text, role: Role }

export query me(user: User, db: State) -> Me {
  Me {
    id: user.id,
    name: access.person(db, user, user.id).profile.name,
    role: roles.with_rank(user.role),
  }
}

export mutation sign_in(edit session: Session, email: Text, password: Password) by anyone {
  safe to repeat

  backend.sign_in(edit session, email, password, database)
}

export mutation change_password(
  edit session: Session,
  user: User,
  old_password: Password,
  new_password: Password,
) {
  backend.change_password(edit session, user, old_password, new_password, database, (_, _) => {})
}

// A freelancer has no account, so is never disabled.
pub fn is_disabled(accounts: Members, person_id: Str) -> Bool {
  accounts.get(person_id)?.disabled == true
}

// ## What the claims mean

// The person's account is disabled, as this change sees it.
pub spec fn is_disabled_in(tx: Tx, person_id: Str) -> Bool {
  tx.members.get(person_id)?.disabled == true
}
