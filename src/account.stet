// Joining, signing in, and a user's own account.
import calls
import server/backend { Password, Session, Tx, User }
import server/members { Members }
import ../share/joining { anyone_may_join }
import ./access
import ./account_mail
import ./person { Name, Person, Profile }
import ./roles
import ./roles { Role }
import ./state { database, State }

pub data Me { id: Text, name: Text, role: Role }

export query me(user: User, db: State) -> Me {
  Me {
    id: user.id,
    name: access.person(db, user, user.id).profile.name,
    role: roles.with_rank(user.role),
  }
}

// The page calls this twice: the first call mails a code, and the second brings it. Without that, a
// stranger could take someone's address, and be given their records by staff who go by it. The
// function that's passed last runs in the transaction that adds the user. It can refuse them or
// save rows.
export mutation join(
  edit session: Session,
  name: Name,
  email: Text,
  password: Password,
  code: Text?,
) by anyone {
  safe to repeat

  if not anyone_may_join { fail calls.forbidden("You need an invitation to join.") }
  account_mail.check_can_send()
  backend.sign_up_with_code(edit session, email, password, code, database, (draft, user) => {
    draft.state.people.insert(user.id, Person { profile: Profile { name } })
  })
}

export mutation sign_in(edit session: Session, email: Text, password: Password) by anyone {
  safe to repeat

  backend.sign_in(edit session, email, password, database)
}

export mutation change_password(
  edit session: Session,
  user: User,
  old_password: Password,
  new_password: Password,
) {
  backend.change_password(edit session, user, old_password, new_password, database, (_, _) => {})
}

// A freelancer has no account, so is never disabled.
pub fn is_disabled(accounts: Members, person_id: Str) -> Bool {
  accounts.get(person_id)?.disabled == true
}

// ## What the claims mean

// The person's account is disabled, as this change sees it.
pub spec fn is_disabled_in(tx: Tx, person_id: Str) -> Bool {
  tx.members.get(person_id)?.disabled == true
}
