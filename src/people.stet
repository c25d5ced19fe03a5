// How a director adds people and manages their accounts. Directors can demote or disable each
// other, but not themselves, so one is always left.
//
// Nothing here sets a password or an address, since whoever can do that can sign in as anyone.
// People choose their own passwords, by a link that's mailed to them.
import calls
import server/backend { After, Now, Staff, Tx, User }
import server/members
import server/password_reset
import ../share/weeks { week_at }
import ./access
import ./account_mail
import ./person { Contract, Job, Name, Person, Profile, WeeklyHours }
import ./roles
import ./roles { Role }
import ./state { database, State }

// If the role went to whoever joined first, a stranger could take over a new server. If no director
// can sign in, a new ADMIN_EMAIL adds another, who can then disable the old ones.
pub fn add_first_director() {
  members.add_admin_from_env_with(
    "ADMIN_EMAIL",
    "ADMIN_PASSWORD",
    database,
    Role.director.rank(),
    (draft, director) => {
      draft.state.people.insert(director.id, Person { profile: Profile { name: "Director" } })
    },
  )
}

pub data Account { email: Text, role: Role, is_invited: Bool, is_disabled: Bool, may_change: Bool }
pub data Colleague { key id: Text, name: Text, job: Text, weekly_hours: Int, account: Account? }

export query list(director: Staff, now: Now) -> List<Colleague> {
  accounts = Map.of(database.members().list().items, member => {
    account = Account {
      email: member.name,
      role: roles.with_rank(member.role),
      is_invited: member.invited,
      is_disabled: member.disabled,
      may_change: member.id != director.id,
    }

    (member.id, account)
  })

  database.state().people.all().to_list().map(((id, person)) => Colleague {
    id,
    name: person.profile.name,
    job: person.profile.job,
    weekly_hours: person.contract.hours_in(week_at(now)),
    account: accounts.get(id),
  })
}

pub data Newcomer { name: Name, job: Job, weekly_hours: WeeklyHours }

fn Newcomer.as_person(self) -> Person {
  Person {
    profile: Profile { name: @name, job: @job },
    contract: Contract { starting_hours: @weekly_hours },
  }
}

// Adds someone who is staffed like anyone else, but doesn't sign in.
export mutation add_freelancer(_: Staff, edit db: State, edit tx: Tx, newcomer: Newcomer) -> Text {
  id = tx.new_id()
  db.people.insert(id, newcomer.as_person())
  id
}

// Adds someone, and mails them a link.
// Checking the mail settings needs a port, which a transaction can't use. So this returns `After`,
// and Invitation's `save` is the transaction.
export mutation invite(
  _: Staff,
  newcomer: Newcomer,
  email: Text,
  role: Role,
) -> After<Invitation, ()> {
  account_mail.check_can_send()
  After(Invitation { newcomer, email, role })
}

data Invitation { newcomer: Newcomer, email: Text, role: Role }

Invitation is backend.Change {
  fn save(self, director: Staff, edit db: State, edit tx: Tx) {
    claim if succeeds { leaves_the_team_alone(old db, db, old tx, tx) }
    claim every id: Text {
      if succeeds and (old db).people.row(id) is none and db.people.row(id) is some(added) {
        identical(added, @newcomer.as_person())
      }
    }

    // The library refuses an address that has joined, but would invite this one again.
    if tx.members.by_name(@email) is some(holder) and holder.invited {
      first = if holder.disabled { "enable their account, and then " } else { "" }
      fail calls.invalid(
        "{db.name_of(holder.id)} has already been invited. For a new link, {first}choose “Send invitation again” in their menu on the Team screen."
      )
    }

    member = password_reset.invite(edit tx, @email, members.as_staff(director), database)
    members.set_role(edit tx, member.id, @role.rank(), members.as_staff(director), database)
    db.people.insert(member.id, @newcomer.as_person())
  }
}

// Mails a new link to someone who is still invited, which ends their earlier one.
export mutation resend_invitation(_: Staff, id: Text) -> After<Resending, ()> {
  account_mail.check_can_send()
  After(Resending { id })
}

data Resending { id: Text }

Resending is backend.Change {
  fn save(self, director: Staff, edit db: State, edit tx: Tx) {
    claim if succeeds { leaves_the_team_alone(old db, db, old tx, tx) }

    name = access.person(db, User.of_staff(director), @id).profile.name
    member =
      tx.members.get(@id) else fail calls.invalid("{name} is a freelancer, and doesn't sign in.")
    if not member.invited { fail calls.invalid("{name} has already joined.") }
    if member.disabled {
      fail calls.invalid("{name}'s account is disabled. Enable it first.")
    }

    password_reset.queue_code(edit tx, @id, database)
  }
}

// Everyone who was on the team has the same details, hours and time off, and was given no role.
spec fn leaves_the_team_alone(before: State, after: State, tx_before: Tx, tx_after: Tx) -> Bool {
  given = tx_after.members.new_roles()[tx_before.members.new_roles().size..]
  every id: Text {
    if before.people.row(id) is some(person) {
      identical(after.people.row(id), some(person)) and every role in given { role.id != id }
    }
  }
}

// Removes a freelancer, or someone who hasn't accepted their invitation, which ends their link.
export mutation remove(director: Staff, edit db: State, edit tx: Tx, id: Text) {
  proposals = db.proposals.all().values()
  if proposals.any(proposal => proposal.reserves(id)) {
    fail calls.invalid("A proposal has reserved their time. Set their hours to 0 instead.")
  }

  if proposals.any(proposal => proposal.lead_id == id) {
    fail calls.invalid("They lead a proposal, so hand that over first.")
  }

  if tx.members.get(id) is some(member) {
    if not member.invited {
      fail calls.invalid("They've joined, so disable their account instead.")
    }

    members.withdraw_invitation(edit tx, id, members.as_staff(director), database)
  }

  db.people.remove(id)
}

export mutation set_role(director: Staff, edit _db: State, edit tx: Tx, id: Text, role: Role) {
  members.set_role(edit tx, id, role.rank(), members.as_staff(director), database)
}

// For someone who has left. They're signed out and can't sign in, and their rows stay.
export mutation set_disabled(
  director: Staff,
  edit _db: State,
  edit tx: Tx,
  id: Text,
  is_disabled: Bool,
) {
  if is_disabled {
    members.disable(edit tx, id, members.as_staff(director), database)
  } else {
    members.enable(edit tx, id, members.as_staff(director), database)
  }
}
