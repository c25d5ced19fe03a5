// What the server saves. Rows are held in memory, and each change is synced to a log on disk before
// the reply is sent. Changes take effect one at a time.
import server/members
import server/saved_state
import server/store
import ./person { Contract, Person }
import ./roles
import ./roles { Role }

pub type State {
  // Someone who has an account is saved under its id. A freelancer has none.
  pub people: store.Table<Text, Person> = store.Table(),
}

pub State is store.Tables

pub const database = saved_state.Database<State>.new()

// Users sign in with an email address that they've shown is theirs. Their session is in a cookie.
pub const store_options: saved_state.Options = saved_state.Options {
  members: members.Options {
    token_transport: :cookie,
    names: :confirmed_emails,
    top_role: Role.director.rank(),  // so that a director who leaves can be removed by another
  },
}

pub State is saved_state.Stored {
  keeps_members = true
  keeps_jobs = true
  staff_role = Role.director.rank()

  // Who may change what. This runs after every change, and if a rule is broken, nothing is saved.
  fn rules(before: State, after: State, edit tx: saved_state.Tx) {
    State { people } = after
    is_director = roles.is_director(tx.role)

    is_just_joining = people.all_changes(before.people, (id, old_person, new_person) => {
      id == tx.user_id and old_person is none and new_person?.contract == Contract {}
    })

    kept_hours = tx.keeps_rule("only a director sets weekly hours", is_director or is_just_joining)
    proved require kept_hours
  }
}
