// The director's list of people and their accounts.
import fields
import icons { Icon }
import extra/data_table { DataTable }
import widgets/dialog
import widgets/menus
import widgets/toasts
import ../../src/people { Account, Colleague, Newcomer }
import ../../src/roles { Role }
import ./layout { Field, FormButtons, Shell, Who }

data TeamRow { name: Text, job: Text, weekly_hours: Int, email: Text, role: Text, id: Text }

TeamRow is fields.Fields

fn TeamRow.new(colleague: Colleague) -> TeamRow {
  Colleague { id, name, job, weekly_hours, account } = colleague
  role = if account is some(it) { role_title(it.role) } else { "Freelancer" }
  TeamRow { id, name, job, weekly_hours, email: account?.email else "", role }
}

table role_title(role: Role) -> Str {
  :member   => "Team member"
  :lead     => "Account lead"
  :director => "Director"
}

view TeamScreen() at "/team" in Shell {
  live team = await Server.people.list()
  live columns = [
    data_table.column("name", "Name", also_shows: ["job"]),
    data_table.column("email", "Email"),
    data_table.column("role", "Role", filter: true),
    data_table.column("weekly_hours", "Hours a week"),
    data_table.actions_column("Manage"),
  ]
  live table =
    data_table.table(@team.map(it => TeamRow(it)), row => row.id, @columns, default_sort: "name")
  var is_adding = false

  <title>"Team"</title>
  <header>
    <hgroup><h1>"Team"</h1><p>"Everyone whose hours can be reserved."</p></hgroup>
    <button class="primary" on.click={@is_adding = true}>
      <Icon name={icons.plus}/>"Add someone"
    </button>
  </header>
  <DataTable table={@table} label="Team">
    view cell(row, field) {
      colleague = @team.first_where(it => it.id == row.id) else return
      match field {
        "name" => <Who id={row.id} name={row.name} job={row.job}/>
        "role" => <RoleCell title={row.role} account={colleague.account}/>
        "actions" => <ManageMenu colleague={colleague}/>
        else => "{@table.cell_text(row, field)}"
      }
    }
  </DataTable>
  if @is_adding { <AddDialog on.close={@is_adding = false}/> }
}

view RoleCell(title: Str, account: Account?) {
  <span class="row">
    {title}
    if account?.is_disabled == true {
      <span class="badge danger">"Disabled"</span>
    } else if account?.is_invited == true {
      <span class="badge">"Invited"</span>
    }
  </span>
}

view ManageMenu(colleague: Colleague) {
  action remove() {
    skip if running

    if await dialog.confirm("Remove {colleague.name}?", accept: "Remove", is_destructive: true) {
      await Server.people.remove(colleague.id)
    }
  }

  fn resend_invitation(email: Str) {
    await Server.people.resend_invitation(colleague.id)
    toasts.show("A new invitation is on its way to {email}.", kind: :success)
  }

  if colleague.account?.may_change == false { return }
  <menus.Menu class="ghost icon" aria-label="Manage {colleague.name}">
    view label() { <Icon name={icons.ellipsis}/> }
    <menus.MenuLink href="/people/{colleague.id}">"Set hours and time off"</menus.MenuLink>
    if colleague.account is some(account) {
      if account.is_invited and not account.is_disabled {
        <menus.MenuItem on.click={await resend_invitation(account.email)}>
          "Send invitation again"
        </menus.MenuItem>
      }
      for role in Role.all if role != account.role {
        <menus.MenuItem on.click={await Server.people.set_role(colleague.id, role)}>
          "Make {role_title(role).lower_ascii()}"
        </menus.MenuItem>
      }
      <menus.MenuItem
        on.click={await Server.people.set_disabled(colleague.id, not account.is_disabled)}
      >
        if account.is_disabled { "Enable account" } else { "Disable account" }
      </menus.MenuItem>
    }
    if colleague.account?.is_invited != false {
      <menus.MenuItem on.click={remove()}>"Remove from team"</menus.MenuItem>
    }
  </menus.Menu>
}

view AddDialog(on.close) {
  var signs_in = true

  fn add(newcomer: Newcomer, email: Text = "", role: Role = :member) {
    if @signs_in {
      await Server.people.invite(newcomer, email, role)
      toasts.show("An invitation is on its way to {email}.", kind: :success)
    } else {
      _ = await Server.people.add_freelancer(newcomer)
    }

    await on.close()
  }

  <dialog.Dialog aria-label="Add someone" on.close={on.close()}>
    <h2>"Add someone"</h2>
    <form on.submit={await add(form)}>
      <Field label="Their name" name="name" required autocomplete="off"/>
      <div class="pair">
        <Field label="Their job" name="job" placeholder="Designer" autocomplete="off"/>
        <Field label="Their hours a week" name="weekly_hours" type="number" value="40" required/>
      </div>
      <label>
        <input type="checkbox" role="switch" checked={edit @signs_in}/>"Invite them to sign in"
      </label>
      if @signs_in {
        <div class="pair">
          <Field label="Their email" name="email" type="email" required autocomplete="off"/>
          <label>
            "Their role"
            <select name="role">
              for role in Role.all { <option value={role}>{role_title(role)}</option> }
            </select>
          </label>
        </div>
      }
      <FormButtons
        label={if @signs_in { "Invite" } else { "Add freelancer" }}
        on.close={on.close()}
      />
    </form>
  </dialog.Dialog>
}
