// What the screens share.
import avatar { Avatar }
import icons { Icon }
import router
import widgets/dialog
import widgets/menus
import widgets/toasts
import widgets/tooltips
import ../../src/account
import ./sign_in { SignInAgain }

// Goes around every screen.
pub view Layout(children: view()) {
  <title>"Pencil"</title>
  if Server.session_ended { <SignInAgain/> }

  // An invisible screen keeps its typing and its scroll position.
  <div class.signed-out={Server.session_ended}>children()</div>

  // The last title wins, and the screen's may be private.
  if Server.session_ended { <title>"Sign in again"</title> }
}

// Goes around the screens that need no account.
pub view Doorway(children: view()) in Layout { <main class="flow narrow doorway">children()</main> }

// Goes around the rest, and keeps them up to date with other people's changes.
pub view Shell(children: view()) in Layout {
  live me = await Server.account.me()

  task live { await Server.follow_changes() }

  <div class="shell">
    <header>
      <a class="brand" href="/"><Logo/>"Pencil"</a>
      <nav>
        <a href="/" aria-current={if router.segments().is_empty() or is_in("people") { "page" }}>
          <Icon name={icons.chart_column}/>
          "Workload"
        </a>
        if @me.role is not :member {
          <a href="/proposals" aria-current={if is_in("proposals") { "page" }}>
            <Icon name={icons.files}/>
            "Proposals"
          </a>
        }
        if @me.role is :director {
          <a href="/team" aria-current={if is_in("team") { "page" }}>
            <Icon name={icons.users}/>
            "Team"
          </a>
        }
      </nav>
      <AccountMenu id={@me.id} name={@me.name}/>
    </header>
    <main class="flow">children()</main>
    <dialog.ConfirmDialog/>
    <toasts.ToastList/>
    <tooltips.Tooltips/>
  </div>
}

fn is_in(section: Str) -> Bool { router.segments().first() == section }

view AccountMenu(id: Str, name: Str) {
  <menus.Menu class="ghost end" aria-label="Account">
    view label() {
      <Avatar name={name}/>
      <span class="wide-only">{name}</span>
    }
    <menus.MenuLink href="/people/{id}">"Your hours"</menus.MenuLink>
    <menus.MenuLink href="/account">"Change password"</menus.MenuLink>
    <menus.MenuItem on.click={Server.sign_out("/")}>"Sign out"</menus.MenuItem>
  </menus.Menu>
}

pub view Logo() { <Icon name={icons.pencil_line}/> }

// A link to someone's own screen.
pub view Who(id: Str, name: Str, job: Str) {
  <a class="who" href="/people/{id}" aria-label={name}>
    <Avatar name={name}/>
    <span>{name}<small>{job}</small></span>
  </a>
}

// An input and its label. If what's typed is refused, Stet puts the reason after the label, inside
// the div.
pub view Field(label: Str, ...input) {<div><label>{label} <input .../></label></div>}

// The buttons at the end of a dialog's form.
pub view FormButtons(label: Str, on.close) {
  <footer>
    <button type="button" on.click={on.close()}>"Cancel"</button>
    <button class="primary">{label}</button>
  </footer>
}
