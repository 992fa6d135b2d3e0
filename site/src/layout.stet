// What the screens share.
import avatar { Avatar }
import icons { Icon }
import router
import widgets/dialog
import widgets/menus
import widgets/toasts
import ../../src/account
import ../../src/people
import ./sign_in { SignInAgain }

// Goes around every screen.
pub view Layout(children: view()) {
  <title>"Hockey Week"</title>
  if Server.session_ended { <SignInAgain/> }

  // An invisible screen keeps its typing and its scroll position.
  <div class.signed-out={Server.session_ended}>children()</div>
  <dialog.ConfirmDialog/>
  <toasts.ToastList/>

  // The last title wins, and the screen's may be private.
  if Server.session_ended { <title>"Sign in again"</title> }
}

// Goes around the screens that need no account.
pub view Plain(children: view()) in Layout { <main class="flow narrow">children()</main> }

// Goes around the screens of someone who is signed in.
pub view Shell(children: view()) in Layout {
  live name = await Server.account.my_name()
  live is_staff = await Server.account.is_staff()
  live waiting = await Server.people.waiting_count()

  // Shows what coaches and other families have done meanwhile.
  task live { await Server.follow_changes() }

  <div class="shell">
    <header>
      <a class="brand" href="/"><Logo/>"Hockey Week"</a>
      <nav aria-label="Main">
        <a href="/" aria-current={if is_under("") { "page" }}>
          <Icon name={icons.calendar_days}/>"Week"
        </a>
        <a href="/household" aria-current={if is_under("household") { "page" }}>
          <Icon name={icons.house}/>"Household"
        </a>
        <a href="/teams" aria-current={if is_under("teams") { "page" }}>
          <Icon name={icons.shirt}/>"Teams"
        </a>
        if @is_staff {
          <a href="/people" aria-current={if is_under("people") { "page" }}>
            <Icon name={icons.users}/>"People"
            if @waiting > 0 {
              <span class="badge warning" title="Waiting to be let in">"{@waiting}"</span>
            }
          </a>
        }
      </nav>
      <div class="row"><AccountMenu name={@name}/></div>
    </header>
    <main class="flow">children()</main>
  </div>
}

fn is_under(section: Str) -> Bool { (router.segments().first() else "") == section }

view AccountMenu(name: Str) {
  <menus.Menu aria-label="Account menu" class="ghost">
    view label() {
      <Avatar name={name}/><span class="wide-only">{name}</span>
    }
    <menus.MenuLink href="/account">"Your account"</menus.MenuLink>
    <menus.MenuItem on.click={Server.sign_out("/")}>"Sign out"</menus.MenuItem>
  </menus.Menu>
}

// A hockey stick and a ball.
pub view Logo() {
  <svg class="logo" viewBox="0 0 32 32" aria-hidden="true">
    <rect width="32" height="32" rx="8"/>
    <path d="M8 6l7.5 17a4.2 4.2 0 0 0 8-2.5"/>
    <circle cx="23" cy="12.5" r="2.8"/>
  </svg>
}

// An input and its label. If what's typed is refused, Stet puts the reason after the label, inside
// the div.
pub view Field(label: Str, hint: Str = "", ...input) {
  <div>
    <label>{label} <input .../></label>
    if not hint.is_empty() { <small class="hint">{hint}</small> }
  </div>
}
