// What the screens share.
import avatar { Avatar }
import icons { Icon }
import router
import widgets/dialog
import widgets/toasts
import ../../src/account
import ./sign_in { SignInAgain }

// Goes around every screen.
pub view Layout(children: view()) {
  <title>"Khlong Notices"</title>
  if Server.session_ended { <SignInAgain/> }

  // An invisible screen keeps its typing and its scroll position.
  <div class.signed-out={Server.session_ended}>children()</div>

  // The last title wins, and the screen's may be private.
  if Server.session_ended { <title>"Sign in again"</title> }
}

// Goes around the screens that need an account.
pub view Shell(children: view()) in Layout {
  live name = await Server.account.my_name()
  live is_dispatcher = await Server.account.is_dispatcher()

  // A notice reaches every open page as soon as it's posted.
  task live { await Server.follow_changes() }

  <div class="shell">
    <header>
      <a class="brand" href="/"><Icon name={icons.ship}/>"Khlong Notices"</a>
      <nav>
        <NavLink section=""><Icon name={icons.route}/>"Journeys"</NavLink>
        <NavLink section="notices"><Icon name={icons.megaphone}/>"Notices"</NavLink>
        <NavLink section="timetable"><Icon name={icons.calendar_clock}/>"Timetable"</NavLink>
        if @is_dispatcher {
          <NavLink section="piers">
            <Icon name={icons.anchor}/>"Piers"
          </NavLink> <NavLink section="boats"><Icon name={icons.ship}/>"Boats"</NavLink>
        }
      </nav>
      <div class="row">
        <a href="/account" aria-label="Your account"><Avatar name={@name}/></a>
        <button class="ghost" on.click={Server.sign_out("/")}>"Sign out"</button>
      </div>
    </header>
    <main class="flow">children()</main>
  </div>
  <dialog.ConfirmDialog/>
  <toasts.ToastList/>
}

// Goes around the screens that are only for dispatchers.
pub view DispatchDesk(children: view()) in Shell {
  live _allowed = await Server.account.check_dispatcher()

  children()
}

view NavLink(section: Str, children: view()) {
  live is_current = (router.segments().first() else "") == section

  <a href="/{section}" aria-current={if @is_current { "page" }}>
    children()
  </a>
}

// An input and its label. If what's typed is refused, Stet puts the reason after the label, inside
// the div.
pub view Field(label: Str, hint: Str = "", ...input) {
  <div>
    <label>
      {label} <input .../>
      if not hint.is_empty() { <small>{hint}</small> }
    </label>
  </div>
}
