// What goes around the screens.
import avatar { Avatar }
import icons { Icon }
import router
import widgets/dialog
import widgets/toasts
import ../../src/account
import ./sign_in { SignInAgain }

// Goes around every screen, including the sign-in form.
pub view Layout(children: view()) {
  <title>"Callboard"</title>
  if Server.session_ended { <SignInAgain/> }

  // An invisible screen keeps its typing and its scroll position.
  <div class.signed-out={Server.session_ended}>children()</div>

  // The last title wins, and the screen's may be private.
  if Server.session_ended { <title>"Sign in again"</title> }
}

// Goes around the forms that a visitor can open.
pub view Lobby(children: view()) in Layout { <main class="flow narrow">children()</main> }

// Goes around the screens that need an account.
pub view Shell(children: view()) in Layout {
  live me = await Server.account.me()

  task live { await Server.follow_changes() }

  // A rehearsal begins and ends with nothing being saved, so the screen follows the clock too.
  task follow_clock {
    loop {
      await sleep(1m)
      Server.refresh()
    }
  }

  <div class="shell side">
    <header>
      <a class="brand" href="/"><Icon name={icons.footprints}/>{@me.company.name}</a>
      <nav>
        <NavLink to="/"><Icon name={icons.megaphone}/>"Calls"</NavLink>
        <NavLink to="/week"><Icon name={icons.calendar_days}/>"Your week"</NavLink>
        if @me.is_choreographer {
          <NavLink to="/plan"><Icon name={icons.calendar_search}/>"Plan"</NavLink>
        }
        <NavLink to="/pieces"><Icon name={icons.music}/>"Pieces"</NavLink>
        if @me.is_choreographer {
          <NavLink to="/people"><Icon name={icons.users}/>"People"</NavLink>
        }
      </nav>
      <div class="row account">
        <a href="/account" aria-label="Your account">
          <Avatar name={@me.name}/>
          <span class="wide-only">{@me.name}</span>
        </a>
        <button class="ghost icon" aria-label="Sign out" on.click={Server.sign_out("/")}>
          <Icon name={icons.log_out}/>
        </button>
      </div>
    </header>
    <main class="flow">
      if @me.is_director and @me.company.zone is none {
        <p class="alert warning">
          <span>
            "The studio's clock is on UTC for now. " <a href="/account">"Set the time zone"</a>
          </span>
        </p>
      }
      children()
    </main>
  </div>
  <dialog.ConfirmDialog/>
  <toasts.ToastList/>
}

view NavLink(to: Href, children: view()) {
  live is_current = "/{router.segments().first() else ""}" == "{to}"

  <a href={to} aria-current={if @is_current { "page" }}>
    children()
  </a>
}

// An input and its label. If what's typed is refused, Stet puts the reason after the label, inside
// the div.
pub view Field(label: Str, ...input) {<div><label>{label} <input .../></label></div>}
