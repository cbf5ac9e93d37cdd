// What the screens share.
import avatar { Avatar }
import icons { Icon }
import router
import widgets/dialog
import widgets/toasts
import ../../src/account
import ../../src/retests
import ./sign_in { SignInAgain }

// Goes around every screen.
pub view Layout(children: view()) {
  <title>"Backflow Tests and Gauges"</title>
  if Server.session_ended { <SignInAgain/> }

  // An invisible screen keeps its typing and its scroll position.
  <div class.signed-out={Server.session_ended}>children()</div>
  <dialog.ConfirmDialog/>
  <toasts.ToastList/>

  // The last title wins, and the screen's may be private.
  if Server.session_ended { <title>"Sign in again"</title> }
}

// Goes around the screens that need an account.
pub view Shell(children: view()) in Layout {
  live name = await Server.account.my_name()
  live allowed = await Server.account.allowed()
  live retest_count = await Server.retests.count()

  task live { await Server.follow_changes() }

  <div class="shell side">
    <header>
      <a class="brand" href="/"><Icon name={icons.droplets}/>"Backflow"</a>
      <nav>
        <NavLink section="" href="/"><Icon name={icons.calendar_check}/>"Today"</NavLink>
        <NavLink section="retests" href="/retests">
          <Icon name={icons.rotate_ccw}/>
          "Retests"
          if @retest_count > 0 { <span class="badge danger">"{@retest_count}"</span> }
        </NavLink>
        <NavLink section="valves" href="/valves"><Icon name={icons.droplet}/>"Valves"</NavLink>
        <NavLink section="tests" href="/tests"><Icon name={icons.clipboard_list}/>"Tests"</NavLink>
        <NavLink section="gauges" href="/gauges"><Icon name={icons.gauge}/>"Gauges"</NavLink>
        if @allowed.has(:manage_people) {
          <NavLink section="people" href="/people"><Icon name={icons.users}/>"People"</NavLink>
        }
      </nav>
      <a class="row account-link" href="/account" aria-label="Your account">
        <Avatar name={@name}/>
        <span class="wide-only">{@name}</span>
      </a>
    </header>
    <main class="flow">children()</main>
  </div>
}

// `section` is the first segment of the addresses that the link stands for.
view NavLink(section: Str, children: view(), ...a) {
  live first = router.segments().first() else ""
  live is_current = @first == section or (@first == "checks" and section == "gauges")

  <a aria-current={if @is_current { "page" }} ...>
    children()
  </a>
}

// Goes around the screens that need no account.
pub view Lobby(children: view()) in Layout { <LobbyFrame>children()</LobbyFrame> }

pub view LobbyFrame(children: view()) {
  <main class="flow narrow lobby">
    <hgroup>
      <Icon name={icons.droplets}/>
      <strong>"Backflow Tests and Gauges"</strong>
      <p class="muted">"Every valve's yearly test, and the gauge that vouched for it."</p>
    </hgroup>
    children()
  </main>
}

// An input and its label. If what's typed is refused, Stet puts the reason after the label, inside
// the div.
pub view Field(label: Str, ...input) {<div><label>{label} <input .../></label></div>}

pub view FormDialog(title: Str, on.close, children: view()) {
  <dialog.AlertDialog class="form-dialog" aria-label={title} on.close={on.close()}>
    <h2>{title}</h2>
    children()
  </dialog.AlertDialog>
}

pub view FormButtons(save: Str, on.cancel) {
  <footer>
    <button class="primary">{save}</button>
    <button type="button" on.click={on.cancel()}>"Cancel"</button>
  </footer>
}
