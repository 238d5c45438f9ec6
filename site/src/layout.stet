// What the screens share.
import avatar { Avatar }
import icons { Icon }
import router
import widgets/dialog
import widgets/toasts
import widgets/tooltips
import ../../share/words { isolated }
import ../../src/account { Me }
import ../../src/inbox
import ./sign_in { SignInAgain }

// Goes around every screen.
pub view Layout(children: view()) {
  <title>"References With Dates"</title>
  if Server.session_ended { <SignInAgain/> }

  // An invisible screen keeps its typing and its scroll position.
  <div class.signed-out={Server.session_ended}>children()</div>

  // The last title wins, and the screen's may be private.
  if Server.session_ended { <title>"Sign in again"</title> }
}

// Goes around the screens that need an account.
pub view Shell(children: view()) in Layout {
  live me = await Server.account.me()

  task live { await Server.follow_changes() }

  <div class="shell">
    <header>
      <a class="brand" href="/"><Icon name={icons.chart_no_axes_gantt}/>"References With Dates"</a>
      <Navigation me={@me}/>
      <div class="row">
        <a class="me" href="/account" aria-label="Your account">
          <Avatar name={@me.name}/>
          <span class="wide-only">{isolated(@me.name)}</span>
        </a>
        <button class="ghost small" on.click={Server.sign_out("/")}>"Sign out"</button>
      </div>
    </header>
    children()
  </div>
  <dialog.ConfirmDialog/>
  <toasts.ToastList/>
  <tooltips.Tooltips/>
}

view Navigation(me: Me) {
  live asked = Server.inbox.list()
  live to_do = @asked?.count(row => row.progress is :to_do) else 0
  live section = router.segments().first() else ""

  <nav>
    if me.is_recruiter {
      <a href="/checks" aria-current={if @section == "checks" { "page" }}>
        <Icon name={icons.clipboard_check}/>"Checks"
      </a>
    }
    <a href="/inbox" aria-current={if @section == "inbox" { "page" }}>
      <Icon name={icons.inbox}/>"Asked of you"
      if @to_do > 0 { <span class="badge primary">"{@to_do}"</span> }
    </a>
    if me.is_admin {
      <a href="/people" aria-current={if @section == "people" { "page" }}>
        <Icon name={icons.users}/>"People"
      </a>
    }
  </nav>
}

// One column, for the candidate's and the referee's screens.
pub view ReadingPage(children: view()) in Shell { <main class="flow reading">children()</main> }

// A narrower one, for the screens that are mostly a form.
pub view NarrowPage(children: view()) in Shell { <main class="flow narrow">children()</main> }

// The same, for someone who isn't signed in.
pub view VisitorPage(children: view()) in Layout { <main class="flow narrow">children()</main> }

// An input and its label. If what's typed is refused, Stet puts the reason after the label, inside
// the div.
pub view Field(label: Str, ...input) {<div><label>{label} <input .../></label></div>}

// Escape closes it, but a click outside doesn't, since that's too easy a way to lose what's typed.
pub view FormDialog(label: Str, on.close, children: view()) {
  <dialog.AlertDialog role="dialog" aria-label={label} on.close={on.close()}>
    children()
  </dialog.AlertDialog>
}

pub view FormButtons(submit: Str, on.cancel) {
  <footer>
    <button type="button" on.click={on.cancel()}>"Cancel"</button>
    <button class="primary">{submit}</button>
  </footer>
}
