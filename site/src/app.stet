// The page. Each screen is a view with an address. To add one, write it in a file of its own and
// import that file here.
import calls { CallError }
import drafts
import router
import site
import ../../src/account
import ./layout { Layout, Shell }
import ./account_screen
import ./checks_screen
import ./history_screen
import ./inbox_screen
import ./people_screen
import ./reference_screen
import ./report_screen
import ./reset_screens
import ./welcome { Welcome }

// An unsent reference mustn't wait on the device for whoever uses it next.
const config = site.Config { erase_unsent_at_sign_out: true }

// Sends each person to the screen that they have most use for.
view Start() at "/" in Shell {
  live me = await Server.account.me()

  task move_on {
    if @me.is_recruiter { router.replace("/checks") } else { router.replace("/inbox") }
  }

  <main></main>
}

// This takes a screen's place if there's no such address, or if a query that the screen awaits is
// refused.
view ErrorPage(error: CallError) at else in Layout {
  // If a session has just ended, the layout is already offering a sign-in.
  if error.kind is :signed_out and not Server.session_ended {
    <Welcome/>
  } else {
    <main class="flow narrow">
      <h1>{error.message}</h1>
      <div class="row">
        <a class="button primary" href="/">"Back to the start"</a>
        <button on.click={Server.sign_out("/")}>"Use another account"</button>
      </div>
      // A referee whose request was withdrawn lands here, and may want to copy what they had typed.
      <drafts.UnsavedDrafts/>
    </main>
  }
}
