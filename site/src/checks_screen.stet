// A recruiter's list of checks, and the form that opens one.
import icons { Icon }
import router
import widgets/tabs
import ../../src/checks
import ../../src/overview
import ./checks_table { ChecksTable }
import ./layout { Field, FormButtons, FormDialog, Shell }

view ChecksScreen(closed: Bool = false) at "/checks" in Shell {
  live found = await Server.overview.get(closed)
  var is_opening = false

  <title>"Checks"</title>
  <main class="flow">
    <header>
      <h1>"Checks"</h1>
      <button class="primary" on.click={@is_opening = true}>
        <Icon name={icons.plus}/>"New check"
      </button>
    </header>
    <tabs.Tabs
      id="shelf"
      aria-label="Which checks"
      items={[false, true]}
      selected={closed}
      on.select={router.replace("/checks?closed={value}")}
    >
      view label(is_closed) {
        if is_closed { "Closed" } else { "Open" }
      }
    </tabs.Tabs>
    <tabs.Panel id="shelf">
      if not @found.summaries.is_empty() {
        <ChecksTable found={@found} key={closed}/>
      } else if closed {
        <p class="empty">"You haven't closed any checks."</p>
      } else {
        <div class="empty">
          <h2>"No open checks"</h2>
          <p>
            "Open one for a candidate. They'll enter their work history, and you'll then ask referees about it."
          </p>
        </div>
      }
    </tabs.Panel>
  </main>
  if @is_opening { <NewCheckDialog on.close={@is_opening = false}/> }
}

view NewCheckDialog(on.close) {
  <FormDialog label="Open a check" on.close={on.close()}>
    <form
      on.submit={
        id = await Server.checks.open(form)
        router.push("/checks/{id}")
      }
    >
      <h2>"Open a check"</h2>
      <Field label="Candidate's name" name="candidate.name" required autocomplete="off" autofocus/>
      <Field
        label="Candidate's email"
        name="candidate.email"
        type="email"
        required
        autocomplete="off"
      />
      <Field label="Applying for" name="vacancy" required placeholder="A job title"/>
      <small class="muted">
        "We'll email them a link, where they can enter their work history."
      </small>
      <FormButtons submit="Open the check" on.cancel={on.close()}/>
    </form>
  </FormDialog>
}
