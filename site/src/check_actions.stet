// What a recruiter can do to a check as a whole.
import icons { Icon }
import router
import widgets/dialog
import widgets/menus
import widgets/toasts
import ../../share/words { isolated }
import ../../src/checks
import ../../src/report { Report }
import ./layout { FormButtons, FormDialog }

pub view CheckActions(id: Text, found: Report) {
  var is_sending_back = false

  <div class="row">
    <button on.click={await Server.checks.set_closed(id, not found.is_closed)}>
      if found.is_closed { "Reopen check" } else { "Close check" }
    </button>
    <menus.Menu aria-label="More" class="icon">
      view label() { <Icon name={icons.ellipsis}/> }
      <menus.MenuItem on.click={Window.print()}>"Print"</menus.MenuItem>
      if found.is_closed {
        <menus.MenuItem on.click={delete_check(id, found.candidate.name)}>
          "Delete check"
        </menus.MenuItem>
      } else if found.history is :sent {
        <menus.MenuItem on.click={@is_sending_back = true}>"Send history back"</menus.MenuItem>
      }
    </menus.Menu>
  </div>
  if @is_sending_back {
    <SendBackDialog id={id} candidate={found.candidate.name} on.close={@is_sending_back = false}/>
  }
}

// This is outside the view, which goes as soon as its check does.
action delete_check(id: Text, candidate: Text) {
  skip if running

  question = "Delete the check on {isolated(candidate)}?"
  detail = "Their history and every reference go with it. This can't be undone."
  if await dialog.confirm(question, detail: detail, accept: "Delete it", is_destructive: true) {
    await Server.checks.delete(id)
    router.replace("/checks")
    toasts.show("The check on {isolated(candidate)} has been deleted.")
  }
}

view SendBackDialog(id: Text, candidate: Str, on.close) {
  <FormDialog label="Send the history back" on.close={on.close()}>
    <form
      on.submit={
        await Server.checks.send_back(id, form)
        await on.close()
      }
    >
      <h2>"Send the history back"</h2>
      <p>
        "{isolated(candidate)} will be able to add positions and change dates. The references stay."
      </p>
      <div>
        <label>
          "What should they correct?" <textarea name="note" rows="3" autofocus></textarea>
        </label>
      </div>
      <FormButtons submit="Send back" on.cancel={on.close()}/>
    </form>
  </FormDialog>
}
