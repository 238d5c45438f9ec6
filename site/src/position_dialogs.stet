// The forms in which a candidate adds a position or corrects one.
import editing { Draft }
import ../../share/words { isolated }
import ../../src/history { Entry }
import ../../src/rows { Job }
import ./dates_fields { DatesFields }
import ./layout { Field, FormButtons, FormDialog }

pub view AddPosition(check_id: Text, on.close) {
  var draft = Draft<Job>.blank()

  <FormDialog label="New position" on.close={on.close()}>
    <form
      edits={edit @draft}
      key={check_id}
      on.submit={
        _ = await Server.history.add(check_id, form)
        await on.close()
      }
    >
      <h2>"New position"</h2>
      <JobFields job={edit @draft}/>
      <FormButtons submit="Save" on.cancel={on.close()}/>
    </form>
  </FormDialog>
}

pub view EditPosition(entry: Entry, is_asked_about: Bool, on.close) {
  var draft = Draft.of(entry.job)

  <FormDialog label="Edit position" on.close={on.close()}>
    <form
      edits={edit @draft}
      key={entry.id}
      on.submit={
        await Server.history.update(entry.id, form)
        await on.close()
      }
    >
      <h2>"Edit position"</h2>
      if is_asked_about {
        <p>
          "A referee has been asked about {isolated(entry.job.employer)}, so only the dates can change."
        </p>
        <DatesFields dates={edit @draft.dates} ongoing="I still work there"/>
      } else {
        <JobFields job={edit @draft}/>
      }
      <FormButtons submit="Save" on.cancel={on.close()}/>
    </form>
  </FormDialog>
}

view JobFields(edit job: Draft<Job>) {
  <Field label="Employer" value={edit @job.employer} required autofocus/>
  <Field label="Job title" value={edit @job.title} required/>
  <DatesFields dates={edit @job.dates} ongoing="I still work there"/>
}
