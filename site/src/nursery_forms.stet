// The dialogs that add a nursery and edit one.
import editing { Draft }
import router
import ../../src/nurseries { NurseryDetails, NurserySummary }
import ./forms { Field, FormButtons, FormDialog }

pub view NewNurseryDialog(on.close) {
  var draft = Draft<NurseryDetails>.blank()

  <FormDialog title="Add a nursery" on.close={on.close()}>
    <form
      edits={edit @draft}
      key="new"
      on.submit={
        id = await Server.nurseries.add(form)
        router.push("/nurseries/{id}")
      }
    >
      <NurseryFields draft={edit @draft}/>
      <FormButtons submit="Add nursery" on.cancel={on.close()}/>
    </form>
  </FormDialog>
}

pub view EditNurseryDialog(nursery: NurserySummary, on.close) {
  var draft = Draft.of(nursery.details)

  <FormDialog title="Edit the nursery" on.close={on.close()}>
    <form
      edits={edit @draft}
      key={nursery.id}
      on.submit={
        await Server.nurseries.update(nursery.id, form)
        on.close()
      }
    >
      <NurseryFields draft={edit @draft}/>
      <FormButtons submit="Save" on.cancel={on.close()}/>
    </form>
  </FormDialog>
}

view NurseryFields(edit draft: Draft<NurseryDetails>) {
  <Field label="Name" value={edit @draft.name} required autofocus/>
  <Field label="Region" value={edit @draft.region} hint="Optional."/>
}
