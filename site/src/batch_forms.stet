// The dialogs that add a batch and edit one.
import editing { Draft }
import router
import ../../src/batches { BatchDetails, BatchSummary }
import ./forms { Field, FormButtons, FormDialog }

pub view NewBatchDialog(on.close) {
  var draft = Draft<BatchDetails>.blank().preset((edit new) => {
    new.first_day.set(28)
    new.last_day.set(84)
  })

  <FormDialog title="Add a batch" on.close={on.close()}>
    <form
      edits={edit @draft}
      key="new"
      on.submit={
        id = await Server.batches.add(form)
        router.push("/batches/{id}")
      }
    >
      <BatchFields draft={edit @draft} is_sent={false}/>
      <FormButtons submit="Add batch" on.cancel={on.close()}/>
    </form>
  </FormDialog>
}

pub view EditBatchDialog(batch: BatchSummary, on.close) {
  var draft = Draft.of(batch.details)

  <FormDialog title="Edit the batch" on.close={on.close()}>
    <form
      edits={edit @draft}
      key={batch.id}
      on.submit={
        await Server.batches.update(batch.id, form)
        on.close()
      }
    >
      <BatchFields draft={edit @draft} is_sent={batch.totals.deliveries > 0}/>
      <FormButtons submit="Save" on.cancel={on.close()}/>
    </form>
  </FormDialog>
}

view BatchFields(edit draft: Draft<BatchDetails>, is_sent: Bool) {
  <Field label="Code" value={edit @draft.code} required autofocus/>
  <Field label="Variety" value={edit @draft.variety} placeholder="Deli × AVROS" required/>
  <Field
    label="Guarantee (%)"
    value={edit @draft.guarantee}
    inputmode="numeric"
    readonly={is_sent}
    required
    hint="The share of seeds that should come up. It's fixed while the batch has deliveries."
  />
  <Field
    label="First day to count"
    value={edit @draft.first_day}
    inputmode="numeric"
    readonly={is_sent}
  />
  <Field
    label="Last day to count"
    value={edit @draft.last_day}
    inputmode="numeric"
    readonly={is_sent}
    hint="Both are days after a delivery is sent, and are fixed while the batch has deliveries. Leave them blank for no limits or reminders."
  />
}
