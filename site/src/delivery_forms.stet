// The dialogs in which the garden records a delivery.
import locale
import widgets/toasts
import ../../src/deliveries
import ./forms { Field, FormButtons, FormDialog, NurseryPicker }

// `served` has the ids of the nurseries that already have this batch.
pub view RecordDeliveryDialog(batch_id: Text, served: List<Text>, on.close) {
  var today = locale.local_date(Clock.now())

  <FormDialog title="Record a delivery" on.close={on.close()}>
    <form
      on.submit={
        // allow(unchecked-edit): the form adds a delivery, and only suggests today's date.
        await Server.deliveries.record(batch_id, form)
        toasts.show("The delivery has been recorded.", kind: :success)
        on.close()
      }
    >
      <NurseryPicker label="Sent to" except={served}/>
      <Field label="Number of seeds" name="seeds" inputmode="numeric" required/>
      <Field label="Sent on" name="sent_on" type="date" value={@today} required/>
      <FormButtons submit="Record delivery" on.cancel={on.close()}/>
    </form>
  </FormDialog>
}
