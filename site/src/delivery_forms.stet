// The dialogs in which the garden records a delivery, corrects one and gives one more time.
import calls
import editing { Draft }
import locale
import widgets/toasts
import ../../share/counting { max_days_ahead }
import ../../src/deliveries { Correction }
import ../../src/nurseries { NurserySummary }
import ../../src/shown { ShownDelivery }
import ./forms { Field, FormButtons, FormDialog }
import ./nursery_picker { NurseryField, matching, no_such_nursery }

// `served` has the ids of the nurseries that already have this batch.
pub view RecordDeliveryDialog(batch_id: Text, served: List<Text>, on.close) {
  var today = locale.local_date(Clock.now())

  <FormDialog title="Record a delivery" on.close={on.close()}>
    <form
      on.submit={
        // allow(unchecked-edit): the form adds a delivery, and only suggests today's date.
        await Server.deliveries.record(batch_id, form)
        toasts.show("The delivery has been recorded.", kind: :success)
        on.close()
      }
    >
      <RecipientPicker served={served}/>
      <Field label="Number of seeds" name="seeds" inputmode="numeric" required/>
      <Field label="Sent on" name="sent_on" type="date" value={@today} required/>
      <FormButtons submit="Record delivery" on.cancel={on.close()}/>
    </form>
  </FormDialog>
}

// A nursery has one delivery of each batch, so this leaves out those that already have theirs.
view RecipientPicker(served: List<Text>) {
  live nurseries = Server.nurseries.list()
  var typed = ""
  live matches = @nurseries.map(all => matching(all, @typed))
  live offered = @matches.map(found => found.filter(it => not served.has(it.id)))

  <NurseryField
    label="Sent to"
    offered={@offered}
    if_none={why_none_is_offered(@matches else [])}
    on.search={@typed = value}
  />
}

fn why_none_is_offered(matches: [NurserySummary]) -> Text {
  match matches {
    [] => no_such_nursery
    [only] => "{only.details.name} already has a delivery of this batch."
    else => "All the nurseries that match already have a delivery of this batch."
  }
}

pub view CorrectDeliveryDialog(delivery: ShownDelivery, on.close) {
  var draft = Draft.of(Correction {
    revision: delivery.figures.revision,
    seeds: delivery.figures.seeds,
    sent_on: delivery.sent_on,
  })

  <FormDialog title="Correct the delivery" on.close={on.close()}>
    <form
      edits={edit @draft}
      key={delivery.figures.id}
      on.submit={
        await Server.deliveries.correct(delivery.figures.id, form)
        on.close()
      }
    >
      <Field
        label="Number of seeds"
        value={edit @draft.seeds}
        inputmode="numeric"
        required
        autofocus
      />
      <Field label="Sent on" value={edit @draft.sent_on} type="date" required/>
      <FormButtons submit="Save" on.cancel={on.close()}/>
    </form>
  </FormDialog>
}

pub view MoreTimeButton(delivery: ShownDelivery) {
  live decision = calls.deciding_on(delivery.figures)
  var is_asking = false

  <div class="row"><button on.click={@is_asking = true}>"Give more time"</button></div>
  if @is_asking {
    <FormDialog
      title="Give {delivery.nursery_name} more time to count"
      on.close={@is_asking = false}
    >
      <form
        on.submit={
          await Server.deliveries.extend(@decision.seen, form)
          @is_asking = false
        }
      >
        <Field
          label="New last day"
          name="last_day"
          type="date"
          required
          autofocus
          hint="From today up to {max_days_ahead} days ahead. The nursery's buyers will be emailed."
        />
        <FormButtons submit="Save" on.cancel={@is_asking = false}/>
      </form>
    </FormDialog>
  }
}
