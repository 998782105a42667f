// What the garden's staff can do next with a delivery.
import calls
import router
import widgets/dialog
import ../../src/deliveries
import ../../src/shown { ShownDelivery }
import ./delivery_forms { CorrectDeliveryDialog }

pub view GardenSteps(delivery: ShownDelivery) {
  <section class="card stack next-step">
    match delivery.status {
      :to_count => <AwaitingCount delivery={delivery}/>
      :met => {
        <h2>"This delivery met the guarantee"</h2>
        <p>"Its count is part of the comparison for any claim on this batch."</p>
      }
      :short => {
        <h2>"Below the guarantee, with no claim"</h2>
        <p>"The nursery can claim replacements whenever it chooses."</p>
      }
      :waiting => <h2>"This claim is waiting for other reports"</h2>
      :ready => <h2>"This claim is ready to confirm"</h2>
      :owed => <h2>"This claim has been confirmed"</h2>
    }
  </section>
}

view AwaitingCount(delivery: ShownDelivery) {
  live decision = calls.deciding_on(delivery.figures)
  var is_correcting = false

  <h2>"Waiting for the nursery's count"</h2>
  <p>"Until they report it, you can correct this delivery or remove it."</p>
  <div class="row">
    <button on.click={@is_correcting = true}>"Correct"</button>
    <button
      class="ghost danger"
      on.click={
        batch_id = copy delivery.figures.id.batch
        if await dialog.confirm(
          "Remove this delivery?",
          detail: "The nursery will no longer see it.",
          accept: "Remove it",
          is_destructive: true,
        ) {
          await Server.deliveries.remove(@decision.seen)
          router.replace("/batches/{batch_id}")
        }
      }
    >
      "Remove"
    </button>
  </div>
  if @is_correcting {
    <CorrectDeliveryDialog delivery={delivery} on.close={@is_correcting = false}/>
  }
}
