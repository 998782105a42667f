// What the garden's staff can do next with a delivery.
import calls
import router
import widgets/dialog
import ../../src/deliveries
import ../../src/shown { ShownDelivery }
import ./delivery_forms { CorrectDeliveryDialog }

pub view GardenSteps(delivery: ShownDelivery) {
  <section class="card stack next-step"><AwaitingCount delivery={delivery}/></section>
}

view AwaitingCount(delivery: ShownDelivery) {
  live decision = calls.deciding_on(delivery.figures)
  var is_correcting = false

  <h2>"Waiting for the nursery's count"</h2>
  <p>"Until they report it, you can correct this delivery or remove it."</p>
  <div class="row">
    <button on.click={@is_correcting = true}>"Correct"</button>
    <button
      class="ghost danger"
      on.click={
        batch_id = copy delivery.figures.id.batch
        if await dialog.confirm(
          "Remove this delivery?",
          detail: "The nursery will no longer see it.",
          accept: "Remove it",
          is_destructive: true,
        ) {
          await Server.deliveries.remove(@decision.seen)
          router.replace("/batches/{batch_id}")
        }
      }
    >
      "Remove"
    </button>
  </div>
  if @is_correcting {
    <CorrectDeliveryDialog delivery={delivery} on.close={@is_correcting = false}/>
  }
}
