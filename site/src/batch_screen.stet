// One batch, and the nurseries that it went to.
import ../../share/guarantee { reports_needed }
import ../../src/batches
import ../../src/deliveries
import ../../src/shown { ShownDelivery }
import ./batch_forms { EditBatchDialog }
import ./delivery_forms { RecordDeliveryDialog }
import ./delivery_table { DeliveryTable }
import ./layout { Shell }
import ./share_chart { Bar, ShareChart }
import ./totals { TotalsStats }

view BatchScreen(id: Text) at "/batches/{id}" in Shell {
  live batch = await Server.batches.one(id)
  live listed = await Server.deliveries.of_batch(id)
  live sent = @listed.filter(it => it.status is not :removed)
  live bars = bars_for(@sent)
  var is_editing = false
  var is_recording = false

  <title>"Batch {@batch.details.code}"</title>
  <header>
    <hgroup>
      <h1>"Batch {@batch.details.code}"</h1>
      <p>
        "{@batch.details.variety} · {@batch.details.guarantee}% guaranteed"
        if @batch.details.first_day is some(first) and @batch.details.last_day is some(last) {
          " · counted {first} to {last} days after it's sent"
        }
      </p>
    </hgroup>
    <button on.click={@is_editing = true}>"Edit"</button>
    <button class="primary" on.click={@is_recording = true}>"Record a delivery"</button>
  </header>
  <TotalsStats totals={@batch.totals}/>
  if 0 < @sent.size <= reports_needed {
    <p class="alert warning">
      "A claim on this batch can't be decided unless it has gone to at least {reports_needed + 1} nurseries, so that there are {reports_needed} others to compare with."
    </p>
  }
  if not @bars.is_empty() {
    <section>
      <h2>"How it came up"</h2><ShareChart bars={@bars} guarantee={@batch.details.guarantee}/>
    </section>
  }
  <section>
    <h2>"Deliveries"</h2>
    <DeliveryTable
      deliveries={@listed}
      listing={:of_batch}
      empty="None of this batch has been sent yet."
    />
  </section>

  if @is_editing {
    <EditBatchDialog batch={@batch} on.close={@is_editing = false}/>
  }
  if @is_recording {
    <RecordDeliveryDialog
      batch_id={id}
      served={@sent.map(it => it.figures.id.nursery)}
      on.close={@is_recording = false}
    />
  }
}

// The best result is first.
fn bars_for(sent: [ShownDelivery]) -> List<Bar> {
  bars = sent.filter_map(it => Bar {
    label: it.nursery_name,
    seeds: it.figures.seeds,
    seedlings: try it.figures.seedlings,
  })

  bars.sorted_by(bar => -bar.seedlings * 1_000 / bar.seeds)
}
