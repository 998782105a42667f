// The garden's unfinished work.
import ../../src/home { Overview }
import ../../src/shown { ShownDelivery }
import ./delivery_table { DeliveryTable }
import ./status { ChangedReportsBadge }
import ./wording { seed_count, seeds_still_owed, share }
import ./work_list { WorkList }

pub view GardenHome(overview: Overview) {
  <title>"Overview"</title>
  <header>
    <hgroup><h1>"Overview"</h1><p>"Claims to decide, seed to send and counts to chase."</p></hgroup>
  </header>
  <dl class="stats">
    <div><dt>"Claims to confirm"</dt><dd>{overview.ready.size}</dd></div>
    <div><dt>"Claims waiting"</dt><dd>{overview.waiting.size}</dd></div>
    <div><dt>"Seeds owed"</dt><dd>{seeds_still_owed(overview.owed).with_commas()}</dd></div>
    <div><dt>"Counts to come"</dt><dd>{overview.uncounted.size}</dd></div>
  </dl>
  <div class="columns">
    <WorkList
      id="ready"
      title="Ready to confirm"
      empty="No claim needs a verdict."
      deliveries={overview.ready}
    >
      view summary(it) {
        <Summary
          delivery={it}
          detail="{share(it.figures.seedlings, it.figures.seeds)} came up, {it.shortfall.with_commas()} short"
        />
      }
    </WorkList>
    <WorkList
      id="waiting"
      title="Waiting for reports"
      empty="No claim is held up."
      deliveries={overview.waiting}
    >
      view summary(it) {
        <Summary delivery={it} detail={hold_up(it, overview)}/>
      }
    </WorkList>
    <WorkList
      id="owed"
      title="Replacements to send"
      empty="No seed is owed."
      deliveries={overview.owed}
    >
      view summary(it) {
        <Summary delivery={it} detail="{seed_count(it.verdict?.seeds else 0)} owed"/>
      }
    </WorkList>
  </div>
  <section>
    <h2>"Counts to come"</h2>
    <DeliveryTable
      deliveries={overview.uncounted}
      listing={:uncounted}
      empty="No count is awaited. To record a delivery, open its batch under Batches."
    />
  </section>
}

view Summary(delivery: ShownDelivery, detail: Str) {
  <b>{delivery.nursery_name}</b>
  <span>"{delivery.batch_code} · {delivery.variety}"</span>
  <small>{detail}</small>
  if delivery.has_changed_reports { <span><ChangedReportsBadge/></span> }
}

// Says whose count a waiting claim needs.
fn hold_up(waiting: ShownDelivery, overview: Overview) -> Text {
  batch_id = waiting.figures.id.batch
  if overview.stuck_batches.has(batch_id) { return "Sent to too few nurseries to compare" }
  late = overview.uncounted.filter(it => it.figures.id.batch == batch_id)
  "No count from {late.map(it => it.nursery_name).join(", ")}"
}
