// The garden's unfinished work.
import ../../src/home { Overview }
import ../../src/shown { ShownDelivery }
import ./delivery_table { DeliveryTable }
import ./status { ChangedReportsBadge }
import ./wording { advance_text, seed_count, seeds_still_owed, share }
import ./work_list { WorkList }

pub view GardenHome(overview: Overview) {
  <title>"Overview"</title>
  <header>
    <hgroup><h1>"Overview"</h1><p>"Claims to decide, seed to send and counts to chase."</p></hgroup>
  </header>
  <dl class="stats">
    <div><dt>"Claims to confirm"</dt><dd>{overview.ready.size}</dd></div>
    <div><dt>"Claims waiting"</dt><dd>{overview.waiting.size}</dd></div>
    <div><dt>"Seeds owed"</dt><dd>{seeds_still_owed(overview.owed).with_commas()}</dd></div>
    <div><dt>"Counts to come"</dt><dd>{overview.uncounted.size}</dd></div>
  </dl>
  <div class="columns">
    <WorkList
      id="ready"
      title="Ready to confirm"
      empty="No claim needs a verdict."
      deliveries={overview.ready}
    >
      view summary(it) {
        <Summary
          delivery={it}
          details={[
            "{share(it.figures.seedlings, it.figures.seeds)} came up, {it.shortfall.with_commas()} short",
          ]}
        />
      }
    </WorkList>
    <WorkList
      id="waiting"
      title="Waiting for reports"
      empty="No claim is held up."
      deliveries={overview.waiting}
    >
      view summary(it) {
        <Summary delivery={it} details={hold_ups(it, overview)}/>
      }
    </WorkList>
    <WorkList
      id="owed"
      title="Replacements to send"
      empty="No seed is owed."
      deliveries={overview.owed}
    >
      view summary(it) {
        <Summary delivery={it} details={["{seed_count(it.owed)} owed"]}/>
      }
    </WorkList>
  </div>
  if not overview.unclaimed_advances.is_empty() {
    <WorkList
      id="unclaimed"
      title="Advances with no claim"
      deliveries={overview.unclaimed_advances}
    >
      view summary(it) {
        <Summary delivery={it} details={[]}/>
      }
    </WorkList>
  }
  <section>
    <h2>"Counts to come"</h2>
    <DeliveryTable
      deliveries={overview.uncounted}
      listing={:uncounted}
      empty="No count is awaited. To record a delivery, open its batch under Batches."
    />
  </section>
}

view Summary(delivery: ShownDelivery, details: List<Text>) {
  <b>{delivery.nursery_name}</b>
  <span>"{delivery.batch_code} · {delivery.variety}"</span>
  for detail in details { <small>{detail}</small> }
  if delivery.advance is some(advance) { <small>{advance_text(advance)}</small> }
  if delivery.has_changed_reports { <span><ChangedReportsBadge/></span> }
}

// Says whose count a waiting claim needs, and who would first need more time.
fn hold_ups(waiting: ShownDelivery, overview: Overview) -> List<Text> {
  batch_id = waiting.figures.id.batch
  (late, missed) = (names_in(overview.uncounted, batch_id), names_in(overview.missed, batch_id))
  var lines = List<Text>()
  if overview.stuck_batches.has(batch_id) {
    lines.push("Sent to too few nurseries to compare")
  } else if not late.is_empty() {
    lines.push("No count from {late.join(", ")}")
  }

  if not missed.is_empty() { lines.push("Count missed by {missed.join(", ")}") }
  lines
}

fn names_in(deliveries: [ShownDelivery], batch_id: Str) -> List<Text> {
  deliveries.filter(it => it.figures.id.batch == batch_id).map(it => it.nursery_name)
}
