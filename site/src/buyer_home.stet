// A buyer's deliveries, with those that need them first.
import locale
import ../../src/shown { ShownDelivery }
import ./delivery_table { DeliveryTable }
import ./wording { day_text, seed_count, seedling_count, seeds_still_owed }
import ./work_list { WorkList }

pub view BuyerHome(nursery: Str, deliveries: List<ShownDelivery>) {
  live to_count = deliveries.filter(it => it.status is :to_count)
  live short = deliveries.filter(it => it.status is :short)

  <title>"Your deliveries"</title>
  <header>
    <hgroup><h1>{nursery}</h1><p>"Only your nursery and the seed garden can see this."</p></hgroup>
  </header>
  <dl class="stats">
    <div><dt>"Seeds owed to you"</dt><dd>{seeds_still_owed(deliveries).with_commas()}</dd></div>
    <div>
      <dt>"Open claims"</dt><dd>{deliveries.count(it => it.status is :waiting | :ready)}</dd>
    </div>
    <div><dt>"Counts to report"</dt><dd>{@to_count.size}</dd></div>
  </dl>
  <div class="columns">
    <WorkList
      id="to-count"
      title="Report a count"
      empty={
        if deliveries.any(it => it.status is :too_early | :missed) {
          "There's nothing to count today."
        } else {
          "You've counted every delivery."
        }
      }
      deliveries={@to_count}
    >
      view summary(it) {
        <b>{it.batch_code}</b>
        <small>"{seed_count(it.figures.seeds)}, sent {locale.date(it.sent_on)}"</small>
        if it.window is some(window) { <small>"Count by {day_text(window.last_day)}"</small> }
      }
    </WorkList>
    <WorkList
      id="to-claim"
      title="Claim replacements"
      empty="There's nothing to claim for."
      deliveries={@short}
    >
      view summary(it) {
        <b>{it.batch_code}</b>
        <small>"{seedling_count(it.shortfall)} short of the guarantee"</small>
      }
    </WorkList>
  </div>
  <section>
    <h2>"Your deliveries"</h2>
    <DeliveryTable
      deliveries={deliveries}
      listing={:own}
      empty="The garden hasn't recorded a delivery to you yet."
    />
  </section>
}
