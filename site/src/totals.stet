// The figures at the top of a batch's screen, or a nursery's.
import ../../src/shown { Totals }
import ./wording { share }

pub view TotalsStats(totals: Totals) {
  <dl class="stats">
    <div><dt>"Seeds sent"</dt><dd>{totals.seeds.with_commas()}</dd></div>
    <div><dt>"Deliveries counted"</dt><dd>"{totals.reports} of {totals.deliveries}"</dd></div>
    <div>
      <dt>"Came up"</dt>
      <dd>{share(totals.seedlings, totals.counted_seeds)}</dd>
      <dd>"{totals.seedlings.with_commas()} of {totals.counted_seeds.with_commas()} counted"</dd>
    </div>
  </dl>
}
