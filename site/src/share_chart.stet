// A bar for each result, against a line at the guarantee.
import ./wording { per_mille, share }

// A main bar is one that a verdict turns on, and the rest are drawn smaller beside it.
pub data Bar { label: Text, seeds: Int, seedlings: Int, is_main: Bool = true }

pub view ShareChart(bars: List<Bar>, guarantee: Int) {
  <figure class="share-chart">
    <figcaption><span style.width="{guarantee}%">"Guarantee {guarantee}%"</span></figcaption>
    for i, bar in bars key i {
      tenths = per_mille(bar.seedlings, bar.seeds) else 0
      <div class="result" class.minor={not bar.is_main} class.below={tenths < guarantee * 10}>
        <span class="name">{bar.label}</span>
        <span class="track" aria-hidden="true">
          <span class="bar" style.width="{F64(tenths) / 10.0}%"></span>
          <span class="line" style.width="{guarantee}%"></span>
        </span>
        <span class="figure">
          <b>{share(bar.seedlings, bar.seeds)}</b>
          <small>" {bar.seedlings.with_commas()} of {bar.seeds.with_commas()}"</small>
        </span>
      </div>
    }
  </figure>
}
