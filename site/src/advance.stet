// Seeds that are sent ahead of a verdict.
import calls
import locale
import widgets/dialog
import ../../share/guarantee { seeds_in_advance }
import ../../src/shown { ShownAdvance, ShownDelivery }
import ../../src/verdicts
import ./wording { advance_text, count_limit, seed_count }

pub view AdvanceButton(delivery: ShownDelivery) {
  live decision = calls.deciding_on(delivery.figures)
  live seeds = seeds_in_advance(delivery.shortfall)

  <button
    on.click={
      if await dialog.confirm(
        "Send {seed_count(@seeds)} to {delivery.nursery_name} in advance?",
        detail: "The claim stays open, and this comes off what it's granted. The buyer's count can then go {count_limit(delivery.figures, @seeds)}. A delivery gets one advance, and it can't be undone.",
        accept: "Send in advance",
      ) {
        await Server.verdicts.send_advance(@decision.seen)
      }
    }
  >
    "Send half now"
  </button>
}

pub view AdvanceNotice(advance: ShownAdvance) {
  <div class="alert success advance">
    <span>
      <strong>{advance_text(advance)}</strong>" on {locale.moment_date(advance.sent_at)}."
    </span>
  </div>
}
