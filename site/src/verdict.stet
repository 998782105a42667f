// A confirmed verdict, in the same words for the buyer and the garden.
import icons { Icon }
import locale
import ../../share/guarantee { Seedlings, left_to_send }
import ../../src/shown { ShownDelivery }
import ./wording { seed_count }

pub view VerdictNotice(delivery: ShownDelivery) {
  verdict = delivery.verdict else return
  missing = delivery.shortfall.with_commas()
  advance = delivery.advance?.seeds else 0
  rest = left_to_send(verdict.seeds, advance)

  <div class="verdict">
    <Icon name={icons.sprout}/>
    <div>
      <h2>
        if verdict.award is :full { "Full replacement" } else { "Half replacement" }
      </h2>
      <p class="amount">
        if delivery.status is :owed {
          "{seed_count(delivery.owed)} owed"
        } else {
          "{seed_count(advance + rest)} sent"
        }
      </p>
      if advance > 0 { <p class="lots">{lots(verdict.seeds, advance)}</p> }
    </div>
  </div>
  <p class="reason">
    match verdict.award {
      :full => "This batch fell below the guarantee at the other nurseries too, taken together. So the garden replaces the whole shortfall of {missing}."
      :half => "This batch met the guarantee at the other nurseries, taken together. So the garden replaces half of the shortfall of {missing}."
    }
  </p>
  <p class="muted">
    "Confirmed on {locale.moment_date(verdict.confirmed_at)}."
    if verdict.replaced_at is some(at) {
      " {if advance > 0 { "The rest was sent" } else { "Sent" }} on {locale.moment_date(at)}."
    }
  </p>
}

fn lots(granted: Seedlings, advance: Seedlings) -> Text {
  match left_to_send(granted, advance) {
    0 => "{seed_count(granted)} granted, which the advance covers."
    rest => "{seed_count(granted)} granted: {advance.with_commas()} in advance, and {rest.with_commas()} more."
  }
}
