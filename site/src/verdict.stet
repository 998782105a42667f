// A confirmed verdict, in the same words for the buyer and the garden.
import icons { Icon }
import locale
import ../../src/shown { ShownDelivery }
import ./wording { seed_count }

pub view VerdictNotice(delivery: ShownDelivery) {
  verdict = delivery.verdict else return
  missing = delivery.shortfall.with_commas()

  <div class="verdict">
    <Icon name={icons.sprout}/>
    <div>
      <h2>
        if verdict.award is :full { "Full replacement" } else { "Half replacement" }
      </h2>
      <p class="amount">
        "{seed_count(verdict.seeds)} {if verdict.replaced_at is none { "owed" } else { "sent" }}"
      </p>
    </div>
  </div>
  <p class="reason">
    match verdict.award {
      :full => "This batch fell below the guarantee at the other nurseries too, taken together. So the garden replaces the whole shortfall of {missing}."
      :half => "This batch met the guarantee at the other nurseries, taken together. So the garden replaces half of the shortfall of {missing}."
    }
  </p>
  <p class="muted">
    "Confirmed on {locale.moment_date(verdict.confirmed_at)}."
    if verdict.replaced_at is some(at) { " Sent on {locale.moment_date(at)}." }
  </p>
}
