// A short list of deliveries that someone has to act on.
import icons { Icon }
import ../../src/shown { ShownDelivery }
import ./delivery_table { address_of }

pub view WorkList(
  title: Str,
  empty: Str = "",
  deliveries: List<ShownDelivery>,
  summary: view(ShownDelivery),
  ...section,
) {
  <section ...>
    <h2>{title}</h2>
    if deliveries.is_empty() { <p class="muted">{empty}</p> }
    <ul>
      for delivery in deliveries key delivery.figures.id {
        <li>
          <a href={address_of(delivery.figures.id)}>
            <span>summary(delivery)</span>
            <Icon name={icons.chevron_right}/>
          </a>
        </li>
      }
    </ul>
  </section>
}
