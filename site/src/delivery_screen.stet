// One delivery, as its nursery's buyers and the garden's staff see it.
import locale
import ../../share/guarantee { guaranteed }
import ../../src/account
import ../../src/deliveries
import ../../src/delivery { DeliveryId }
import ../../src/shown { ShownDelivery }
import ./advance { AdvanceNotice }
import ./buyer_steps { BuyerSteps }
import ./garden_steps { GardenSteps }
import ./history { History, StaffHistory }
import ./layout { Shell }
import ./status { StatusBadge }
import ./wording { day_text, share }

view DeliveryScreen(batch: Text, nursery: Text) at "/deliveries/{batch}/{nursery}" in Shell {
  live page = await Server.deliveries.one(DeliveryId { batch, nursery })
  live me = await Server.account.me()
  live delivery = @page.delivery

  <title>"{@delivery.batch_code} at {@delivery.nursery_name}"</title>
  <Heading delivery={@delivery} has_links={@me.role is not :buyer}/>
  <Numbers delivery={@delivery}/>
  <div class="columns">
    <div class="wide stack">
      if @delivery.advance is some(advance) { <AdvanceNotice advance={advance}/> }
      if @me.role is :buyer {
        <BuyerSteps
          delivery={@delivery}
          can_count={@page.timing is :open}
          last_step={@page.history.last_where(it => it.step is not :extended(_))?.step}
        />
      } else {
        <GardenSteps delivery={@delivery} timing={@page.timing} is_manager={@me.role is :manager}/>
      }
    </div>
    if @me.role is :buyer {
      <History events={@page.history}/>
    } else {
      <StaffHistory events={@page.history}/>
    }
  </div>
}

view Heading(delivery: ShownDelivery, has_links: Bool) {
  live id = delivery.figures.id

  <header>
    <hgroup>
      <h1>
        if has_links {
          <a href="/batches/{@id.batch}">{delivery.batch_code}</a>
          " at "
          <a href="/nurseries/{@id.nursery}">{delivery.nursery_name}</a>
        } else {
          "{delivery.batch_code} at {delivery.nursery_name}"
        }
      </h1>
      <p>"{delivery.variety} · sent {locale.date(delivery.sent_on)}"</p>
      if delivery.window is some(window) {
        <p>
          "Counting from {day_text(window.first_day)} through {day_text(window.last_day)} (UTC)"
        </p>
      }
    </hgroup>
    <StatusBadge status={delivery.status}/>
  </header>
}

view Numbers(delivery: ShownDelivery) {
  live figures = delivery.figures

  <dl class="stats">
    <div><dt>"Seeds sent"</dt><dd>{@figures.seeds.with_commas()}</dd></div>
    if delivery.status is not :removed {
      <div>
        <dt>"Guaranteed to come up"</dt>
        <dd>{guaranteed(@figures.seeds, @figures.guarantee).with_commas()}</dd>
        <dd>"{@figures.guarantee}%"</dd>
      </div>
    }
    if @figures.seedlings is some(seedlings) {
      <div>
        <dt>"Came up"</dt>
        <dd>{seedlings.with_commas()}</dd>
        <dd class={if delivery.shortfall > 0 { "danger" } else { "success" }}>
          {share(seedlings, @figures.seeds)}
        </dd>
      </div>
      <div><dt>"Shortfall"</dt><dd>{delivery.shortfall.with_commas()}</dd></div>
    }
  </dl>
}
