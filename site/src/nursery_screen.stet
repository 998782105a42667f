// One nursery, as the garden's staff see it.
import ../../src/account
import ../../src/deliveries
import ../../src/nurseries
import ../../src/people
import ./delivery_table { DeliveryTable }
import ./layout { Shell }
import ./nursery_forms { EditNurseryDialog }
import ./people_forms { InviteBuyerDialog }
import ./people_screen { AccountBadge }
import ./totals { TotalsStats }

view NurseryScreen(id: Text) at "/nurseries/{id}" in Shell {
  live nursery = await Server.nurseries.one(id)
  live sent = await Server.deliveries.of_nursery(id)
  live everyone = await Server.people.list()
  live me = await Server.account.me()
  live buyers = @everyone.filter(person => person.nursery_id == id)
  var is_editing = false
  var is_inviting = false

  <title>{@nursery.details.name}</title>
  <header>
    <hgroup><h1>{@nursery.details.name}</h1><p>{@nursery.details.region}</p></hgroup>
    <button on.click={@is_editing = true}>"Edit"</button>
  </header>
  <TotalsStats totals={@nursery.totals}/>
  <section>
    <h2>"Deliveries"</h2>
    <DeliveryTable
      deliveries={@sent}
      listing={:of_nursery}
      empty="Nothing has been sent here yet. Open a batch to record a delivery."
    />
  </section>
  <section class="buyers">
    <header>
      <h2>"Buyers"</h2>
      if @me.role is :manager {
        <button on.click={@is_inviting = true}>"Invite a buyer"</button>
      }
    </header>
    if @buyers.is_empty() {
      <p class="empty">
        "Nobody can report this nursery's counts until a manager invites a buyer."
      </p>
    }
    <ul class="list">
      for buyer in @buyers {
        <li><div>{buyer.name}<small>{buyer.email}</small></div><AccountBadge person={buyer}/></li>
      }
    </ul>
  </section>
  if @is_inviting {
    <InviteBuyerDialog nursery_id={id} on.close={@is_inviting = false}/>
  }
  if @is_editing {
    <EditNurseryDialog nursery={@nursery} on.close={@is_editing = false}/>
  }
}
