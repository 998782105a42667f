// The first screen.
import ../../src/account
import ../../src/deliveries
import ./delivery_table { DeliveryTable }
import ./layout { Shell }

view HomeScreen() at "/" in Shell {
  live me = await Server.account.me()
  live mine = await Server.deliveries.mine()

  <h1>{@me.nursery else "Welcome, {@me.name}"}</h1>
  if @me.role is :buyer {
    <DeliveryTable
      deliveries={@mine}
      naming={:batch}
      empty="The garden hasn't recorded a delivery to you yet."
    />
  }
}
