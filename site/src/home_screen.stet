// The first screen, which is the garden's overview or a buyer's deliveries.
import ../../src/account
import ../../src/home
import ./buyer_home { BuyerHome }
import ./garden_home { GardenHome }
import ./layout { Shell }

view HomeScreen() at "/" in Shell {
  live me = await Server.account.me()
  live first_page = await Server.home.get()

  match @first_page {
    :garden(overview) => <GardenHome overview={overview}/>
    :nursery(deliveries) => <BuyerHome
      nursery={@me.nursery else "Your nursery"}
      deliveries={deliveries}
    />
  }
}
