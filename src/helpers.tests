// The garden that most scenes start from.
import calls { Seen }
import test_tabs { BrowserTab, css }
import time
import server/scenarios { TestClient, checkpoint, move_clock, wait }
import ../share/counting { date_of }
import ../share/guarantee { Seedlings, Seeds }
import ./account { signed_in }
import ./batches { add_batch, add_dated_batch }
import ./claims
import ./counts
import ./deliveries { correction, day, send_seeds }
import ./delivery { DeliveryId }
import ./nurseries { add_nursery }
import ./people { invited }
import ./shown { Figures, ShownDelivery }
import ./verdicts { Proposal }

// It has one batch, SG-1, which is guaranteed at 85%.
pub data Garden { manager: TestClient, batch: Text }

pub fn Garden.new() -> Garden {
  manager = signed_in("manager")
  Garden { batch: add_batch(manager, "SG-1"), manager }
}

// A buyer, and their nursery's delivery of the batch.
pub data Buyer { client: TestClient, id: DeliveryId }

// Adds a nursery such as "ann's nursery", invites its buyer, and sends them seed.
pub fn Garden.sell(self, name: Str, seeds: Seeds = 1_000) -> Buyer {
  nursery = add_nursery(@manager, "{name}'s nursery")
  (client, _) = invited(name, nursery_id: nursery)
  Buyer { client, id: send_seeds(@manager, @batch, nursery, seeds) }
}

pub fn Buyer.sees(self) -> ShownDelivery { @client.send(Server.deliveries.one(@id)).delivery }

pub fn Buyer.seen(self) -> Seen<Figures> { Seen.of(@sees().figures) }

pub fn Buyer.reports(self, seedlings: Seedlings) {
  @client.send(Server.counts.report(@seen(), seedlings))
}

pub fn Buyer.claims(self) { @client.send(Server.claims.make(@seen(), "")) }

pub fn Buyer.withdraws(self) { @client.send(Server.claims.withdraw(@seen())) }

// Ann has claimed for 699 seedlings, which is 151 short. Bo and Cy have reported these counts. Each
// was sent 1,000 seeds.
pub fn garden_with_claim(
  bo: Seedlings = 500,
  cy: Seedlings = 500,
) -> (Garden, Buyer, Buyer, Buyer) {
  garden = Garden()
  buyers = ["ann", "bo", "cy"].map(name => garden.sell(name))
  for i, count in [699, bo, cy] { buyers[i].reports(count) }
  buyers[0].claims()
  (garden, buyers[0], buyers[1], buyers[2])
}

pub fn Garden.proposal(self, id: DeliveryId) -> Proposal {
  @manager.send(Server.verdicts.review(id)).proposal
}

pub fn Garden.confirm(self, id: DeliveryId) {
  @manager.send(Server.verdicts.confirm(Seen.of(@proposal(id))))
}

pub fn Garden.advance(self, buyer: Buyer) {
  @manager.send(Server.verdicts.send_advance(buyer.seen()))
}

pub fn open_delivery(client: TestClient, id: DeliveryId) -> BrowserTab {
  client.open_tab("/deliveries/{id.batch}/{id.nursery}")
}

// Who made each change, as the history on a delivery's screen has it.
pub fn authors(tab: BrowserTab) -> List<Text> {
  tab.texts(css(".history small")).map(it => Text(it.cut_text(" · ").0))
}

// ## Counting days
// Sessions end after 30 days, so these scenes sign people in as they need them.

// It has one batch, SG-1, which is guaranteed at 85% and counted 28 to 84 days after it's sent.
pub fn dated_garden() -> Garden {
  manager = signed_in("manager")
  Garden { batch: add_dated_batch(manager, "SG-1"), manager }
}

// A buyer's name, and their nursery's delivery.
pub data Grower { name: Text, id: DeliveryId }

// Adds a nursery such as "a's nursery", invites its buyer, and sends them 1,000 seeds.
pub fn Garden.supply(self, name: Str, sent_on: Str = "2027-03-01") -> Grower {
  nursery = add_nursery(@manager, "{name}'s nursery")
  _ = invited(name, nursery_id: nursery)
  Grower { name, id: send_seeds(@manager, @batch, nursery, 1_000, sent_on) }
}

pub fn Grower.buyer(self) -> Buyer { Buyer { client: signed_in(@name), id: @id } }

pub fn Grower.page(self) -> BrowserTab { open_delivery(signed_in(@name), @id) }

// As in "2027-03-29 to 2027-05-24".
pub fn Grower.days(self) -> Text {
  window = @buyer().sees().window else return "none"
  "{date_of(window.first_day)} to {date_of(window.last_day)}"
}

pub fn Grower.correct(self, sent_on: Str, seeds: Seeds) {
  _ = signed_in("manager").send(correction(@buyer().sees(), seeds, sent_on))
}

pub fn Grower.extend(self, last_day: Str, by: Str = "manager") {
  signed_in(by).send(Server.deliveries.extend(@buyer().seen(), day(last_day)))
}

// Moves the clock to a time in UTC, and gives the server's jobs a moment.
pub fn skip_to(date: Str, at: Str = "12:00") {
  move_clock(
    (time.parse("{date}T{at}:00Z") else panic("that isn't a time"))
      - Moment.from_ms(checkpoint().at)
  )
  wait(5s)
}
