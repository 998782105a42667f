// What scenes share. A helper that only one file's tests use stays in that file.
//
// `Server.FILE.NAME(…)` makes the call that the page would. A client's `send` sends it and returns
// the result, or fails as it would on the page. `post_call` returns the whole reply.
import calls { Edit, ExportCall, Seen }
import test_tabs { BrowserTab, css }
import time
import server/scenarios {
  Checkpoint, TestClient, anonymous, as_user, becomes_true, checkpoint, last_as_reply, move_clock,
  wait,
}
import ../share/counting { DaysAfterSending, date_of }
import ../share/guarantee { Guarantee, Seedlings, Seeds }
import ./account
import ./batches { BatchDetails }
import ./claims
import ./counts
import ./deliveries { Correction, Sending }
import ./delivery { DeliveryId }
import ./nurseries { NurseryDetails }
import ./people
import ./reset
import ./roles { Role }
import ./shown { Figures, ShownDelivery }
import ./state { BatchCode, Name }
import ./verdicts { Proposal }

// ## Time

pub fn day(text: Str) -> time.Date { time.Date.parse(text) else panic("that isn't a date") }

// Moves the clock to a time in UTC, and gives the server's jobs a moment.
pub fn skip_to(date: Str, at: Str = "12:00") {
  move_clock(
    (time.parse("{date}T{at}:00Z") else panic("that isn't a time"))
      - Moment.from_ms(checkpoint().at)
  )
  wait(5s)
}

// ## People

// The settings in `play` add a manager, who is `signed_in("manager")`.
pub fn signed_in(name: Str) -> TestClient {
  signing_in = Server.account.sign_in("{name}@example.com", "a-password")
  as_user(name).with_login(anonymous().post_call(signing_in))
}

pub fn sign_in_by_form(tab: BrowserTab, name: Str, password: Str) {
  tab.type("Email", "{name}@example.com")
  tab.type("Password", password)
  tab.click("Sign in")
}

// Returns someone whom the manager has invited, and their account's id. Unless a buyer is given a
// nursery, they get a new one that's named after them.
pub fn invited(name: Str, role: Role = :buyer, nursery_id: Text? = none) -> (TestClient, Text) {
  (manager, since) = (signed_in("manager"), checkpoint())
  workplace = if role is :buyer and nursery_id is none {
    some(add_nursery(manager, "{name}'s nursery"))
  } else {
    nursery_id
  }

  manager.send(Server.people.invite(role, workplace, name, "{name}@example.com"))
  anonymous().send(Server.reset.set_password(mailed_code(name, since), "a-password"))
  (signed_in(name), id_of(manager, name))
}

pub fn id_of(staff: TestClient, name: Str) -> Text {
  everyone = staff.send(Server.people.list())
  copy (everyone.first_where(it => it.email == "{name}@example.com") else panic("not listed")).id
}

// Returns the code in the newest mail to them, which starts with that or with a link that ends in
// it.
pub fn mailed_code(name: Str, since: Checkpoint) -> Text {
  to_them: Text = "MAIL {name.lower_ascii()}@example.com"
  expect becomes_true(20s, () => not since.outgoing_calls(to_them).is_empty())
  line = copy last_as_reply(since.outgoing_calls(to_them)).body.lines()[0]
  Text(line.cut('#').1 else line)
}

// Whether they can sign in, after trying their link and then a password reset.
pub fn gets_in(name: Str, code: Str) -> Bool {
  _ = anonymous().post_call(Server.reset.set_password(code, "a-password"))
  wait(11m)  // A reset isn't mailed within ten minutes of the last link.
  since = checkpoint()
  anonymous().send(Server.reset.send_link("{name}@example.com"))
  wait(20s)
  if not since.outgoing_calls("MAIL {name}@example.com").is_empty() {
    anonymous().send(Server.reset.set_password(mailed_code(name, since), "a-password"))
  }

  anonymous().post_call(Server.account.sign_in("{name}@example.com", "a-password")).status() < 300
}

// ## The garden's records

pub fn add_batch(staff: TestClient, code: BatchCode, guarantee: Guarantee = 85) -> Text {
  staff.send(Server.batches.add(BatchDetails { code, variety: "Deli × AVROS", guarantee }))
}

pub fn add_dated_batch(
  staff: TestClient,
  code: BatchCode,
  first_day: DaysAfterSending = 28,
  last_day: DaysAfterSending = 84,
) -> Text {
  staff.send(Server.batches.add(BatchDetails {
    code,
    variety: "Deli × AVROS",
    guarantee: 85,
    first_day,
    last_day,
  }))
}

pub fn add_nursery(staff: TestClient, name: Name) -> Text {
  staff.send(Server.nurseries.add(NurseryDetails { name, region: "" }))
}

pub fn send_seeds(
  staff: TestClient,
  batch: Str,
  nursery: Str,
  seeds: Seeds,
  sent_on: Str = "2027-01-04",
) -> DeliveryId {
  staff.send(Server.deliveries.record(batch, nursery, Sending { seeds, sent_on: day(sent_on) }))
  DeliveryId { batch, nursery }
}

// What the form for correcting sends, from a screen that shows this.
pub fn correction(
  seen: ShownDelivery,
  seeds: Seeds,
  sent_on: Str? = none,
) -> ExportCall<Correction> {
  Figures { id, revision, .. } = seen.figures
  was = Correction { revision, seeds: seen.figures.seeds, sent_on: seen.sent_on }
  typed = Correction { revision, seeds, sent_on: sent_on.map(it => day(it)) else was.sent_on }
  Server.deliveries.correct(id, Edit.of(was, typed))
}

// ## A garden and its buyers

// It has one batch, SG-1, which is guaranteed at 85%.
pub data Garden { manager: TestClient, batch: Text }

pub fn Garden.new() -> Garden {
  manager = signed_in("manager")
  Garden { batch: add_batch(manager, "SG-1"), manager }
}

// A buyer, and their nursery's delivery of the batch.
pub data Buyer { client: TestClient, id: DeliveryId }

// Adds a nursery such as "ann's nursery", invites its buyer, and sends them seed.
pub fn Garden.sell(self, name: Str, seeds: Seeds = 1_000) -> Buyer {
  nursery = add_nursery(@manager, "{name}'s nursery")
  (client, _) = invited(name, nursery_id: nursery)
  Buyer { client, id: send_seeds(@manager, @batch, nursery, seeds) }
}

pub fn Buyer.sees(self) -> ShownDelivery { @client.send(Server.deliveries.one(@id)).delivery }

pub fn Buyer.seen(self) -> Seen<Figures> { Seen.of(@sees().figures) }

pub fn Buyer.reports(self, seedlings: Seedlings) {
  @client.send(Server.counts.report(@seen(), seedlings))
}

pub fn Buyer.claims(self) { @client.send(Server.claims.make(@seen(), "")) }

pub fn Buyer.withdraws(self) { @client.send(Server.claims.withdraw(@seen())) }

// Ann has claimed for 699 seedlings, which is 151 short. Bo and Cy have reported these counts. Each
// was sent 1,000 seeds.
pub fn garden_with_claim(
  bo: Seedlings = 500,
  cy: Seedlings = 500,
) -> (Garden, Buyer, Buyer, Buyer) {
  garden = Garden()
  buyers = ["ann", "bo", "cy"].map(name => garden.sell(name))
  for i, count in [699, bo, cy] { buyers[i].reports(count) }
  buyers[0].claims()
  (garden, buyers[0], buyers[1], buyers[2])
}

pub fn Garden.proposal(self, id: DeliveryId) -> Proposal {
  @manager.send(Server.verdicts.review(id)).proposal
}

pub fn Garden.confirm(self, id: DeliveryId) {
  @manager.send(Server.verdicts.confirm(Seen.of(@proposal(id))))
}

pub fn Garden.advance(self, buyer: Buyer) {
  @manager.send(Server.verdicts.send_advance(buyer.seen()))
}

// ## Counting days
// Sessions end after 30 days, so these scenes sign people in as they need them.

// It has one batch, SG-1, which is guaranteed at 85% and counted 28 to 84 days after it's sent.
pub fn dated_garden() -> Garden {
  manager = signed_in("manager")
  Garden { batch: add_dated_batch(manager, "SG-1"), manager }
}

// A buyer's name, and their nursery's delivery.
pub data Grower { name: Text, id: DeliveryId }

// Adds a nursery such as "a's nursery", invites its buyer, and sends them 1,000 seeds.
pub fn Garden.supply(self, name: Str, sent_on: Str = "2027-03-01") -> Grower {
  nursery = add_nursery(@manager, "{name}'s nursery")
  _ = invited(name, nursery_id: nursery)
  Grower { name, id: send_seeds(@manager, @batch, nursery, 1_000, sent_on) }
}

pub fn Grower.buyer(self) -> Buyer { Buyer { client: signed_in(@name), id: @id } }

pub fn Grower.page(self) -> BrowserTab { open_delivery(signed_in(@name), @id) }

// As in "2027-03-29 to 2027-05-24".
pub fn Grower.days(self) -> Text {
  window = @buyer().sees().window else return "none"
  "{date_of(window.first_day)} to {date_of(window.last_day)}"
}

pub fn Grower.correct(self, sent_on: Str, seeds: Seeds) {
  _ = signed_in("manager").send(correction(@buyer().sees(), seeds, sent_on))
}

pub fn Grower.extend(self, last_day: Str, by: Str = "manager") {
  signed_in(by).send(Server.deliveries.extend(@buyer().seen(), day(last_day)))
}

// On 26 May, A has claimed for 600, C has counted 950, and B has missed its count.
pub fn garden_with_missed_count() -> (Garden, Grower, Grower, Grower) {
  garden = dated_garden()
  (a, b, c) = (garden.supply("a"), garden.supply("b"), garden.supply("c"))
  skip_to("2027-04-01")
  a.buyer().reports(600)
  a.buyer().claims()
  c.buyer().reports(950)
  skip_to("2027-05-26")
  (Garden { ..garden, manager: signed_in("manager") }, a, b, c)
}

// ## Mail

// The day on which each of someone's reminders was sent, and the last day that it gave.
pub fn reminded(since: Checkpoint, name: Str) -> List<Text> {
  since.outgoing_calls("MAIL {name}@example.com").filter_map(mail => {
    last_day = try mail.header("subject").strip_prefix("Please report your count by ")
    sent = time.parse_http(mail.header("date").replace("+0000", "GMT"), Moment.epoch())
      else panic("it has no date")
    "{time.date(sent)}: {last_day}"
  })
}

// ## The page

pub fn open_delivery(client: TestClient, id: DeliveryId) -> BrowserTab {
  client.open_tab("/deliveries/{id.batch}/{id.nursery}")
}

// Who made each change, as the history on a delivery's screen has it.
pub fn authors(tab: BrowserTab) -> List<Text> {
  tab.texts(css(".history small")).map(it => Text(it.cut_text(" · ").0))
}
