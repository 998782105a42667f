// What scenes share. A helper that only one file's tests use stays in that file.
//
// `Server.FILE.NAME(…)` makes the call that the page would. A client's `send` sends it and returns
// the result, or fails as it would on the page. `post_call` returns the whole reply.
import calls { Edit, ExportCall, Seen }
import test_tabs { BrowserTab, css }
import time
import server/scenarios {
  Checkpoint, OutgoingCall, TestClient, anonymous, as_user, becomes_true, checkpoint, move_clock,
  wait,
}
import ../share/counting { DaysAfterSending, date_of }
import ../share/guarantee { Guarantee, Seedlings, Seeds }
import ./account
import ./batches { BatchDetails }
import ./claims
import ./counts
import ./deliveries { Correction, Sending }
import ./delivery { DeliveryId }
import ./nurseries { NurseryDetails }
import ./people
import ./reset
import ./roles { Role }
import ./shown { Figures, ShownDelivery }
import ./state { BatchCode, Name }
import ./verdicts { Proposal }

// ## Time

pub fn day(text: Str) -> time.Date { time.Date.parse(text) else panic("that isn't a date") }

fn scene_time() -> Moment { Moment.from_ms(checkpoint().at) }

// Moves the clock to a time in UTC, and gives the server's jobs a moment.
pub fn skip_to(date: Str, at: Str = "12:00") {
  wanted = time.parse("{date}T{at}:00Z") else panic("that isn't a time")
  move_clock(wanted - scene_time())
  wait(5s)
}

// ## People

// The settings in `play` add a manager, who is `signed_in("manager")`.
pub fn signed_in(name: Str) -> TestClient {
  signing_in = Server.account.sign_in("{name}@example.com", "a-password")
  as_user(name).with_login(anonymous().post_call(signing_in))
}

// Someone who stays signed in, however far a scene moves the clock.
pub data Login { name: Text, first_client: TestClient, at: Moment }

pub fn Login.new(name: Str) -> Login {
  Login { name, first_client: signed_in(name), at: scene_time() }
}

// A session ends after 30 days, so this signs them in again well before that.
fn Login.client(self) -> TestClient {
  if scene_time() - @at < 24h * 7 { @first_client } else { signed_in(@name) }
}

pub fn sign_in_by_form(tab: BrowserTab, name: Str, password: Str) {
  tab.type("Email", "{name}@example.com")
  tab.type("Password", password)
  tab.click("Sign in")
}

// Returns someone whom the manager has invited, and their account's id. Unless a buyer is given a
// nursery, they get a new one that's named after them.
pub fn invited(name: Str, role: Role = :buyer, nursery_id: Text? = none) -> (TestClient, Text) {
  (manager, since) = (signed_in("manager"), checkpoint())
  workplace = if role is :buyer and nursery_id is none {
    some(add_nursery(manager, "{name}'s nursery"))
  } else {
    nursery_id
  }

  manager.send(Server.people.invite(role, workplace, name, "{name}@example.com"))
  anonymous().send(Server.reset.set_password(mailed_code(name, since), "a-password"))
  (signed_in(name), id_of(manager, name))
}

pub fn id_of(staff: TestClient, name: Str) -> Text {
  everyone = staff.send(Server.people.list())
  copy (everyone.first_where(it => it.email == "{name}@example.com") else panic("not listed")).id
}

// Whether they can sign in, after trying their link and then a password reset.
pub fn gets_in(name: Str, code: Str) -> Bool {
  _ = anonymous().post_call(Server.reset.set_password(code, "a-password"))
  wait(11m)  // A reset isn't mailed within ten minutes of the last link.
  since = checkpoint()
  anonymous().send(Server.reset.send_link("{name}@example.com"))
  wait(20s)
  if not mail_since(since, to: name).is_empty() {
    anonymous().send(Server.reset.set_password(mailed_code(name, since), "a-password"))
  }

  anonymous().post_call(Server.account.sign_in("{name}@example.com", "a-password")).status() < 300
}

// ## The garden's records

pub fn add_batch(staff: TestClient, code: BatchCode, guarantee: Guarantee = 85) -> Text {
  staff.send(Server.batches.add(BatchDetails { code, variety: "Deli × AVROS", guarantee }))
}

pub fn add_dated_batch(
  staff: TestClient,
  code: BatchCode,
  first_day: DaysAfterSending = 28,
  last_day: DaysAfterSending = 84,
) -> Text {
  staff.send(Server.batches.add(BatchDetails {
    code,
    variety: "Deli × AVROS",
    guarantee: 85,
    first_day,
    last_day,
  }))
}

pub fn add_nursery(staff: TestClient, name: Name) -> Text {
  staff.send(Server.nurseries.add(NurseryDetails { name, region: "" }))
}

pub fn send_seeds(
  staff: TestClient,
  batch: Str,
  nursery: Str,
  seeds: Seeds,
  sent_on: Str = "2027-01-04",
) -> DeliveryId {
  staff.send(Server.deliveries.record(batch, nursery, Sending { seeds, sent_on: day(sent_on) }))
  DeliveryId { batch, nursery }
}

// What the form for correcting sends, from a screen that shows this.
pub fn correction(
  seen: ShownDelivery,
  seeds: Seeds,
  sent_on: Str? = none,
) -> ExportCall<Correction> {
  Figures { id, revision, .. } = seen.figures
  was = Correction { revision, seeds: seen.figures.seeds, sent_on: seen.sent_on }
  typed = Correction { revision, seeds, sent_on: sent_on.map(it => day(it)) else was.sent_on }
  Server.deliveries.correct(id, Edit.of(was, typed))
}

// ## A garden and its buyers

// The manager, the batch that `sell` sends, and the day that it's sent on unless a scene says.
pub data Garden { login: Login, batch: Text, sent_on: Text = "2027-01-04" }

// It has one batch, which can be counted on any day.
pub fn Garden.new(code: BatchCode = "SG-1", guarantee: Guarantee = 85) -> Garden {
  login = Login("manager")
  Garden { batch: add_batch(login.client(), code, guarantee), login }
}

// It has one batch, SG-1, which is guaranteed at 85% and has these counting days. Its seed is sent
// on the day that a scene starts.
pub fn dated_garden(first_day: DaysAfterSending = 28, last_day: DaysAfterSending = 84) -> Garden {
  login = Login("manager")
  batch = add_dated_batch(login.client(), "SG-1", first_day, last_day)
  Garden { login, batch, sent_on: "2027-03-01" }
}

pub fn Garden.manager(self) -> TestClient { @login.client() }

// Adds a nursery such as "ann's nursery", invites its buyer, and sends them seed.
pub fn Garden.sell(self, name: Str, seeds: Seeds = 1_000, sent_on: Str? = none) -> Buyer {
  nursery = add_nursery(@manager(), "{name}'s nursery")
  login = Login { name, first_client: invited(name, nursery_id: nursery).0, at: scene_time() }
  Buyer { login, id: send_seeds(@manager(), @batch, nursery, seeds, sent_on else @sent_on) }
}

pub fn Garden.proposal(self, id: DeliveryId) -> Proposal {
  @manager().send(Server.verdicts.review(id)).proposal
}

pub fn Garden.confirm(self, id: DeliveryId) {
  @manager().send(Server.verdicts.confirm(Seen.of(@proposal(id))))
}

pub fn Garden.advance(self, buyer: Buyer) {
  @manager().send(Server.verdicts.send_advance(buyer.seen()))
}

// A buyer, and one of their nursery's deliveries.
pub data Buyer { login: Login, id: DeliveryId }

pub fn Buyer.client(self) -> TestClient { @login.client() }

pub fn Buyer.page(self) -> BrowserTab { open_delivery(@client(), @id) }

pub fn Buyer.sees(self) -> ShownDelivery { @client().send(Server.deliveries.one(@id)).delivery }

pub fn Buyer.seen(self) -> Seen<Figures> { Seen.of(@sees().figures) }

// As in "2027-03-29 to 2027-05-24".
pub fn Buyer.days(self) -> Text {
  window = @sees().window else return "none"
  "{date_of(window.first_day)} to {date_of(window.last_day)}"
}

pub fn Buyer.reports(self, seedlings: Seedlings) {
  @client().send(Server.counts.report(@seen(), seedlings))
}

pub fn Buyer.takes_count_back(self) { @client().send(Server.counts.take_back(@seen())) }

pub fn Buyer.claims(self) { @client().send(Server.claims.make(@seen(), "")) }

pub fn Buyer.withdraws(self) { @client().send(Server.claims.withdraw(@seen())) }

// The manager corrects their delivery.
pub fn Buyer.gets_correction(self, sent_on: Str, seeds: Seeds) {
  _ = signed_in("manager").send(correction(@sees(), seeds, sent_on))
}

pub fn Buyer.gets_more_time(self, last_day: Str, by: Str = "manager") {
  signed_in(by).send(Server.deliveries.extend(@seen(), day(last_day)))
}

// Ann has claimed for 699 seedlings, which is 151 short. Bo and Cy have reported these counts. Each
// was sent 1,000 seeds.
pub fn garden_with_claim(
  bo: Seedlings = 500,
  cy: Seedlings = 500,
) -> (Garden, Buyer, Buyer, Buyer) {
  garden = Garden()
  buyers = ["ann", "bo", "cy"].map(name => garden.sell(name))
  for i, count in [699, bo, cy] { buyers[i].reports(count) }
  buyers[0].claims()
  (garden, buyers[0], buyers[1], buyers[2])
}

// On 26 May, A has claimed for 600, C has counted 950, and B has missed its count.
pub fn garden_with_missed_count() -> (Garden, Buyer, Buyer, Buyer) {
  garden = dated_garden()
  (a, b, c) = (garden.sell("a"), garden.sell("b"), garden.sell("c"))
  skip_to("2027-04-01")
  a.reports(600)
  a.claims()
  c.reports(950)
  skip_to("2027-05-26")
  (garden, a, b, c)
}

// ## Mail

pub data Mail { to: Text, subject: Text, lines: List<Text>, sent_on: time.Date, message_id: Text }

fn Mail.new(call: OutgoingCall) -> Mail {
  sent = time.parse_http(call.header("date").replace("+0000", "GMT"), Moment.epoch())
    else panic("it has no date")
  Mail {
    to: call.header("to"),
    subject: call.header("subject"),
    lines: call.body.lines().map(line => Text(line)),
    sent_on: time.date(sent),
    message_id: call.header("message-id"),
  }
}

// What the relay has taken for someone, or with no name for anyone. The oldest is first, and this
// doesn't wait for any that's on its way.
pub fn mail_since(since: Checkpoint, to: Str? = none) -> List<Mail> {
  prefix: Text = if to is some(name) { "MAIL {name.lower_ascii()}@example.com" } else { "MAIL" }
  since.outgoing_calls(prefix).map(call => Mail(call))
}

// Waits for a mail to them, and returns the code in the newest one's link.
pub fn mailed_code(name: Str, since: Checkpoint) -> Text {
  expect becomes_true(20s, () => not mail_since(since, to: name).is_empty())
  newest = copy mail_since(since, to: name).last() else panic("one has come")
  Text(newest.lines[0].cut('#').1 else panic("it has no link"))
}

// The day on which each of someone's reminders was sent, and the last day that it gave.
pub fn reminded(since: Checkpoint, name: Str) -> List<Text> {
  mail_since(since, to: name).filter_map(mail => {
    "{mail.sent_on}: {try mail.subject.strip_prefix("Please report your count by ")}"
  })
}

// The whole of what a mail about a delivery of SG-1 should say.
pub fn expected_lines(subject: Str, id: DeliveryId) -> List<Text> {
  [
    "{subject}, for batch SG-1.",
    "",
    "The details are here:",
    "https://app.example/deliveries/{id.batch}/{id.nursery}",
  ]
}

// ## The page

pub fn open_delivery(client: TestClient, id: DeliveryId) -> BrowserTab {
  client.open_tab("/deliveries/{id.batch}/{id.nursery}")
}

// Who made each change, as the history on a delivery's screen has it.
pub fn authors(tab: BrowserTab) -> List<Text> {
  tab.texts(css(".history small")).map(it => Text(it.cut_text(" · ").0))
}

// The text in the one table on a screen.
pub data ShownTable { headings: List<Text>, rows: List<List<Text>> }

pub fn table_in(tab: BrowserTab) -> ShownTable {
  (headings, cells) = (tab.texts(css("thead th")), tab.texts(css("tbody td")))
  if cells.is_empty() { return ShownTable { headings, rows: [] } }
  ShownTable { rows: cells.chunks(headings.size).map(row => row.list()), headings }
}

// Each row, as in "SG-1 | Mar 1, 2027 | 1,000".
pub fn ShownTable.lines(self) -> List<Text> { @rows.map(row => row.join(" | ")) }

// The cells under a heading. There are none if it has no such column.
pub fn ShownTable.column(self, heading: Str) -> List<Text> {
  position = @headings.find(heading) else return []
  @rows.map(row => row[position])
}
