// Sending half of a shortfall ahead of the verdict.
import calls { Seen }
import tasks
import test_tabs { BrowserTab, css }
import server/scenarios { Checkpoint, checkpoint, kill, start, wait }
import ../share/guarantee { Guarantee, Seedlings, Seeds, guaranteed }
import ./helpers {
  Buyer, Garden, Login, authors, correction, expected_lines, garden_with_claim,
  garden_with_missed_count, invited, mail_since, open_delivery, signed_in, skip_to, table_in,
}
import ./main { play, play_on }
import ./shown { Status }
import ./verdicts
import ./deliveries
import ./counts

with scenarios

const already_sent = "Seeds have already been sent in advance for this delivery."

// The batch went only to A and B, and A has claimed on 600. Al buys for A's nursery too.
fn garden_with_waiting_claim() -> (Garden, Buyer, Buyer) {
  garden = Garden()
  (a, b) = (garden.sell("a"), garden.sell("b"))
  _ = invited("al", nursery_id: a.id.nursery)
  a.reports(600)
  a.claims()
  (garden, a, b)
}

// Both of A's buyers have had this one mail, and B has had none.
fn expect_only_a_is_told(since: Checkpoint, subject: Str) {
  wait(1m)
  for name in ["a", "al"] {
    expect mail_since(since, to: name).map(it => it.subject) == [subject]
  }

  expect mail_since(since, to: "b").is_empty()
}

fn advances_in_history(buyer: Buyer) -> Int {
  buyer.client().send(Server.deliveries.one(buyer.id)).history.count(it => it.step is :advanced(_))
}

test "an advance is half of the shortfall, leaves the claim waiting, and is sent once" {
  play(() => {
    (garden, a, b) = garden_with_waiting_claim()
    (since, others_page) = (checkpoint(), b.client().send(Server.deliveries.one(b.id)))
    garden.advance(a)
    expect a.sees().advance?.seeds == 125 and a.sees().status is :waiting
    expect b.client().send(Server.deliveries.one(b.id)) == others_page
    expect_only_a_is_told(since, "Seeds have been sent in advance")
    expect mail_since(since, to: "a")[0].lines
      == expected_lines("Seeds have been sent in advance", a.id)

    expect garden.advance(a) fails e and e.message == already_sent
    kill()
    start([])
    expect garden.advance(a) fails e and e.message == already_sent
    expect_only_a_is_told(since, "Seeds have been sent in advance")
    expect advances_in_history(a) == 1
  })
}

test "only a manager sends an advance, and only on an open claim" {
  play(() => {
    (garden, ann, bo, _) = garden_with_claim()
    for other in [invited("di", :clerk).0, ann.client(), bo.client()] {
      expect other.send(Server.verdicts.send_advance(ann.seen())) fails e and e.kind is :forbidden
    }

    expect garden.advance(bo) fails e and e.message.starts_with("There's no open claim")
    garden.confirm(ann.id)
    expect garden.advance(ann) fails e and e.message == "This claim has already been confirmed."
    expect ann.sees().advance is none and bo.sees().advance is none
  })
}

test "an advance is refused from a screen that showed an earlier claim" {
  play(() => {
    (garden, a, _) = garden_with_waiting_claim()
    advancing = Server.verdicts.send_advance(a.seen())
    a.withdraws()
    a.reports(each(500, 600))
    a.claims()
    expect garden.manager().send(advancing) fails e and e.code == "changed_elsewhere"
    expect a.sees().advance is none
  })
}

test "if two managers send an advance at once, there's one, and one email for each buyer" {
  play(() => {
    (garden, a, _) = garden_with_waiting_claim()
    managers = [garden.manager(), invited("mo", :manager).0]
    (advancing, since) = (Server.verdicts.send_advance(a.seen()), checkpoint())
    simulate(only: [], () => {
      statuses = tasks.map_index(2, i => managers[i].post_call(advancing).status())
      expect statuses.count(status => status < 300) == 1
    })

    expect a.sees().advance?.seeds == 125 and advances_in_history(a) == 1
    expect_only_a_is_told(since, "Seeds have been sent in advance")
  })
}

test "an advance is sent once, even if the server crashes or its disk fails" {
  play(() => {
    (garden, a, _) = garden_with_waiting_claim()
    advancing = Server.verdicts.send_advance(a.seen())
    same_call = garden.manager().with_header("idempotency-key", "first-advance")
    _ = simulate(() => same_call.post_call(advancing))
    same_call.send(advancing)
    kill()
    start([])
    expect a.sees().advance?.seeds == 125 and advances_in_history(a) == 1
  })
}

// ## What's left to send

// The batch is sent to C as well, and B and C count this many each.
fn others_count(garden: Garden, b: Buyer, seedlings: Int) {
  for other in [b, garden.sell("c")] { other.reports(seedlings) }
}

// What the buyer's total, the overview's total and the overview's card each say is owed.
fn owed_on_pages(garden: Garden, buyer: Buyer) -> List<Text> {
  (home, overview) = (buyer.client().open_tab("/"), garden.manager().open_tab("/"))
  totals = [home.texts(css(".stats dd"))[0], overview.texts(css(".stats dd"))[2]]
  totals + overview.texts(css("#owed small:first-of-type"))
}

test "an advance comes off what's owed, and a clerk sends the rest" with test_tabs {
  play(() => {
    (garden, a, b) = garden_with_waiting_claim()
    garden.advance(a)
    expect owed_on_pages(garden, a) == ["0", "0"]
    others_count(garden, b, 700)
    expect a.sees().status is :ready
    garden.confirm(a.id)
    expect a.sees().verdict?.seeds == 250
    expect owed_on_pages(garden, a) == ["125", "125", "125 seeds owed"]
    (desk, nursery) = (open_delivery(invited("di", :clerk).0, a.id), a.page())
    for tab in [desk, nursery] {
      expect tab.texts(css(".verdict p"))
        == ["125 seeds owed", "250 seeds granted: 125 in advance, and 125 more."]
    }

    skip_to("2027-03-03")
    since = checkpoint()
    desk.click("Mark as sent")
    expect desk.is_visible("Has the rest, 125 seeds, gone to a's nursery?")
    desk.click("Yes, they're sent")
    expect_only_a_is_told(since, "Your replacements have been sent")
    expect nursery.is_visible("Replaced") and nursery.is_visible("250 seeds sent")
    expect nursery.is_visible("Confirmed on Mar 1, 2027. The rest was sent on Mar 3, 2027.")
    expect owed_on_pages(garden, a) == ["0", "0"]
  })
}

test "a claim that its advance covers is replaced as soon as it's confirmed" with test_tabs {
  play(() => {
    (garden, a, b) = garden_with_waiting_claim()
    garden.advance(a)
    others_count(garden, b, 900)
    wait(1m)
    since = checkpoint()
    garden.confirm(a.id)
    expect a.sees().verdict?.seeds == 125 and owed_on_pages(garden, a) == ["0", "0"]
    for tab in [open_delivery(garden.manager(), a.id), a.page()] {
      expect tab.is_visible("Replaced") and not tab.is_visible("Mark as sent")
      expect tab.texts(css(".verdict p"))
        == ["125 seeds sent", "125 seeds granted, which the advance covers."]
      expect tab.is_visible("Confirmed on Mar 1, 2027.")
    }

    expect garden.manager().send(Server.verdicts.mark_replaced(a.id)) fails e
      and e.message == "These replacements have already been sent."
    expect_only_a_is_told(since, "Your claim has been confirmed")
  })
}

test "an advance on a claim that's ready is rounded up, and the rest is what's left" {
  (count, advance, owed, status) = each((700, 76, 75, Status.owed), (850, 1, 0, Status.replaced))
  play(() => {
    garden = Garden()
    a = garden.sell("a", 1_001)
    others_count(garden, garden.sell("b"), 700)
    a.reports(count)
    a.claims()
    garden.advance(a)
    expect a.sees().advance?.seeds == advance and a.sees().status is :ready
    garden.confirm(a.id)
    expect a.sees().owed == owed and a.sees().status == status
  })
}

test "the largest delivery is replaced in two lots" {
  play(() => {
    garden = Garden()
    a = garden.sell("a", 10_000_000)
    others_count(garden, garden.sell("b"), 700)
    a.reports(0)
    a.claims()
    garden.advance(a)
    garden.confirm(a.id)
    expect a.sees().advance?.seeds == 4_250_000 and a.sees().owed == 4_250_000
  })
}

test "an advance outlasts its claim, and comes off the verdict on the next" {
  (others, granted, owed) = each((700, 350, 225), (900, 175, 50))
  is_sent_back = each(false, true)
  play(() => {
    (garden, a, b) = garden_with_waiting_claim()
    garden.advance(a)
    if is_sent_back {
      garden.manager().send(Server.verdicts.send_back(a.seen(), :recount))
    } else {
      a.withdraws()
    }

    a.reports(500)
    a.claims()
    expect garden.advance(a) fails e and e.message == already_sent
    others_count(garden, b, others)
    garden.confirm(a.id)
    expect a.sees().verdict?.seeds == granted and a.sees().owed == owed
  })
}

test "an advance changes no proposal, for its own nursery or another" {
  play(() => {
    // With Ann's 699 and Cy's 1,000, the others are one seedling short for Bo.
    (garden, ann, bo, _) = garden_with_claim(bo: 500, cy: 1_000)
    bo.claims()
    (own, other) = (garden.proposal(ann.id), garden.proposal(bo.id))
    garden.advance(ann)
    expect garden.proposal(ann.id).others == own.others and garden.proposal(bo.id) == other
    expect garden.manager().send(Server.verdicts.confirm(Seen.of(own))) fails e
      and e.code == "changed_elsewhere"
    for buyer in [ann, bo] { garden.confirm(buyer.id) }
    expect [ann, bo].map(it => it.sees().verdict?.seeds else 0) == [151, 350]
  })
}

// ## Replacements never exceed the shortfall

test "a count can't be corrected to a shortfall that's less than its advance" with test_tabs {
  play(() => {
    (garden, a, _) = garden_with_waiting_claim()
    garden.advance(a)
    a.withdraws()
    refusal = "A count above 725 would leave a shortfall of less than the 125 seeds sent in advance. If more came up, please get in touch with the garden."
    for count in [726, 850, 1_000] { expect a.reports(count) fails e and e.message == refusal }

    tab = a.page()
    tab.click("Correct the count")
    tab.type("Seedlings that came up", "726")
    tab.click("Report count")
    expect tab.has_text(css("dialog"), refusal)
    tab.type("Seedlings that came up", "725")
    tab.click("Report count")
    expect a.sees().shortfall == 125
  })
}

test "a count with an advance can't be taken back, so its delivery can't start afresh"
    with test_tabs {
  play(() => {
    (garden, a, _) = garden_with_waiting_claim()
    garden.advance(a)
    a.withdraws()
    expect a.page().texts(css(".count-correction button")) == ["Correct the count"]
    expect a.takes_count_back() fails e
      and e.message
        == "Seeds were sent in advance, so this count can be corrected but not taken back."
    expect garden.manager().send(Server.deliveries.remove(a.seen())) fails e and e.kind is :invalid
    expect a.sees().advance?.seeds == 125
  })
}

test "a verdict that grants less than the advance leaves nothing owed" with test_tabs {
  play(() => {
    (garden, a, b) = garden_with_waiting_claim()
    garden.advance(a)
    a.withdraws()
    a.reports(700)
    a.claims()
    others_count(garden, b, 900)
    garden.confirm(a.id)
    expect a.sees().status is :replaced and owed_on_pages(garden, a) == ["0", "0"]
    expect a.page().texts(css(".verdict p"))
      == ["125 seeds sent", "75 seeds granted, which the advance covers."]
  })
}

// ## Through the page

test "a manager is asked before half is sent, and then the pages say that it was" with test_tabs {
  play(() => {
    (garden, a, b) = garden_with_waiting_claim()
    (office, nursery) = (open_delivery(garden.manager(), a.id), a.page())
    desk = open_delivery(invited("di", :clerk).0, a.id)
    expect not desk.is_visible("Send half now") and not nursery.is_visible("Send half now")
    office.click("Send half now")
    office.click("Cancel")
    expect a.sees().advance is none

    office.click("Send half now")
    expect office.is_visible("Send 125 seeds to a's nursery in advance?")
    office.set_network(each(:ok, :lost_reply(1), :repeat(5s)))
    office.click("Send in advance")
    wait(45s)
    for tab in [office, desk, nursery] {
      expect tab.texts(css(".advance")) == ["125 seeds sent in advance on Mar 1, 2027."]
      expect tab.is_visible("Waiting for reports") and not tab.is_visible("Send half now")
      expect tab.count(css(".history p", text: "Sent 125 seeds in advance")) == 1
    }

    expect authors(nursery).last() == "Garden manager"
    expect nursery.is_visible("The 125 seeds sent in advance will come off either one.")
    expect garden.manager().open_tab("/").texts(css("#waiting small"))
      == ["Sent to too few nurseries to compare", "125 seeds sent in advance"]
    expect not b.page().has_text(css("main"), "advance")

    a.withdraws()
    expect a.page().is_visible("125 seeds sent in advance")
  })
}

test "the proposal and the question before confirming say what would be left" with test_tabs {
  (others, award, seeds, left) = each((700, "full", 250, "125"), (900, "half", 125, "none"))
  play(() => {
    (garden, a, b) = garden_with_waiting_claim()
    garden.advance(a)
    others_count(garden, b, others)
    office = garden.manager().open_tab("/")
    expect office.texts(css("#ready small"))
      == ["60.0% came up, 250 short", "125 seeds sent in advance"]
    office.click(css("#ready a"))
    expect office.is_visible(
      "Proposed: {award} replacement, {seeds} seeds, with {left} left to send"
    )
    office.click("Confirm {award} replacement")
    expect office.is_visible("Grant {seeds} seeds to a's nursery, with {left} left to send?")
    office.click("Grant")
    expect office.is_visible("125 seeds sent in advance")
    office.visit("/")
    expect office.texts(css("#owed small")).join(", ")
      == if left == "none" { "" } else { "125 seeds owed, 125 seeds sent in advance" }
  })
}

test "a claim that changes while the manager is being asked gets no advance unseen" with test_tabs {
  is_page_told = each(true, false)
  play(() => {
    (garden, ann, _, _) = garden_with_claim()
    office = open_delivery(garden.manager(), ann.id)
    office.click("Send half now")
    expect office.is_visible("Send 76 seeds to ann's nursery in advance?")
    if not is_page_told {
      office.set_network(:lost_reply(1_000), only: "POST /_calls/live", optional: true)
    }

    ann.withdraws()
    ann.reports(500)
    ann.claims()
    wait(15s)
    if office.is_visible("Send in advance") { office.click("Send in advance") }
    expect ann.sees().advance is none

    office.set_network(:ok)
    wait(1m)
    office.click("Send half now")
    expect office.is_visible("Send 175 seeds to ann's nursery in advance?")
    office.click("Send in advance")
    expect ann.sees().advance?.seeds == 175
  })
}

// ## What the screens say of an advance

// What the form for sending a claim back says, above its reasons.
fn send_back_form(office: BrowserTab) -> List<Text> {
  office.click("Send back")
  office.texts(css("dialog form > p"))
}

const can_correct = "Nothing is granted, and the buyer can correct their count and claim again."

test "a manager is told how high the count can go, and a claim that's sent back stays in sight"
    with test_tabs {
  play(() => {
    garden = Garden()
    (a, b) = (garden.sell("a"), garden.sell("b"))
    a.reports(0)
    a.claims()
    (office, overview) = (open_delivery(garden.manager(), a.id), garden.manager().open_tab("/"))
    office.click("Send half now")
    expect office.is_visible("Send 425 seeds to a's nursery in advance?")
    expect office.has_text(css("dialog"), "The buyer's count can then go no higher than 425.")
    office.click("Send in advance")
    expect send_back_form(office)
      == [can_correct, "With 425 seeds sent in advance, their count can go no higher than 425."]
    expect not overview.is_visible("Advances with no claim")
    office.click("Please count again.")
    office.click("Send it back")

    wait(5s)
    expect overview.texts(css("#unclaimed :is(h2, b, span span, small)")) == [
      "Advances with no claim",
      "a's nursery",
      "SG-1 · Deli × AVROS",
      "425 seeds sent in advance",
    ]
    office.visit("/batches/{garden.batch}")
    expect table_in(office).column("In advance") == ["425", "–"]
    office.visit("/nurseries/{a.id.nursery}")
    for tab in [office, a.client().open_tab("/")] {
      expect table_in(tab).column("In advance") == ["425"]
    }

    for tab in [b.client().open_tab("/"), b.page()] {
      expect not tab.screen().lower_ascii().contains("advance") and not tab.screen().contains("425")
    }

    expect a.reports(426) fails e and e.message.starts_with("A count above 425")
    a.reports(425)
    a.claims()
    wait(5s)
    expect not overview.is_visible("Advances with no claim")
  })
}

test "staff who try to change a delivery that has an advance aren't told to have its count taken back" {
  play(() => {
    (garden, a, _) = garden_with_waiting_claim()
    garden.advance(a)
    if each(false, true) { a.withdraws() }
    refusal = "The nursery has reported its count, and seeds were sent in advance, so this delivery can't be corrected or removed."
    expect garden.manager().send(Server.deliveries.remove(a.seen())) fails e
      and e.message == refusal
    expect garden.manager().send(correction(a.sees(), 900)) fails e and e.message == refusal
  })
}

test "a confirmed claim's row gives what was granted, and what was sent in advance" with test_tabs {
  play(() => {
    garden = Garden()
    a = garden.sell("a", 1_001)
    others_count(garden, garden.sell("b"), 700)
    a.reports(700)
    a.claims()
    office = open_delivery(garden.manager(), a.id)
    expect send_back_form(office) == [can_correct]
    office.click("Cancel")
    office.click("Send half now")
    expect office.is_visible("Send 76 seeds to a's nursery in advance?")
    expect office.has_text(css("dialog"), "no higher than 775.")
    office.click("Send in advance")
    garden.confirm(a.id)
    office.visit("/claims")
    expect table_in(office).column("Granted") == ["151"]
      and table_in(office).column("In advance") == ["76"]
    expect owed_on_pages(garden, a) == ["75", "75", "75 seeds owed"]
  })
}

test "once counting has closed, the form for sending back says so beside the limit" with test_tabs {
  play(() => {
    (garden, a, _, _) = garden_with_missed_count()
    garden.advance(a)
    expect send_back_form(open_delivery(garden.manager(), a.id)) == [
      "Nothing is granted, and the buyer can claim again.",
      "Counting has closed, so the buyer can't count again without more time.",
      "With 125 seeds sent in advance, their count can go no higher than 725.",
    ]
  })
}

// The number that ends the open dialog's sentence about how high the count can go.
fn limit_in_dialog(office: BrowserTab) -> Int {
  said = office.texts(css("dialog")).join("").cut_text("no higher than ").1 else panic("no limit")
  said.cut('.').0.replace(",", "").to_int() else panic("that isn't a number")
}

test "the limit that a manager is told is the highest count that the buyer can then report" (
  seeds: Seeds,
  guarantee: Guarantee,
  drawn_count: Seedlings,
) with test_tabs {
  set_time_limit(2m)
  play(() => {
    garden = Garden(guarantee: guarantee)
    a = garden.sell("a", seeds)
    a.reports(drawn_count % guaranteed(seeds, guarantee))
    a.claims()
    office = open_delivery(garden.manager(), a.id)
    office.click("Send half now")
    limit = limit_in_dialog(office)
    office.click("Send in advance")

    // The second form is for a claim on the highest count, whose half is no longer the advance.
    for _ in 0..2 {
      office.click("Send back")
      expect limit_in_dialog(office) == limit
      office.click("Please count again.")
      office.click("Send it back")
      expect a.reports(limit + 1) fails e and e.message.starts_with("A count above")
      a.reports(limit)
      a.claims()
      office.reload()
    }
  })
}

type Sequel = withdraw | send_back | recount | make_claim | others_count | confirm | replace

fn Sequel.attempt(self, garden: Garden, a: Buyer, others: [Buyer]) {
  match self {
    :withdraw => a.withdraws()
    :send_back => garden.manager().send(Server.verdicts.send_back(a.seen(), :recount))
    :recount => a.reports(500)
    :make_claim => a.claims()
    :others_count => for other in others { other.reports(700) }
    :confirm => garden.confirm(a.id)
    :replace => garden.manager().send(Server.verdicts.mark_replaced(a.id))
  }
}

test "whatever follows an advance, it's in each of its rows, and on the overview until it's settled" (
  sequels: [Sequel; 6],
) with test_tabs {
  set_time_limit(5m)
  play(() => {
    (garden, a, b) = garden_with_waiting_claim()
    others = [b, garden.sell("c")]
    garden.advance(a)
    (office, nursery) = (garden.manager().open_tab("/"), a.client().open_tab("/"))
    for sequel in sequels {
      sequel.attempt(garden, a, others) catch _ { continue }
      status = a.sees().status
      office.visit("/")
      expect office.count(css("small", text: "125 seeds sent in advance"))
        == if status is :replaced { 0 } else { 1 }
      expect office.is_visible("Advances with no claim") == (status is :short)

      office.visit("/batches/{garden.batch}")
      expect table_in(office).column("In advance") == ["125", "–", "–"]
      office.visit("/nurseries/{a.id.nursery}")
      nursery.reload()
      for tab in [office, nursery] { expect table_in(tab).column("In advance") == ["125"] }
      office.visit("/claims")
      expect table_in(office).column("In advance").join("")
        == if status is :short { "" } else { "125" }
    }
  })
}

test "staff are told to have a count taken back just when its buyer could do that" (
  has_advance: Bool,
  sequels: [Sequel; 4],
) {
  set_time_limit(2m)
  play(() => {
    (garden, a, b) = garden_with_waiting_claim()
    others = [b, garden.sell("c")]
    if has_advance { garden.advance(a) }
    for sequel in [Sequel.others_count][..] + sequels[..] {
      sequel.attempt(garden, a, others) catch _ {}
    }

    refusal = garden.manager().post_call(Server.deliveries.remove(a.seen())).text_at("message")
    a.withdraws() catch _ {}
    is_taken_back = a.client().post_call(Server.counts.take_back(a.seen())).status() < 300
    expect refusal.contains("take it back") == is_taken_back
  })
}

// ## Data from before advances

// The last build without advances saved these in a scene. A is owed 250 seeds on SG-1, and B's
// claim on SG-2 is waiting on a count of 600.
const old_log: [u8] = embed "before_advances/state.0"
const old_spare_log: [u8] = embed "before_advances/state.1"

test "a claim that was saved before advances has none, and can be sent one" with test_tabs {
  play_on([("data/state.0", old_log), ("data/state.1", old_spare_log)], () => {
    skip_to("2027-03-02")
    [waiting, owed] =
      signed_in("manager").send(Server.verdicts.claims()) else panic("two claims were saved")
    expect owed.advance is none and waiting.advance is none and waiting.status is :waiting

    garden = Garden { login: Login("manager"), batch: waiting.figures.id.batch }
    b = Buyer { login: Login("b"), id: waiting.figures.id }
    garden.advance(b)
    kill()
    start([])
    expect b.sees().advance?.seeds == 125 and b.sees().status is :waiting
    a = Buyer { login: Login("a"), id: owed.figures.id }
    expect owed_on_pages(garden, a) == ["250", "250", "250 seeds owed"]
  })
}
