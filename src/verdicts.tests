import tasks
import test_tabs { BrowserTab, css }
import server/scenarios { TestClient, kill, start, wait }
import ../share/guarantee { Award }
import ./deliveries
import ./helpers {
  Buyer, Garden, add_batch, authors, dated_garden, garden_with_claim, invited, open_delivery,
  send_seeds, signed_in, skip_to,
}
import ./main { play }
import ./claims

with scenarios

test "a batch that did poorly elsewhere is replaced in full, and otherwise by half" {
  (cy_count, award, owed) = each((799, Award.full, 151), (800, Award.half, 76))
  play(() => {
    (garden, ann, _, _) = garden_with_claim(bo: 900, cy: cy_count)
    expect ann.sees().verdict is none
    garden.confirm(ann.id)
    expect ann.sees().status is :owed
    expect ann.sees().verdict is some(it) and it.award == award and it.seeds == owed
  })
}

test "a claim waits, whatever its own nursery and other batches have reported" {
  play(() => {
    garden = Garden()
    (ann, bo, cy) = (garden.sell("ann"), garden.sell("bo"), garden.sell("cy"))
    other_batch = add_batch(garden.manager(), "SG-2")
    Buyer { ..cy, id: send_seeds(garden.manager(), other_batch, cy.id.nursery, 1_000) }.reports(0)
    bo.reports(0)
    ann.reports(0)
    ann.claims()
    expect ann.sees().status is :waiting
    expect garden.confirm(ann.id) fails e
      and e.message == "Too few other nurseries have reported on this batch."
  })
}

test "only a manager confirms, only an open claim, and only the award that's proposed" {
  play(() => {
    (garden, ann, bo, _) = garden_with_claim(bo: 800, cy: 1_000)
    proposal = garden.proposal(ann.id)
    for other in [invited("di", :clerk).0, ann.client(), bo.client()] {
      expect other.send(Server.verdicts.confirm(Seen.of(proposal))) fails e and e.kind is :forbidden
    }

    expect ann.client().send(Server.verdicts.review(ann.id)) fails e and e.kind is :forbidden
    expect garden.confirm(bo.id) fails e and e.message.starts_with("There's no open claim")
    forged = Proposal { ..proposal, others: Comparison { ..proposal.others, award: :full } }
    expect garden.manager().send(Server.verdicts.confirm(Seen.of(forged))) fails e
      and e.code == "changed_elsewhere"
  })
}

test "a verdict is final, and keeps the counts that it was reached on" {
  play(() => {
    (garden, ann, bo, _) = garden_with_claim(bo: 500, cy: 500)
    garden.confirm(ann.id)
    (verdict, review) = (ann.sees().verdict, garden.manager().send(Server.verdicts.review(ann.id)))
    bo.reports(1_000)
    garden.sell("di", 90_000).reports(90_000)

    expect garden.confirm(ann.id) fails e and e.message == "This claim has already been confirmed."
    expect ann.withdraws() fails e and e.message == "This claim has already been confirmed."
    expect ann.reports(0) fails e
      and e.message == "Replacements were granted on this count, so it can't change."
    expect ann.claims() fails e and e.message.contains("already been claimed")
    expect ann.sees().verdict == verdict
    later = garden.manager().send(Server.verdicts.review(ann.id))
    expect Review { ..later, changes: [] } == review
    expect later.changes.map(it => it.name) == ["bo's nursery"]
  })
}

test "of two managers who confirm while the buyer withdraws, just one gets their way" {
  play(() => {
    (garden, ann, _, _) = garden_with_claim(bo: 500, cy: 500)
    confirming = Server.verdicts.confirm(Seen.of(garden.proposal(ann.id)))
    people = [garden.manager(), invited("mo", :manager).0, ann.client()]
    calls_made = [confirming, confirming, Server.claims.withdraw(ann.seen())]
    simulate(only: [], () => {
      statuses = tasks.map_index(3, i => people[i].post_call(calls_made[i]).status())
      expect statuses.count(status => status < 300) == 1
      expect ann.sees().status == if statuses[2] < 300 { :short } else { :owed }
    })
  })
}

test "replacements are granted once, even if the server crashes or its disk fails" {
  play(() => {
    (garden, ann, _, _) = garden_with_claim(bo: 500, cy: 500)
    confirming = Server.verdicts.confirm(Seen.of(garden.proposal(ann.id)))
    same_call = garden.manager().with_header("idempotency-key", "first-verdict")
    _ = simulate(() => same_call.post_call(confirming))
    same_call.send(confirming)
    kill()
    start([])
    page = ann.client().send(Server.deliveries.one(ann.id))
    expect page.delivery.verdict?.seeds == 151
    expect page.history.count(event => event.step is :confirmed(_)) == 1
  })
}

// ## Through the page

test "a manager reads the comparison and confirms, and the buyer sees the verdict" with test_tabs {
  play(() => {
    (garden, ann, _, _) = garden_with_claim(bo: 500, cy: 700)
    garden.sell("di", 8_000).reports(7_400)
    (office, nursery) = (open_delivery(garden.manager(), ann.id), ann.page())
    expect office.is_visible("Proposed: half replacement, 76 seeds")
    expect office.texts(css(".reason")) == [
      "At the 3 other nurseries, 86.0% came up. That meets the guarantee, so the loss is shared.",
    ]
    expect office.texts(css(".result .name"))[..3]
      == ["ann's nursery", "The others, combined", "di's nursery"]
    expect office.texts(css(".result .figure"))[..3]
      == ["69.9% 699 of 1,000", "86.0% 8,600 of 10,000", "92.5% 7,400 of 8,000"]
    expect office.texts(css(".below b")).sorted() == ["50.0%", "69.9%", "70.0%"]
    expect office.attribute(css(".result:nth-of-type(1) .bar"), "style") is some(style)
      and style.contains("69.9%")
    expect office.attribute(css(".result:nth-of-type(1) .line"), "style") is some(line)
      and line.contains("85%")

    office.click("Confirm half replacement")
    expect office.is_visible("Grant 76 seeds to ann's nursery?")
    office.set_network(each(:ok, :lost_reply(1), :repeat(5s)))
    office.click("Grant")
    wait(45s)
    for tab in [office, nursery] {
      expect tab.is_visible("Half replacement") and tab.is_visible("76 seeds owed")
      expect tab.has_text(css(".reason"), "So the garden replaces half of the shortfall of 151.")
      expect tab.count(css(".history p", text: "Confirmed half replacement")) == 1
    }

    expect authors(nursery) == ["Garden manager", "ann", "ann", "Garden manager"]
    (manager, buyer) = ("Garden manager (manager@example.com)", "ann (ann@example.com)")
    expect authors(office) == [manager, buyer, buyer, manager]

    received = nursery.received_text()
    expect not received.contains("di's nursery") and not received.contains("\"seedlings\":7400")
  })
}

test "a verdict that changes while the manager is deciding isn't granted unseen" with test_tabs {
  play(() => {
    (garden, ann, bo, _) = garden_with_claim(bo: 900, cy: 900)
    office = open_delivery(garden.manager(), ann.id)
    office.click("Confirm half replacement")
    bo.reports(90)
    wait(15s)
    office.click("Grant")
    expect ann.sees().verdict is none

    expect office.texts(css(".reason")) == [
      "At the 2 other nurseries, 49.5% came up. That's below the guarantee too, so the seed is to blame.",
    ]
    office.click("Confirm full replacement")
    office.click("Grant")
    expect office.has_text(css(".reason"), "So the garden replaces the whole shortfall of 151.")
    expect office.is_visible("Full replacement") and office.is_visible("151 seeds owed")
  })
}

// Opens the one claim that's ready, on a line so poor that the delivery has come, its comparison is
// still on its way, and no news of other changes gets through.
fn open_on_a_poor_line(garden: Garden) -> BrowserTab {
  office = garden.manager().open_tab("/")
  office.set_network(:late_request(1500ms), only: "POST /_calls/verdicts/review")
  office.click(css("#ready a"))
  office.set_network(:lost_reply(1_000), only: "POST /_calls/live", optional: true)
  office
}

fn claim_again(buyer: Buyer, seedlings: Int) {
  buyer.withdraws()
  buyer.reports(seedlings)
  buyer.claims()
}

test "a claim that grows while its screen loads isn't proposed at its old size" with test_tabs {
  play(() => {
    (garden, ann, _, _) = garden_with_claim()
    office = open_on_a_poor_line(garden)
    claim_again(ann, 0)
    wait(1500ms)
    expect not office.is_visible("Proposed: full replacement, 151 seeds")
    office.set_network(:ok)
    wait(1m)
    expect office.is_visible("Proposed: full replacement, 850 seeds")
  })
}

type Meanwhile = claimant_recounts | other_recounts
type Stage = loading | reading | asked

test "the seeds that are granted are those that the manager was asked about" with test_tabs {
  (meanwhile, stage) = (each(Meanwhile.all), each(Stage.all))
  play(() => {
    (garden, ann, bo, _) = garden_with_claim(bo: 900, cy: 900)
    office = open_on_a_poor_line(garden)
    var asked = List<Text>()
    for now in Stage.all {
      if now == stage {
        if meanwhile is :claimant_recounts { claim_again(ann, 100) } else { bo.reports(0) }
      }

      if now is :loading { wait(1500ms) } else { asked.extend(press_on(office)) }
    }

    office.set_network(:ok)
    for _ in 0..4 {
      wait(1m)
      asked.extend(press_on(office))
    }

    granted = ann.sees().verdict?.seeds else panic("it was never confirmed")
    expect asked.last() == "Grant {granted} seeds to ann's nursery?"
  })
}

// Presses Grant or Confirm, if either is there. Returns the question that Grant answered.
fn press_on(office: BrowserTab) -> List<Text> {
  (asked, confirm) = (office.texts(css("dialog h2")), css(".next-step button.primary"))
  if not asked.is_empty() {
    office.click("Grant")
  } else if office.texts(confirm).any(label => label.starts_with("Confirm")) {
    office.click(confirm)
  }

  asked
}

test "there's no Confirm for a clerk, or while a claim waits" with test_tabs {
  play(() => {
    (garden, ann, bo, _) = garden_with_claim()
    desk = open_delivery(invited("di", :clerk).0, ann.id)
    expect desk.is_visible("A manager has to confirm this.")
      and desk.count(css(".next-step button")) == 0
    bo.takes_count_back()
    office = open_delivery(garden.manager(), ann.id)
    expect office.has_text(css(".reason"), "Reports from other nurseries so far: 1 of the 2")
    expect not office.has_text(css("main"), "Confirm")
  })
}

test "a manager sends a claim back, and the buyer reads why and claims again" with test_tabs {
  play(() => {
    (garden, ann, _, _) = garden_with_claim()
    sending_back = Server.verdicts.send_back(ann.seen(), :recount)
    expect invited("di", :clerk).0.send(sending_back) fails e and e.kind is :forbidden
    office = open_delivery(garden.manager(), ann.id)
    office.click("Send back")
    office.click("It's too early to count.")
    office.click("Send it back")

    nursery = ann.page()
    expect nursery.has_text(
      css(".alert"),
      "The garden sent your claim back. It's too early to count.",
    )
    ann.reports(800)
    ann.claims()
    expect garden.manager().send(sending_back) fails e and e.code == "changed_elsewhere"
    garden.confirm(ann.id)
    expect ann.sees().verdict?.seeds == 50
    expect garden.manager().send(sending_back) fails e
      and e.message == "This claim has already been confirmed."
  })
}

test "after the last day, sending back warns that a recount needs more time, and an advance can go"
    with test_tabs {
  play(() => {
    a = dated_garden().sell("a")
    skip_to("2027-05-24", "23:59")
    a.reports(600)
    a.claims()
    office = open_delivery(signed_in("manager"), a.id)
    office.click("Send back")
    expect office.texts(css("dialog p"))
      == ["Nothing is granted, and the buyer can correct their count and claim again."]

    skip_to("2027-05-25", "00:00")
    expect office.texts(css("dialog p")) == [
      "Nothing is granted, and the buyer can claim again.",
      "Counting has closed, so the buyer can't count again without more time.",
    ]
    office.click("Cancel")
    office.click("Send half now")
    office.click("Send in advance")
    expect office.texts(css(".advance")) == ["125 seeds sent in advance on May 25, 2027."]

    office.close()
    a.gets_more_time("2027-05-25")
    reopened = open_delivery(signed_in("manager"), a.id)
    reopened.click("Send back")
    expect not reopened.has_text(css("dialog"), "more time")
  })
}

test "a clerk marks replacements as sent, once, and only after they're granted" with test_tabs {
  play(() => {
    (garden, ann, _, _) = garden_with_claim()
    (clerk, marking) = (invited("di", :clerk).0, Server.verdicts.mark_replaced(ann.id))
    expect clerk.send(marking) fails e
      and e.message == "No replacements have been granted for this delivery."
    garden.confirm(ann.id)
    expect ann.client().send(marking) fails e and e.kind is :forbidden

    wait(48h)
    desk = open_delivery(clerk, ann.id)
    desk.click("Mark as sent")
    desk.click("Yes, they're sent")
    expect clerk.send(marking) fails e and e.message == "These replacements have already been sent."
    nursery = ann.page()
    expect nursery.is_visible("151 seeds sent")
    expect nursery.has_text(css("main"), "Confirmed on Mar 1, 2027. Sent on Mar 3, 2027.")
  })
}

// ## Reports that change after a verdict

const mark = "Reports changed since"

// Whether the mark is on the overview, and in the list of claims.
fn marks(staff: TestClient) -> List<Bool> {
  ["/", "/claims"].map(address => staff.open_tab(address).has_text(css("main"), mark))
}

fn changes_shown(staff: TestClient, id: DeliveryId) -> List<Text> {
  open_delivery(staff, id).texts(css(".changed-reports li"))
}

test "staff see that a count was changed after a verdict rested on it, and buyers don't"
    with test_tabs {
  play(() => {
    garden = Garden()
    (a, b, c, d) = (garden.sell("a"), garden.sell("b"), garden.sell("c"), garden.sell("d"))
    clerk = invited("clerk", :clerk).0
    for (buyer, count) in [(a, 600), (b, 0), (c, 950)] { buyer.reports(count) }
    a.claims()
    garden.confirm(a.id)
    granted = a.sees()
    expect granted.verdict?.seeds == 250
    d.reports(900)
    expect marks(clerk) == [false, false]

    b.reports(950)
    expect b.sees().status is :met and a.sees() == granted
    expect marks(clerk) == [true, true] and marks(garden.manager()) == [true, true]
    expect changes_shown(clerk, a.id) == ["b's nursery had 0 of 1,000, and now has 950 of 1,000."]
    for buyer in [a, b] {
      for tab in [buyer.client().open_tab("/"), buyer.page()] {
        expect not tab.screen().contains(mark)
      }
    }

    b.reports(0)
    expect marks(clerk) == [false, false] and changes_shown(clerk, a.id).is_empty()
    clerk.send(Server.verdicts.mark_replaced(a.id))
    c.takes_count_back()
    expect marks(clerk) == [false, true]
    expect changes_shown(clerk, a.id) == ["c's nursery had 950 of 1,000, and now has no count."]
  })
}

test "a report has also changed if its seeds have, or if its delivery was removed" with test_tabs {
  play(() => {
    (garden, ann, bo, cy) = garden_with_claim(bo: 500, cy: 600)
    garden.confirm(ann.id)
    for buyer in [bo, cy] {
      buyer.takes_count_back()
      garden.manager().send(Server.deliveries.remove(buyer.seen()))
    }

    _ = send_seeds(garden.manager(), garden.batch, bo.id.nursery, 550)
    bo.reports(500)
    expect changes_shown(garden.manager(), ann.id) == [
      "bo's nursery had 500 of 1,000, and now has 500 of 550.",
      "cy's nursery had 600 of 1,000, and now has no count.",
    ]
  })
}

// ## Counts still to come

const warning = "Counts still to come could change this"

// On 1 April, A has claimed for 600, B and C have counted 775 each, and D hasn't counted.
fn garden_with_count_to_come() -> (Garden, List<Buyer>) {
  garden = dated_garden()
  buyers = ["a", "b", "c", "d"].map(name => garden.sell(name))
  skip_to("2027-04-01")
  for i, count in [600, 775, 775] { buyers[i].reports(count) }
  buyers[0].claims()
  (garden, buyers)
}

// What a manager is shown of a claim, both on its page and when they're asked to confirm it.
fn expect_outlook(id: DeliveryId, award: Str, to_come: Str, has_warning: Bool) {
  tab = open_delivery(signed_in("manager"), id)
  expect tab.is_visible("Seeds still to be counted at the other nurseries: {to_come}")
  expect tab.has_text(css(".next-step"), warning) == has_warning
  tab.click("Confirm {award} replacement")
  expect tab.has_text(css("dialog"), warning) == has_warning
  tab.close()
}

test "staff are warned while counts still to come could change a proposal" with test_tabs {
  play(() => {
    (_, buyers) = garden_with_count_to_come()
    [a, b, c, _] = buyers else panic("there are four")
    expect_outlook(a.id, "full", "1,000", true)
    c.reports(774)
    expect_outlook(a.id, "full", "1,000", false)
    for other in [b, c] { other.reports(900) }
    expect_outlook(a.id, "half", "1,000", true)
    expect open_delivery(invited("di", :clerk).0, a.id).has_text(css(".next-step"), warning)
    for buyer in buyers {
      screen = buyer.page().screen()
      expect not screen.contains("still to")
    }

    skip_to("2027-05-24", "23:59")
    expect_outlook(a.id, "half", "1,000", true)
    skip_to("2027-05-25", "00:00")
    expect_outlook(a.id, "half", "0", false)
  })
}

test "seeds that are too early to count are still to come, and removed ones aren't" with test_tabs {
  play(() => {
    (garden, buyers) = garden_with_count_to_come()
    garden.manager().send(Server.deliveries.remove(buyers[3].seen()))
    expect_outlook(buyers[0].id, "full", "0", false)
    _ = (garden.sell("e", sent_on: "2027-04-01"), garden.sell("f", sent_on: "2027-04-01"))
    expect_outlook(buyers[0].id, "full", "2,000", true)
  })
}

test "a manager may confirm despite the warning, but not without having seen it" with test_tabs {
  play(() => {
    (garden, ann, _, _) = garden_with_claim()
    unwarned = garden.proposal(ann.id)
    tab = open_delivery(garden.manager(), ann.id)
    tab.click("Confirm full replacement")
    _ = garden.sell("di", 90_000)
    expect garden.manager().send(Server.verdicts.confirm(Seen.of(unwarned))) fails e
      and e.code == "changed_elsewhere"

    // The page has the warning by now, but the question that's open doesn't.
    wait(5s)
    tab.click("Grant")
    expect ann.sees().verdict is none

    wait(1s)
    tab.click("Confirm full replacement")
    expect tab.has_text(css("dialog"), warning)
    tab.click("Grant")
    expect ann.sees().verdict?.seeds == 151 and not tab.has_text(css("main"), "still to")
  })
}
