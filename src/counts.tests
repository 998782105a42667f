import test_tabs { BrowserTab, css }
import server/scenarios { wait }
import ./helpers { Garden, correction, dated_garden, invited, open_delivery, skip_to }
import ./verdicts
import ./deliveries
import ./main { play }

with scenarios

test "a buyer sees what a count means as they type it, reports it and corrects it" with test_tabs {
  play(() => {
    ann = Garden().sell("ann", 2_500)
    tab = ann.page()
    tab.type("Seedlings that came up", "2501")
    tab.click("Report count")
    expect tab.is_visible("Only 2,500 seeds were sent, so no more can have come up.")

    // That's 84.96%, which mustn't look like the guaranteed 85%.
    tab.type("Seedlings that came up", "2124")
    expect tab.is_visible("That's 84.9%, which is 1 seedling short of the guarantee.")
    tab.click("Report count")
    expect tab.texts(css(".stats dd")) == ["2,500", "2,125", "85%", "2,124", "84.9%", "1"]
    expect tab.is_visible("Below guarantee")

    tab.click("Correct the count")
    tab.type("Seedlings that came up", "2125")
    tab.click("Report count")
    expect tab.is_visible("This delivery met the guarantee") and tab.count(css("dialog")) == 0
    expect tab.texts(css(".history p"))[1..]
      == ["Counted 2,124 seedlings", "Counted 2,125 seedlings"]
  })
}

test "neither the garden nor another nursery can report a count, or take it back" {
  play(() => {
    garden = Garden()
    (ann, bo) = (garden.sell("ann"), garden.sell("bo"))
    ann.reports(700)
    call = each(Server.counts.report(ann.seen(), 900), Server.counts.take_back(ann.seen()))
    expect garden.manager().send(call) fails e
      and e.message == "Only the nursery's own buyers can do that."
    expect bo.client().send(call) fails e and e.kind is :not_found
    expect ann.sees().figures.seedlings == 700
  })
}

test "a count isn't saved over a colleague's, or against seeds that have been corrected" {
  play(() => {
    garden = Garden()
    ann = garden.sell("ann")
    (colleague, _) = invited("al", nursery_id: ann.id.nursery)
    first_seen = ann.seen()
    _ = garden.manager().send(correction(ann.sees(), 2_000))
    expect ann.client().send(Server.counts.report(first_seen, 900)) fails e
      and e.code == "changed_elsewhere"

    next_seen = ann.seen()
    colleague.send(Server.counts.report(next_seen, 1_800))
    expect ann.client().send(Server.counts.report(next_seen, 900)) fails e
      and e.code == "changed_elsewhere"
    expect ann.client().send(Server.counts.take_back(next_seen)) fails e
      and e.code == "changed_elsewhere"
  })
}

test "the garden can't change a counted delivery until the buyer takes the count back"
    with test_tabs {
  play(() => {
    garden = Garden()
    ann = garden.sell("ann")
    ann.reports(0)
    expect garden.manager().send(correction(ann.sees(), 10)) fails e
      and e.message.contains("has reported its count")
    expect garden.manager().send(Server.deliveries.remove(ann.seen())) fails e
      and e.message.contains("has reported its count")

    ann.page().click("Take the count back")
    _ = garden.manager().send(correction(ann.sees(), 10))
  })
}

test "a batch's combined share leaves out the seed that hasn't been counted" with test_tabs {
  play(() => {
    garden = Garden()
    garden.sell("ann", 1_000).reports(500)
    garden.sell("bo", 3_000).reports(2_700)
    _ = garden.sell("cy", 6_000)
    tab = garden.manager().open_tab("/batches")
    expect tab.texts(css("tbody td"))
      == ["SG-1", "Deli × AVROS", "85%", "2 of 3", "10,000", "80.0%"]
    expect tab.texts(css("tbody .danger")) == ["80.0%"]
    tab.click("SG-1")
    expect tab.texts(css(".stats dd")) == ["10,000", "2 of 3", "80.0%", "3,200 of 4,000 counted"]
    expect tab.texts(css(".result .name")) == ["bo's nursery", "ann's nursery"]
    expect tab.texts(css(".result .figure")) == ["90.0% 2,700 of 3,000", "50.0% 500 of 1,000"]
    expect tab.texts(css("tbody td:nth-child(4)")) == ["50.0%", "90.0%", "–"]
    expect tab.texts(css("tbody .badge")) == ["Below guarantee", "Guarantee met", "Not counted yet"]
  })
}

// ## Counting days

test "a count is taken from the first minute of the first day through the last of the last" {
  play(() => {
    a = dated_garden().sell("a")
    skip_to("2027-03-28", "23:59")
    expect a.reports(700) fails e
      and e.message == "It's too early to count. The first day is 29 March 2027."
    skip_to("2027-03-29", "00:00")
    a.reports(700)
    skip_to("2027-05-24", "23:59")
    a.reports(600)
    seen = a.seen()

    skip_to("2027-05-25", "00:00")
    for call in [Server.counts.report(seen, 500), Server.counts.take_back(seen)] {
      expect a.client().send(call) fails e and e.message == "The last day to count was 24 May 2027."
    }

    expect a.sees().figures == seen.value
  })
}

test "claiming, withdrawing, sending back and confirming have no time limit" {
  play(() => {
    garden = dated_garden()
    buyers = ["a", "b", "c"].map(name => garden.sell(name))
    skip_to("2027-04-01")
    for buyer in buyers { buyer.reports(600) }

    skip_to("2027-07-01")
    (a, manager) = (buyers[0], garden.manager())
    a.claims()
    a.withdraws()
    a.claims()
    manager.send(Server.verdicts.send_back(a.seen(), :call_us))
    a.claims()
    garden.confirm(a.id)
    expect a.sees().verdict?.seeds == 250
  })
}

fn badge(tab: BrowserTab) -> Text { tab.texts(css("main header .badge")).join(" ") }

test "a delivery's page gives its days, and has a form only on those" with test_tabs {
  play(() => {
    garden = dated_garden()
    (a, b) = (garden.sell("a"), garden.sell("b"))
    for tab in [a.page(), open_delivery(garden.manager(), a.id)] {
      expect tab.is_visible("Counting from Mar 29, 2027 through May 24, 2027 (UTC)")
    }

    skip_to("2027-03-28", "23:59")
    tab = a.page()
    expect badge(tab) == "Too early to count" and tab.count(css("main form")) == 0
    wait(1m)
    expect badge(tab) == "Not counted yet"
    tab.type("Seedlings that came up", "700")
    tab.click("Report count")

    skip_to("2027-05-24", "23:59")
    (counted, uncounted) = (a.page(), b.page())
    expect counted.is_visible("Correct the count") and uncounted.is_visible("Report count")
    wait(1m)
    expect counted.texts(css("main button")) == ["Claim replacements"]
    expect badge(uncounted) == "Count missed" and uncounted.count(css("main form")) == 0

    desk = open_delivery(garden.manager(), b.id)
    expect desk.is_visible("The nursery missed its count") and desk.is_visible("Correct")
    desk.visit("/batches/{garden.batch}")
    expect desk.texts(css("tbody .badge")) == ["Below guarantee", "Count missed"]
    desk.visit("/nurseries/{b.id.nursery}")
    expect desk.texts(css("tbody .badge")) == ["Count missed"]
  })
}

test "a delivery that's recorded or corrected late gets 14 days from then" {
  play(() => {
    a = dated_garden().sell("a", sent_on: "2026-11-01")
    expect a.sees().status is :to_count
    expect a.days() == "2026-11-29 to 2027-03-15"

    skip_to("2027-03-10")
    a.gets_correction("2026-11-01", 1_000)
    expect a.days() == "2026-11-29 to 2027-03-15"
    a.gets_correction("2026-11-01", 900)
    expect a.days() == "2026-11-29 to 2027-03-24"

    // What an earlier sent date gave isn't kept.
    a.gets_correction("2027-03-01", 900)
    expect a.days() == "2027-03-29 to 2027-05-24"
    a.gets_correction("2027-02-01", 900)
    expect a.days() == "2027-03-01 to 2027-04-26"
  })
}
