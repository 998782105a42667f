import test_tabs { BrowserTab, css }
import server/scenarios { wait }
import ./deliveries
import ./helpers {
  Buyer, Garden, add_batch, add_dated_batch, dated_garden, garden_with_claim, invited, send_seeds,
  signed_in, skip_to, table_in,
}
import ./main { play }
import ./verdicts

with scenarios

// Sends a buyer another batch, and returns them with that delivery.
fn resell(
  garden: Garden,
  buyer: Buyer,
  batch: Str,
  seeds: Int,
  sent_on: Str = "2027-02-01",
) -> Buyer {
  Buyer { ..buyer, id: send_seeds(garden.manager(), batch, buyer.id.nursery, seeds, sent_on) }
}

// On SG-1, Ann is owed 151 seeds, Bo's 350 have been sent, and Cy's claim is ready to confirm. On
// SG-2, Ann's claim waits for Bo and Cy. On SG-3, Ann is short and hasn't claimed.
fn busy_garden() -> (Garden, Buyer, Buyer) {
  (garden, ann, bo, cy) = garden_with_claim(bo: 500, cy: 620)
  bo.claims()
  cy.claims()
  garden.confirm(ann.id)
  garden.confirm(bo.id)
  garden.manager().send(Server.verdicts.mark_replaced(bo.id))

  second = add_batch(garden.manager(), "SG-2", guarantee: 90)
  anns_second = resell(garden, ann, second, 2_000)
  _ = (resell(garden, bo, second, 300), resell(garden, cy, second, 400, "2027-01-20"))
  anns_second.reports(1_700)
  anns_second.claims()
  resell(garden, ann, add_batch(garden.manager(), "SG-3"), 100, "2027-02-10").reports(80)
  (garden, ann, bo)
}

test "the garden's overview and its register of claims" with test_tabs {
  play(() => {
    tab = busy_garden().0.manager().open_tab("/")
    expect tab.texts(css(".stats dd")) == ["1", "1", "151", "2"]
    expect tab.texts(css("#ready b, #ready small")) == ["cy's nursery", "62.0% came up, 230 short"]
    expect tab.texts(css("#waiting span span")) == ["SG-2 · Deli × AVROS"]
    expect tab.texts(css("#waiting small")) == ["No count from cy's nursery, bo's nursery"]
    expect tab.texts(css("#owed b, #owed small")) == ["ann's nursery", "151 seeds owed"]
    expect tab.texts(css("tbody td")) == [
      "cy's nursery", "SG-2", "Jan 20, 2027", "400", "bo's nursery", "SG-2", "Feb 1, 2027", "300",
    ]

    tab.click("Claims")
    expect table_in(tab).lines() == [
      "ann's nursery | SG-2 | 85.0% | 100 | – | Waiting for reports",
      "cy's nursery | SG-1 | 62.0% | 230 | – | With the manager",
      "bo's nursery | SG-1 | 50.0% | 350 | 350 | Replaced",
      "ann's nursery | SG-1 | 69.9% | 151 | 151 | Seeds owed",
    ]

    tab.click("Nurseries")
    expect tab.texts(css("tbody tr:first-child td"))
      == ["ann's nursery", "", "3 of 3", "3,100", "79.9%"]
  })
}

test "staff aren't sent to chase a count that would still leave a claim waiting" with test_tabs {
  play(() => {
    garden = Garden()
    (ann, _) = (garden.sell("ann"), garden.sell("bo"))
    ann.reports(699)
    ann.claims()
    expect garden.manager().open_tab("/").texts(css("#waiting small"))
      == ["Sent to too few nurseries to compare"]
  })
}

test "the overview blames missing counts just when those would end a claim's wait" with test_tabs {
  (reported, uncounted) = (each(0..=1), each(0..=3))
  play(() => {
    garden = Garden()
    ann = garden.sell("ann")
    ann.reports(699)
    ann.claims()
    for name in ["bo"][..reported] { garden.sell(name).reports(900) }
    late = ["cy", "di", "ed"][..uncounted].map(name => garden.sell(name))
    _ = resell(garden, ann, add_batch(garden.manager(), "SG-2"), 100)
    said = garden.manager().open_tab("/").texts(css("#waiting small"))

    for buyer in late { buyer.reports(900) }
    expect said
      == if ann.sees().status is :ready {
        ["No count from {late.map(it => it.sees().nursery_name).join(", ")}"]
      } else {
        ["Sent to too few nurseries to compare"]
      }
  })
}

test "a buyer's first page has what they're owed, and what's left to do" with test_tabs {
  play(() => {
    (_, ann, bo) = busy_garden()
    tab = ann.client().open_tab("/")
    expect tab.texts(css(".stats dd")) == ["151", "1", "0"]
    expect tab.texts(css("#to-claim b, #to-claim small"))
      == ["SG-3", "5 seedlings short of the guarantee"]
    expect tab.texts(css("tbody .badge"))
      == ["Below guarantee", "Waiting for reports", "Seeds owed"]

    other = bo.client().open_tab("/")
    expect other.texts(css(".stats dd")) == ["0", "0", "1"]
    expect other.texts(css("#to-count b, #to-count small"))
      == ["SG-2", "300 seeds, sent Feb 1, 2027"]
    other.visit("/claims")
    expect other.is_visible("That's only for the seed garden's staff.")
  })
}

test "a new garden and a new buyer are told that there's nothing yet" with test_tabs {
  play(() => {
    office = signed_in("manager").open_tab("/")
    expect office.texts(css(".stats dd")) == ["0", "0", "0", "0"]
      and office.is_visible("No claim needs a verdict.")
    expect invited("ann").0
      .open_tab("/")
      .is_visible("The garden hasn't recorded a delivery to you yet.")
  })
}

test "the menu's first link leads back to each person's first page" with test_tabs {
  play(() => {
    for (client, link) in [(signed_in("manager"), "Overview"), (invited("ann").0, "Deliveries")] {
      tab = client.open_tab("/account")
      tab.click(link)
      expect tab.address() == "/"
    }
  })
}

test "a long list of deliveries can be searched" with test_tabs {
  play(() => {
    garden = Garden()
    ann = garden.sell("ann")
    for number in 20..30 {
      _ = resell(garden, ann, add_batch(garden.manager(), "DP-{number}"), 100)
    }

    tab = ann.client().open_tab("/")
    tab.type(css("input[type=search]"), "dp-27")
    wait(1s)
    expect tab.texts(css("tbody a")) == ["DP-27"]
  })
}

// ## Counting days

test "the counts to come are in the order of their last days, until they're missed" with test_tabs {
  play(() => {
    garden = dated_garden()
    undated = Garden { ..garden, batch: add_batch(garden.manager(), "Old") }.sell(
      "a",
      sent_on: "2026-10-01",
    )
    _ = garden.sell("b", sent_on: "2027-02-01")
    _ = Garden { ..garden, batch: add_dated_batch(garden.manager(), "Quick", 10, 30) }.sell("c")
    all: List<Text> = [
      "c's nursery | Quick | Mar 1, 2027 | Mar 31, 2027 | 1,000",
      "b's nursery | SG-1 | Feb 1, 2027 | Apr 26, 2027 | 1,000",
      "a's nursery | Old | Oct 1, 2026 | – | 1,000",
    ]
    expect table_in(garden.manager().open_tab("/")).lines() == all

    skip_to("2027-03-31", "23:59")
    tab = garden.manager().open_tab("/")
    expect table_in(tab).lines() == all and tab.texts(css(".stats dd"))[3] == "3"
    wait(1m)
    expect table_in(tab).lines() == all[1..] and tab.texts(css(".stats dd"))[3] == "2"

    skip_to("2028-03-01")
    expect table_in(garden.manager().open_tab("/")).lines()
      == ["a's nursery | Old | Oct 1, 2026 | 1,000"]
    expect undated.page().is_visible("Not counted yet")
    undated.reports(900)
  })
}

test "the overview names those who missed their count apart from those who can still report"
    with test_tabs {
  play(() => {
    garden = dated_garden()
    (a, b) = (garden.sell("a"), garden.sell("b", sent_on: "2027-02-01"))
    _ = garden.sell("c")
    _ = send_seeds(
      garden.manager(),
      add_dated_batch(garden.manager(), "SG-2", 0, 14),
      a.id.nursery,
      50,
    )
    skip_to("2027-04-01")
    a.reports(600)
    a.claims()
    for (today, said) in [
      ("2027-04-26", "No count from b's nursery, c's nursery"),
      ("2027-04-27", "No count from c's nursery|Count missed by b's nursery"),
      ("2027-05-25", "Count missed by c's nursery, b's nursery"),
    ] {
      skip_to(today)
      expect garden.manager().open_tab("/").texts(css("#waiting small")).join("|") == said
    }

    garden.manager().send(Server.deliveries.remove(b.seen()))
    expect garden.manager().open_tab("/").texts(css("#waiting small"))
      == ["Sent to too few nurseries to compare", "Count missed by c's nursery"]
  })
}

test "a buyer's list has the last day of each uncounted delivery" with test_tabs {
  play(() => {
    garden = dated_garden()
    a = garden.sell("a")
    expect a.client().open_tab("/").is_visible("There's nothing to count today.")
    ids = [("SG-2", "2027-02-02"), ("SG-3", "2027-02-01"), ("SG-4", "2026-11-01")].map(
      ((code, sent_on)) => {
        send_seeds(
          garden.manager(),
          add_dated_batch(garden.manager(), code),
          a.id.nursery,
          1_000,
          sent_on,
        )
      }
    )

    Buyer { ..a, id: ids[1] }.reports(900)
    skip_to("2027-03-16")
    tab = a.client().open_tab("/")
    expect table_in(tab).lines() == [
      "SG-1 | Mar 1, 2027 | May 24, 2027 | 1,000 | – | – | Too early to count",
      "SG-2 | Feb 2, 2027 | Apr 27, 2027 | 1,000 | – | – | Not counted yet",
      "SG-3 | Feb 1, 2027 | – | 1,000 | 90.0% | – | Guarantee met",
      "SG-4 | Nov 1, 2026 | Mar 15, 2027 | 1,000 | – | – | Count missed",
    ]
    expect tab.texts(css(".stats dd"))[2] == "1"
    expect tab.texts(css("#to-count b, #to-count small"))
      == ["SG-2", "1,000 seeds, sent Feb 2, 2027", "Count by Apr 27, 2027"]
  })
}
