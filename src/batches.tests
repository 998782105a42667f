import test_tabs { BrowserTab, css }
import server/scenarios { TestClient }
import ./deliveries
import ./helpers {
  Buyer, Garden, add_batch, add_nursery, dated_garden, garden_with_claim, invited, send_seeds,
  signed_in,
}
import ./main { play }

test "staff add batches, and no two share a code" with scenarios, test_tabs {
  play(() => {
    tab = signed_in("manager").open_tab("/batches")
    expect tab.has_text(css("main"), "No batches yet")
    for code in ["SG-1", "sg-1 "] {
      tab.click("Batches")
      tab.click("Add a batch")
      tab.type("Code", code)
      tab.type("Variety", "Deli × AVROS")
      tab.type("Guarantee (%)", "85")
      tab.click("Add batch")
    }

    expect tab.is_visible("Another batch has that code.")
    expect tab.texts(css("tbody td")) == ["SG-1", "Deli × AVROS", "85%", "0 of 0", "0", "–"]
  })
}

test "a buyer can't list or add batches" with scenarios {
  play(() => {
    ann = invited("ann").0
    details = BatchDetails { code: "SG-1", variety: "Deli × AVROS", guarantee: 85 }
    expect ann.send(Server.batches.list()) fails e and e.kind is :forbidden
    expect ann.send(Server.batches.add(details)) fails e
      and e.message == "That's only for the seed garden's staff."
  })
}

test "a clerk records where a batch went, and is warned while it's too few to compare"
    with scenarios, test_tabs {
  play(() => {
    manager = signed_in("manager")
    batch = add_batch(manager, "SG-1")
    _ = send_seeds(manager, batch, add_nursery(manager, "East"), 1_500)
    _ = send_seeds(manager, batch, add_nursery(manager, "West"), 200, "2027-02-01")
    _ = send_seeds(manager, add_batch(manager, "SG-2"), add_nursery(manager, "North"), 70)
    tab = manager.open_tab("/batches/{batch}")
    expect tab.has_text(css("main"), "can't be decided")

    tab.click("Record a delivery")
    tab.type("Sent to", "t")
    expect tab.texts(css("[role=option]")) == ["North"]
    tab.click(css("[role=option]"))
    tab.type("Number of seeds", "3000")
    tab.click("Record delivery")
    expect tab.texts(css("tbody td:nth-child(-n+3)")) == [
      "North", "Mar 1, 2027", "3,000", "West", "Feb 1, 2027", "200", "East", "Jan 4, 2027", "1,500",
    ]
    expect not tab.has_text(css("main"), "can't be decided")

    tab.click("Batches")
    expect tab.texts(css("tbody td:nth-child(5)")) == ["70", "4,700"]
  })
}

test "a batch's guarantee can be edited only until seed is sent" with scenarios, test_tabs {
  play(() => {
    manager = signed_in("manager")
    batch = add_batch(manager, "SG-1")
    tab = manager.open_tab("/batches/{batch}")
    tab.click("Edit")
    tab.type("Guarantee (%)", "90")
    tab.click("Save")
    expect tab.is_visible("Deli × AVROS · 90% guaranteed")

    _ = send_seeds(manager, batch, add_nursery(manager, "East"), 500)
    was = manager.send(Server.batches.one(batch)).details
    expect manager.send(Server.batches.update(batch, Edit.of(was, BatchDetails {
      ..was,
      guarantee: 50,
    }))) fails e
      and e.message == "Seed has been sent with a guarantee of 90%, so that can't change."
    _ = manager.send(Server.batches.update(batch, Edit.of(was, BatchDetails {
      ..was,
      code: "SG-9",
    })))
  })
}

test "a buyer can see that their delivery was recorded again with a lower guarantee"
    with scenarios, test_tabs {
  play(() => {
    garden = Garden()
    (ann, manager) = (garden.sell("ann"), garden.manager())
    manager.send(Server.deliveries.remove(ann.seen()))
    was = manager.send(Server.batches.one(garden.batch)).details
    lowering = Edit.of(was, BatchDetails { ..was, guarantee: 50 })
    _ = manager.send(Server.batches.update(garden.batch, lowering))
    _ = send_seeds(manager, garden.batch, ann.id.nursery, 1_000)

    expect ann.page().texts(css(".history p")) == [
      "Recorded 1,000 seeds, sent on Jan 4, 2027, guaranteed at 85%",
      "Removed the delivery",
      "Recorded 1,000 seeds, sent on Jan 4, 2027, guaranteed at 50%",
    ]
  })
}

test "a batch's code and variety are fixed by its first verdict" with scenarios, test_tabs {
  (label, typed) = each(("Code", "SG-old"), ("Code", "sg-1"), ("Variety", "Deli × Ghana"))
  play(() => {
    (garden, ann, _, _) = garden_with_claim()
    garden.confirm(ann.id)
    was = garden.manager().send(Server.batches.one(garden.batch)).details
    for staff in [invited("di", :clerk).0, garden.manager()] {
      tab = staff.open_tab("/batches/{garden.batch}")
      tab.click("Edit")
      tab.type(label, typed)
      tab.click("Save")
      expect staff.send(Server.batches.one(garden.batch)).details == was
      expect tab.is_visible(
        "A claim on this batch has been confirmed, so its code and variety can't change."
      )
      expect tab.attribute(label, "aria-invalid") == "true"
    }

    expect garden.manager().send(Server.batches.update(garden.batch, Edit.of(was, was))) == was

    // Another batch has counts and an open claim, but no verdict.
    other = add_batch(garden.manager(), "SG-2")
    claimant = Buyer { ..ann, id: send_seeds(garden.manager(), other, ann.id.nursery, 1_000) }
    claimant.reports(600)
    claimant.claims()
    renamed = BatchDetails { ..was, code: "SG-3", variety: "Deli × Ghana" }
    renaming = Edit.of(BatchDetails { ..was, code: "SG-2" }, renamed)
    expect garden.manager().send(Server.batches.update(other, renaming)) == renamed
  })
}

// ## Counting days

const first_field = "First day to count"
const last_field = "Last day to count"

fn add_by_form(manager: TestClient, first: Str, last: Str) -> BrowserTab {
  tab = manager.open_tab("/batches")
  tab.click("Add a batch")
  expect tab.value(first_field) == "28" and tab.value(last_field) == "84"
  tab.type("Code", "SG-1")
  tab.type("Variety", "Deli × AVROS")
  tab.type("Guarantee (%)", "85")
  if first != "28" { tab.type(first_field, first) }
  if last != "84" { tab.type(last_field, last) }
  tab.click("Add batch")
  tab
}

test "a batch has the counting days that are offered, others, or none" with scenarios, test_tabs {
  (first, last) = each(("28", "84"), ("0", "14"), ("351", "365"), ("", ""))
  play(() => {
    tab = add_by_form(signed_in("manager"), first, last)
    days: Text = if first == "" { "" } else { " · counted {first} to {last} days after it's sent" }
    expect tab.texts(css("hgroup p")) == ["Deli × AVROS · 85% guaranteed{days}"]
  })
}

test "counting days that don't fit are refused at their field" with scenarios, test_tabs {
  (first, last, field, said) = each(
    ("28", "41", last_field, "The last day has to be at least 14 after the first."),
    ("28", "366", last_field, "Enter a whole number of days from 0 to 365."),
    ("-1", "84", first_field, "Enter a whole number of days from 0 to 365."),
    ("28", "", last_field, "Give both days, or neither."),
    ("", "84", first_field, "Give both days, or neither."),
  )
  play(() => {
    manager = signed_in("manager")
    tab = add_by_form(manager, first, last)
    expect tab.is_visible(said) and tab.attribute(field, "aria-invalid") == "true"
    expect manager.send(Server.batches.list()).is_empty()
  })
}

test "counting days are changed, added or cleared only while a batch has no deliveries"
    with scenarios {
  (is_dated, first_day, last_day): (Bool, DaysAfterSending?, DaysAfterSending?) =
    each((true, 27, 84), (true, 28, 85), (true, none, none), (false, 28, 84))
  play(() => {
    garden = if is_dated { dated_garden() } else { Garden() }
    (manager, batch, ann) =
      (garden.manager(), garden.batch, garden.sell("ann", sent_on: "2027-01-04"))
    first = manager.send(Server.batches.one(batch)).details
    was = BatchDetails { ..first, code: "SG-2" }
    _ = manager.send(Server.batches.update(batch, Edit.of(first, was)))

    wanted = BatchDetails { ..was, first_day, last_day }
    expect manager.send(Server.batches.update(batch, Edit.of(was, wanted))) fails e
      and e.message == "Seed of this batch has been sent, so its counting days can't change."
    manager.send(Server.deliveries.remove(ann.seen()))
    _ = manager.send(Server.batches.update(batch, Edit.of(was, wanted)))
    expect manager.send(Server.batches.one(batch)).details == wanted
  })
}
