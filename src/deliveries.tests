import calls { ExportCall }
import tasks
import test_tabs { BrowserTab, css }
import server/scenarios { TestClient, checkpoint, wait }
import ./account
import ./helpers {
  Buyer, Garden, add_batch, add_nursery, authors, correction, dated_garden, day, expected_lines,
  garden_with_missed_count, invited, mail_since, open_delivery, send_seeds, signed_in, skip_to,
}
import ./main { play }
import ./shown { Status }
import ./verdicts

with scenarios

test "a nursery has one delivery of a batch, which can't be dated in the future" {
  play(() => {
    manager = signed_in("manager")
    (batch, east) = (add_batch(manager, "SG-1"), add_nursery(manager, "East"))
    expect send_seeds(manager, batch, east, 500, each("2027-03-02", "9999-12-31")) fails e
      and e.message == "That day hasn't come yet."
    expect send_seeds(manager, batch, "nowhere", 500) fails e and e.message == "Choose a nursery."
    _ = send_seeds(manager, batch, east, 500, "2027-03-01")
    expect send_seeds(manager, batch, east, 900) fails e
      and e.message.contains("already has a delivery")
    expect manager.send(Server.deliveries.of_batch(batch)).map(it => it.figures.seeds) == [500]
  })
}

test "a delivery isn't corrected or removed from a screen that's out of date" {
  play(() => {
    manager = signed_in("manager")
    id = send_seeds(manager, add_batch(manager, "SG-1"), add_nursery(manager, "East"), 500)
    screen = manager.send(Server.deliveries.one(id)).delivery
    seen = Seen.of(screen.figures)
    _ = manager.send(correction(screen, 600))
    expect manager.send(correction(screen, 700)) fails e and e.code == "changed_elsewhere"

    expect manager.send(Server.deliveries.remove(seen)) fails e and e.code == "changed_elsewhere"

    manager.send(Server.deliveries.remove(Seen.of(Figures {
      ..seen.value,
      revision: 2,
      seeds: 600,
    })))

    expect manager.send(Server.deliveries.of_batch(id.batch)).map(it => it.status)
      == [Status.removed]
  })
}

test "a buyer can't record a delivery, or list a batch's" {
  play(() => {
    (manager, ann) = (signed_in("manager"), invited("ann").0)
    (batch, east) = (add_batch(manager, "SG-1"), add_nursery(manager, "East"))
    expect send_seeds(ann, batch, east, 500) fails e and e.kind is :forbidden
    expect ann.send(Server.deliveries.of_batch(batch)) fails e and e.kind is :forbidden
    expect ann.send(Server.deliveries.of_nursery(east)) fails e and e.kind is :forbidden
  })
}

test "a buyer sees their own delivery, and another's is as if it didn't exist" with test_tabs {
  play(() => {
    garden = Garden()
    (ann, bo) = (garden.sell("ann", 1_001), garden.sell("bo", 777))
    tab = ann.client().open_tab("/")
    expect tab.texts(css("tbody td:nth-child(-n+3)")) == ["SG-1", "Jan 4, 2027", "1,001"]
    tab.click(css("tbody a"))
    expect tab.texts(css(".stats > :nth-child(-n+2) dd")) == ["1,001", "851", "85%"]
    expect not tab.is_visible("Correct")

    for id in [bo.id, DeliveryId { ..bo.id, nursery: "nowhere" }] {
      expect ann.client().send(Server.deliveries.one(id)) fails e
        and e.message == "There's no such delivery. The garden may have removed it."
    }

    expect ann.client().send(Server.deliveries.remove(Seen.of(ann.sees().figures))) fails e
      and e.kind is :forbidden
    expect ann.client().send(correction(ann.sees(), 9_000)) fails e and e.kind is :forbidden
  })
}

test "staff correct a delivery, which its history shows, and then remove it" with test_tabs {
  play(() => {
    garden = Garden()
    tab = open_delivery(garden.manager(), garden.sell("ann").id)
    tab.click("Correct")
    tab.type("Number of seeds", "1200")
    tab.type("Sent on", "2027-04-01")
    tab.click("Save")
    expect tab.is_visible("That day hasn't come yet.")
    tab.type("Sent on", "2027-01-05")
    tab.click("Save")
    expect tab.texts(css(".history p")) == [
      "Recorded 1,000 seeds, sent on Jan 4, 2027, guaranteed at 85%",
      "Corrected to 1,200 seeds, sent on Jan 5, 2027",
    ]

    tab.click("Remove")
    tab.click("Remove it")
    expect tab.texts(css("tbody td"))
      == ["ann's nursery", "Jan 5, 2027", "1,200", "–", "–", "Removed"]
    tab.click(css("tbody a"))
    expect tab.is_visible("This delivery was removed") and tab.count(css("main button")) == 0
  })
}

test "a clerk can't pass a correction off as the manager's by changing their name" with test_tabs {
  is_renamed_first = each(false, true)
  play(() => {
    garden = Garden()
    (ann, (clerk, _)) = (garden.sell("ann"), invited("di", :clerk))
    renaming = Server.account.rename(Edit.of("di", "Garden manager"))
    if is_renamed_first { _ = clerk.send(renaming) }
    _ = clerk.send(correction(ann.sees(), 600))
    if not is_renamed_first { _ = clerk.send(renaming) }

    name_then = if is_renamed_first { "Garden manager" } else { "di" }
    expect authors(ann.page()) == ["Garden manager", name_then]
    expect authors(open_delivery(garden.manager(), ann.id))
      == ["Garden manager (manager@example.com)", "{name_then} (di@example.com)"]
  })
}

test "a garden to the east can record today's delivery before that day begins in UTC" {
  play(() => {
    garden = Garden()
    wait(14h)  // It's 23:00 on March 1 in UTC, and 06:00 on March 2 in Sumatra.
    id = send_seeds(
      garden.manager(),
      garden.batch,
      add_nursery(garden.manager(), "East"),
      500,
      "2027-03-02",
    )
    expect garden.manager().send(Server.deliveries.one(id)).delivery.sent_on == day("2027-03-02")
  })
}

test "a removed delivery stays listed, and can be recorded again" with test_tabs {
  play(() => {
    garden = Garden()
    (a, b, (clerk, _)) = (garden.sell("a"), garden.sell("b"), invited("di", :clerk))
    _ = invited("al", nursery_id: a.id.nursery)
    since = checkpoint()
    clerk.send(Server.deliveries.remove(a.seen()))

    tab = a.client().open_tab("/")
    expect tab.texts(css("tbody td")) == ["SG-1", "Jan 4, 2027", "1,000", "–", "–", "Removed"]
    expect tab.texts(css(".stats dd")) == ["0", "0", "0"]
    tab.click(css("tbody a"))
    expect tab.texts(css(".stats dd")) == ["1,000"] and tab.count(css("main button")) == 0
    expect tab.texts(css(".history p")).last() == "Removed the delivery"
    expect authors(tab) == ["Garden manager", "di"]
    expect a.reports(0) fails e and e.kind is :not_found

    wait(1m)
    mails = ["a", "al", "b"].map(name => mail_since(since, to: name))
    expect mails.map(it => it.size) == [1, 1, 0]
    expect mails[0][0].lines == expected_lines("Your delivery has been removed", a.id)
    expect b.client().open_tab("/").texts(css("tbody .badge")) == ["Not counted yet"]
    expect b.client().send(Server.deliveries.one(a.id)) fails e and e.kind is :not_found

    desk = clerk.open_tab("/")
    expect desk.texts(css("tbody td:nth-child(1)")) == ["b's nursery"]
    desk.visit("/nurseries/{a.id.nursery}")
    expect desk.texts(css("tbody .badge")) == ["Removed"]
    expect desk.texts(css(".stats dd"))[..2] == ["0", "0 of 0"]
    desk.visit("/batches/{garden.batch}")
    expect desk.texts(css("tbody .badge")) == ["Removed", "Not counted yet"]
    expect desk.texts(css(".stats dd"))[..2] == ["1,000", "0 of 1"]

    desk.click("Record a delivery")
    desk.type("Sent to", "nursery")
    expect desk.texts(css("[role=option]")) == ["a's nursery"]
    desk.click(css("[role=option]"))
    desk.type("Number of seeds", "900")
    desk.click("Record delivery")
    tab.visit("/")
    expect tab.texts(css("tbody td")) == ["SG-1", "Mar 1, 2027", "900", "–", "–", "Not counted yet"]
    expect a.page().texts(css(".history p")) == [
      "Recorded 1,000 seeds, sent on Jan 4, 2027, guaranteed at 85%",
      "Removed the delivery",
      "Recorded 900 seeds, sent on Mar 1, 2027, guaranteed at 85%",
    ]
  })
}

test "a removed delivery isn't one of the three that a claim needs" with test_tabs {
  play(() => {
    garden = Garden()
    (ann, _, cy) = (garden.sell("ann"), garden.sell("bo"), garden.sell("cy"))
    ann.reports(699)
    ann.claims()
    garden.manager().send(Server.deliveries.remove(cy.seen()))
    office = garden.manager().open_tab("/")
    expect office.texts(css("#waiting small")) == ["Sent to too few nurseries to compare"]
    office.visit("/batches/{garden.batch}")
    expect office.has_text(css("main"), "can't be decided")
  })
}

const no_such_nursery = "No such nursery. Add it under Nurseries first."

test "a nursery that already has the batch isn't said to be missing" with test_tabs {
  play(() => {
    garden = Garden()
    manager = garden.manager()
    id = send_seeds(manager, garden.batch, add_nursery(manager, "Sungai Baru"), 1_000)
    _ = add_nursery(manager, "North")
    tab = manager.open_tab("/batches/{garden.batch}")
    tab.click("Record a delivery")
    for typed in ["Sungai Baru", "sungai"] {
      tab.type("Sent to", typed)
      expect tab.is_visible("Sungai Baru already has a delivery of this batch.")
      expect not tab.is_visible(no_such_nursery)
    }

    tab.type("Sent to", "Nor")
    expect tab.texts(css("[role=option]")) == ["North"]
    tab.type("Sent to", "Zed")
    expect tab.is_visible(no_such_nursery)

    seen = Seen.of(manager.send(Server.deliveries.one(id)).delivery.figures)
    manager.send(Server.deliveries.remove(seen))
    wait(5s)
    tab.type("Sent to", "sungai")
    expect tab.texts(css("[role=option]")) == ["Sungai Baru"]
  })
}

const before_2000 = "Enter a day from 1 January 2000 onward."

test "a delivery isn't recorded or corrected to a day before 2000" with test_tabs {
  is_correction = each(false, true)
  (too_early, said) = each(("1999-12-31", before_2000), ("0026-10-01", "Enter the year in full."))
  play(() => {
    garden = Garden()
    east = add_nursery(garden.manager(), "East")
    tab = garden.manager().open_tab("/batches/{garden.batch}")
    if is_correction {
      _ = send_seeds(garden.manager(), garden.batch, east, 1_000)
      tab.visit("/deliveries/{garden.batch}/{east}")
      tab.click("Correct")
    } else {
      tab.click("Record a delivery")
      tab.type("Sent to", "East")
      tab.click(css("[role=option]"))
      tab.type("Number of seeds", "1000")
    }

    submit = if is_correction { "Save" } else { "Record delivery" }
    tab.type("Sent on", too_early)
    tab.click(submit)
    expect tab.is_visible(said)
    expect tab.attribute("Sent on", "aria-invalid") == "true"

    // The field refuses a short year by itself, and the server has to as well.
    refused = if is_correction {
      id = DeliveryId { batch: garden.batch, nursery: east }
      screen = garden.manager().send(Server.deliveries.one(id)).delivery
      garden.manager().post_call(correction(screen, 1_000, too_early))
    } else {
      garden.manager().post_call(Server.deliveries.record(garden.batch, east, Sending {
        seeds: 1_000,
        sent_on: day(too_early),
      }))
    }

    expect refused.text_at("message") == before_2000 and refused.text_at("field") == "sent_on"
    tab.type("Sent on", "2000-01-01")
    tab.click(submit)
    expect garden.manager().send(Server.deliveries.of_nursery(east)).map(it => it.sent_on)
      == [day("2000-01-01")]
  })
}

// ## Correcting from an old screen

// A's delivery has 1,000 seeds, and a clerk has pressed Correct and typed 700.
fn correction_in_progress() -> (Garden, Buyer, BrowserTab) {
  garden = dated_garden()
  a = garden.sell("a", sent_on: "2027-01-04")
  desk = open_delivery(invited("di", :clerk).0, a.id)
  desk.click("Correct")
  desk.type("Number of seeds", "700")
  (garden, a, desk)
}

type Meanwhile = recorded_again | corrected_and_back | given_more_time | counted_and_taken_back

fn Meanwhile.happen(self, garden: Garden, a: Buyer) {
  match self {
    :recorded_again => {
      garden.manager().send(Server.deliveries.remove(a.seen()))
      _ = send_seeds(garden.manager(), garden.batch, a.id.nursery, 1_000)
    }
    :corrected_and_back => for seeds in [1_200, 1_000] { a.gets_correction("2027-01-04", seeds) }
    :given_more_time => a.gets_more_time("2027-04-20")
    :counted_and_taken_back => {
      a.reports(900)
      a.takes_count_back()
    }
  }
}

test "a correction is refused after any change to its delivery, even one that was undone"
    with test_tabs {
  (meanwhile, is_offline) = (each(Meanwhile.all), each(true, false))
  play(() => {
    (garden, a, desk) = correction_in_progress()
    if is_offline { desk.set_network(:offline) }
    meanwhile.happen(garden, a)
    wait(5s)
    desk.click("Save")
    desk.set_network(:ok)
    wait(1m)
    expect desk.has_text(css("dialog"), "changed")
    expect a.sees().figures.seeds == 1_000 and not authors(a.page()).has("di")

    if is_offline { desk.reload() } else { desk.click("Cancel") }
    desk.click("Correct")
    desk.type("Number of seeds", "700")
    desk.click("Save")
    expect a.sees().figures.seeds == 700
  })
}

test "a clerk who is shown someone else's correction can still save their own" with test_tabs {
  play(() => {
    (_, a, desk) = correction_in_progress()
    a.gets_correction("2027-01-04", 1_200)
    wait(5s)
    desk.click("Save")
    expect a.sees().figures.seeds == 1_200
    desk.click("Keep mine")
    desk.click("Save")
    expect a.sees().figures.seeds == 700
  })
}

test "a correction whose reply is lost is saved once, and isn't refused" with test_tabs {
  play(() => {
    (_, a, desk) = correction_in_progress()
    desk.set_network(each(:lost_reply(1), :repeat(5s)), only: "POST /_calls/deliveries/correct")
    desk.click("Save")
    wait(1m)
    expect desk.count(css("dialog")) == 0 and not desk.screen().contains("changed")
    expect a.sees().figures.seeds == 700 and authors(a.page()) == ["Garden manager", "di"]
  })
}

// ## More time

test "a manager gives a missed count more time, and a clerk can't" with test_tabs {
  play(() => {
    (garden, a, b, c) = garden_with_missed_count()
    expect a.sees().status is :waiting
    expect garden.manager().open_tab("/").texts(css("#waiting small"))
      == ["Count missed by b's nursery"]
    expect not open_delivery(invited("di", :clerk).0, b.id).is_visible("Give more time")
    for name in ["di", "b"] {
      expect b.gets_more_time("2027-06-05", by: name) fails e and e.kind is :forbidden
    }

    (tab, since) = (open_delivery(garden.manager(), b.id), checkpoint())
    tab.click("Give more time")
    expect tab.is_visible("Give b's nursery more time to count")
    for refused in ["2027-05-25", "2027-07-26"] {
      tab.type("New last day", refused)
      tab.click("Save")
      expect tab.is_visible("Choose a day from 26 May 2027 to 25 July 2027.")
      expect tab.attribute("New last day", "aria-invalid") == "true"
    }

    tab.type("New last day", "2027-06-05")
    tab.click("Save")
    expect tab.is_visible("Counting from Mar 29, 2027 through Jun 5, 2027 (UTC)")
    page = b.page()
    expect page.texts(css(".history p")).last() == "Gave more time to count, through Jun 5, 2027"
    expect authors(page).last() == "Garden manager"
    for refused in ["2027-06-04", "2027-06-05"] {
      expect b.gets_more_time(refused) fails e
        and e.message == "The last day is already 5 June 2027. Choose a later one."
    }

    wait(1m)
    [mail] = mail_since(since) else panic("just one mail should have gone")
    expect mail.to == "b@example.com"
      and mail.lines == expected_lines("You have more time to count", b.id)

    skip_to("2027-06-05", "23:59")
    b.reports(900)
    expect open_delivery(garden.manager(), a.id).is_visible("Proposed: half replacement, 125 seeds")
    for other in [a, c] { expect other.days() == "2027-03-29 to 2027-05-24" }
  })
}

test "more time can reopen a count that a verdict rested on, but not the verdict's own"
    with test_tabs {
  play(() => {
    (garden, a, b, c) = garden_with_missed_count()
    b.gets_more_time("2027-06-05")
    b.reports(900)
    garden.confirm(a.id)
    expect not open_delivery(garden.manager(), a.id).is_visible("Give more time")
    expect a.gets_more_time("2027-06-10") fails e
      and e.message.starts_with("This claim has been confirmed")

    skip_to("2027-06-07")
    c.gets_more_time("2027-06-10")
    c.reports(700)
    expect a.sees().verdict?.seeds == 125
    expect open_delivery(garden.manager(), a.id).is_visible("Reports changed since")
  })
}

test "more time can end today, or 60 days from now" {
  last_day = each("2027-05-26", "2027-07-25")
  play(() => {
    (_, _, b, _) = garden_with_missed_count()
    b.gets_more_time(last_day)
    expect b.days() == "2027-03-29 to {last_day}" and b.sees().status is :to_count
  })
}

test "more time outlasts a correction, but not a removal" {
  play(() => {
    (garden, _, b, _) = garden_with_missed_count()
    b.gets_more_time("2027-07-01")
    b.gets_correction("2027-02-01", 900)
    expect b.days() == "2027-03-01 to 2027-07-01"

    garden.manager().send(Server.deliveries.remove(b.seen()))
    expect b.days() == "none"
    expect b.gets_more_time("2027-07-02") fails e and e.kind is :not_found
    _ = send_seeds(garden.manager(), garden.batch, b.id.nursery, 1_000, "2027-03-01")
    expect b.days() == "2027-03-29 to 2027-06-09"
  })
}

test "a delivery with no counting days can't be given more time" with test_tabs {
  play(() => {
    garden = Garden()
    a = garden.sell("a", sent_on: "2026-10-01")
    expect a.gets_more_time("2027-03-10") fails e
      and e.message.starts_with("This batch has no counting days")
    expect not open_delivery(garden.manager(), a.id).is_visible("Give more time")
  })
}

test "a buyer who is given more time still sees why their claim was sent back" with test_tabs {
  play(() => {
    (garden, a, _, _) = garden_with_missed_count()
    garden.manager().send(Server.verdicts.send_back(a.seen(), :recount))
    expect not a.page().is_visible("Correct the count")
    a.gets_more_time("2027-06-05")
    tab = a.page()
    expect tab.has_text(css(".alert"), "Please count again.")
      and tab.is_visible("Correct the count")
  })
}

test "of two managers who give more time at once, just one does" {
  play(() => {
    (garden, _, b, _) = garden_with_missed_count()
    (managers, seen) = ([garden.manager(), invited("mo", :manager).0], b.seen())
    last_days = ["2027-06-05", "2027-06-10"]
    simulate(only: [], () => {
      statuses = tasks.map_index(2, i => {
        managers[i].post_call(Server.deliveries.extend(seen, day(last_days[i]))).status()
      })

      expect statuses.count(status => status < 300) == 1
      expect b.days() == "2027-03-29 to {last_days[if statuses[0] < 300 { 0 } else { 1 }]}"
    })
  })
}
