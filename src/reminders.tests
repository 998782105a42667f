import server/scenarios {
  Checkpoint, checkpoint, kill, power_loss, send_sigterm, set_peer, start, wait,
}
import ./deliveries
import ./helpers {
  Garden, dated_garden, day, expected_lines, garden_with_missed_count, invited, mail_since,
  reminded, send_seeds, skip_to,
}
import ./main { play }
import ./people

with scenarios

// Stops just before each of these days, and an hour into it.
fn pass_through(days: [Str]) {
  for today in days {
    skip_to("{counting.date_of(day(today).day_number() - 1)}", "23:50")
    wait(70m)
  }
}

test "each buyer gets each reminder once, whenever the server is restarted" {
  play(() => {
    garden = dated_garden()
    (b, c) = (garden.sell("b"), garden.sell("c"))
    _ = invited("bo", nursery_id: b.id.nursery)
    garden.manager()
      .send(Server.people.set_disabled(invited("ex", nursery_id: b.id.nursery).1, true))
    (since, seen) = (checkpoint(), b.seen())
    for today in ["2027-03-29", "2027-04-01", "2027-05-17", "2027-05-25"] {
      pass_through([today])
      if today == "2027-04-01" { c.reports(900) }
      start([])
      kill()
      start([])
      wait(1h)
    }

    both: List<Text> = ["2027-03-29: 24 May 2027", "2027-05-17: 24 May 2027"]
    expect reminded(since, "b") == both and reminded(since, "bo") == both
    expect reminded(since, "c") == both[..1] and reminded(since, "ex").is_empty()
    expect b.sees().figures == seen.value

    for mail in mail_since(since, to: "b") {
      expect mail.lines == expected_lines("Please report your count by 24 May 2027", b.id)
    }
  })
}

test "after an outage one email does for both, and none goes once the count is missed" {
  (back_on, expected): (Str, List<Text>) = each(
    ("2027-05-20", ["2027-05-20: 24 May 2027"]),
    ("2027-05-24", ["2027-05-24: 24 May 2027"]),
    ("2027-05-25", []),
  )

  // The first may already have been queued when the server stopped.
  is_queued = each(false, true)
  play(() => {
    _ = dated_garden().sell("b")
    since = checkpoint()
    set_peer("smtp", :down, optional: true)
    skip_to(if is_queued { "2027-03-29" } else { "2027-03-28" })
    send_sigterm()
    set_peer("smtp", :ok, optional: true)
    skip_to(back_on)
    start([])
    wait(2h)
    expect reminded(since, "b") == expected
  })
}

test "a reminder that's queued outlasts a crash, and is dropped if the count comes first" {
  play(() => {
    garden = dated_garden()
    (_, c, d) = (garden.sell("b"), garden.sell("c"), garden.sell("d"))
    since = checkpoint()
    set_peer("smtp", :down)
    skip_to("2027-03-29")
    c.reports(900)
    garden.manager().send(Server.deliveries.remove(d.seen()))
    power_loss()
    set_peer("smtp", :ok)
    start([])
    wait(1h)
    expect ["b", "c", "d"].map(name => reminded(since, name).size) == [1, 0, 0]
  })
}

test "a queued reminder waits if the clock is set back to before the first day" {
  play(() => {
    _ = dated_garden().sell("b")
    since = checkpoint()
    set_peer("smtp", :down)
    skip_to("2027-03-29", "00:00")
    skip_to("2027-03-28", "23:00")
    set_peer("smtp", :ok)
    start([])
    wait(2h)
    expect reminded(since, "b") == ["2027-03-29: 24 May 2027"]
  })
}

test "whatever fails as a reminder falls due, it's sent, and any second try is the same email" {
  set_time_limit(2m)
  play(() => {
    _ = dated_garden().sell("b")
    since = checkpoint()
    skip_to("2027-03-28", "23:59")
    wait(50s)
    simulate(() => wait(15s))
    wait(1h)
    ids = mail_since(since, to: "b").map(it => it.message_id)
    expect Set.of(ids).size == 1 and not ids[0].is_empty()
  })
}

test "a delivery that's recorded late is reminded at once, and again for a corrected last day" {
  play(() => {
    since = checkpoint()
    a = dated_garden().sell("a", sent_on: "2026-11-01")
    wait(1h)
    pass_through(["2027-03-08", "2027-03-10"])
    a.gets_correction("2026-11-01", 900)
    pass_through(["2027-03-17", "2027-03-25"])
    expect reminded(since, "a")
      == ["2027-03-01: 15 March 2027", "2027-03-08: 15 March 2027", "2027-03-17: 24 March 2027"]
  })
}

test "more time earns the second reminder again, for that nursery alone" {
  play(() => {
    (_, _, b, _) = garden_with_missed_count()
    since = checkpoint()
    b.gets_more_time("2027-06-05")
    pass_through(["2027-05-29", "2027-06-06"])
    expect reminded(since, "b") == ["2027-05-29: 5 June 2027"]
    for other in ["a", "c"] { expect mail_since(since, to: other).is_empty() }
  })
}

test "a reminder that fell due during a count goes when that's taken back, but only once" {
  play(() => {
    a = dated_garden().sell("a")
    pass_through(["2027-03-29"])
    since = checkpoint()
    for today in ["2027-04-01", "2027-05-20", "2027-05-21"] {
      a.reports(900)
      pass_through([today])
      a.takes_count_back()
      wait(1h)
    }

    expect reminded(since, "a") == ["2027-05-20: 24 May 2027"]
  })
}

test "a removed delivery gets no reminder, and starts afresh if it's recorded again" {
  play(() => {
    garden = dated_garden()
    (a, since) = (garden.sell("a"), checkpoint())
    pass_through(["2027-03-29"])
    garden.manager().send(Server.deliveries.remove(a.seen()))
    pass_through(["2027-05-17"])
    _ = send_seeds(garden.manager(), garden.batch, a.id.nursery, 1_000, "2027-03-01")
    pass_through(["2027-05-18", "2027-05-24"])
    expect reminded(since, "a")
      == ["2027-03-29: 24 May 2027", "2027-05-17: 31 May 2027", "2027-05-24: 31 May 2027"]
  })
}

test "a delivery with no counting days gets no reminder" {
  play(() => {
    _ = Garden().sell("a", sent_on: "2026-10-01")
    since = checkpoint()
    pass_through(["2027-03-02", "2028-03-01"])
    expect mail_since(since).is_empty()
  })
}
