// Mail that's held up while the relay is out of reach.
import server/scenarios {
  Checkpoint, PeerResponse, anonymous, checkpoint, kill, set_peer, start, wait,
}
import ./deliveries
import ./helpers {
  Buyer, Garden, add_dated_batch, add_nursery, dated_garden, day, garden_with_claim, invited,
  mail_since, send_seeds, skip_to,
}
import ./main { play, play_on }
import ./people
import ./reset
import ./verdicts

with scenarios

test "a reminder and the mail about an advance outlast a long outage" {
  (days_down, restarts, reminders): (Int, Bool, List<Text>) =
    each((3, false, ["Please report your count by 24 May 2027"]), (34, true, []))
  play(() => {
    garden = dated_garden()
    (a, _) = (garden.sell("a"), garden.sell("b"))
    (_, leaver_id) = invited("ex", nursery_id: a.id.nursery)
    skip_to("2027-04-01")
    a.reports(600)
    a.claims()
    skip_to("2027-05-16", "23:00")

    since = checkpoint()
    set_peer("smtp", :down)
    garden.advance(a)
    wait(12h)
    garden.manager().send(Server.people.set_disabled(leaver_id, true))
    if restarts {
      kill()
      start([])
    }

    wait(24h * days_down)  // until 11:00 on 20 May, or 20 June
    set_peer("smtp", :ok)
    for _ in 0..2 {
      wait(1h)
      expect mail_since(since, to: "a").map(it => it.subject) == ["Seeds have been sent in advance"]
      expect mail_since(since, to: "b").map(it => it.subject) == reminders
        and mail_since(since, to: "ex").is_empty()
    }
  })
}

table Outage         | response: PeerResponse {
  refuses_to_connect | :down
  is_closing         | :status(421)
  asks_for_later     | :status(451)
  wants_a_login      | :status(530)
}

type Days = Int where 0 <= it <= 200

// Queues one of each mail for A's buyer, and returns their subjects. The first is the reminder of a
// count that stays open for 365 days.
fn cause_every_mail(garden: Garden, a: Buyer) -> List<Text> {
  manager = garden.manager()
  garden.advance(a)
  manager.send(Server.verdicts.send_back(a.seen(), :recount))
  a.claims()
  garden.confirm(a.id)
  manager.send(Server.verdicts.mark_replaced(a.id))

  _ = send_seeds(manager, add_dated_batch(manager, "SG-2", 0, 365), a.id.nursery, 500, "2027-03-01")
  id = send_seeds(manager, add_dated_batch(manager, "SG-3", 1, 15), a.id.nursery, 500, "2027-03-01")
  manager.send(Server.deliveries.extend(Buyer { ..a, id }.seen(), day("2027-04-01")))
  manager.send(Server.deliveries.remove(Buyer { ..a, id }.seen()))
  [
    "Please report your count by 29 February 2028",
    "Seeds have been sent in advance",
    "Your claim has been sent back",
    "Your claim has been confirmed",
    "Your replacements have been sent",
    "You have more time to count",
    "Your delivery has been removed",
  ]
}

// In a spell that says so, the server is stopped too.
data Spell { outage: Outage, days: Days, is_stopped: Bool }

test "however long the relay is out of reach, each mail goes once, within an hour of its return" (
  spells: [Spell; 3],
) {
  set_time_limit(5m)
  play(() => {
    (garden, ann, _, _) = garden_with_claim()
    since = checkpoint()
    set_peer("smtp", spells[0].outage.response)
    caused = cause_every_mail(garden, ann)
    for spell in spells {
      set_peer("smtp", spell.outage.response, optional: true)
      wait(1m)
      if spell.is_stopped { kill() }
      wait(24h * spell.days)
      if spell.is_stopped { start([]) }
      wait(1m)
    }

    expected = if spells.sum(it => it.days) <= 365 { caused[..] } else { caused[1..] }
    set_peer("smtp", :ok)
    for _ in 0..2 {
      wait(1h)
      expect mail_since(since, to: "ann").map(it => it.subject).sorted() == expected.sorted()
    }
  })
}

test "a mail that the relay refuses for good is given up, with or without an outage before" {
  days_down = each(0, 5)
  play(() => {
    (garden, ann, _, _) = garden_with_claim()
    since = checkpoint()
    set_peer("smtp", :down)
    _ = cause_every_mail(garden, ann)
    wait(24h * days_down + 1s)
    set_peer("smtp", :status(550))
    wait(1h)
    set_peer("smtp", :ok, optional: true)
    wait(2h)
    expect mail_since(since, to: "ann").is_empty()
  })
}

// ## Mail that's queued across a restart

// A is told of an advance and B is reminded, once each, and no more mail follows.
fn expect_both_mails_once(since: Checkpoint) {
  for _ in 0..2 {
    wait(1h)
    expect mail_since(since).map(it => "{it.to}: {it.subject}").sorted() == [
      "a@example.com: Seeds have been sent in advance",
      "b@example.com: Please report your count by 24 May 2027",
    ]
    start([])
  }
}

// An earlier build saved these in a scene. With the relay down, A was sent an
// advance and B's delivery was recorded.
const old_log: [u8] = embed "with_queued_mail/state.0"
const old_spare_log: [u8] = embed "with_queued_mail/state.1"

test "mail that an earlier build queued goes once" {
  play_on([("data/state.0", old_log), ("data/state.1", old_spare_log)], () => {
    expect_both_mails_once(Checkpoint {})
  })
}

test "with no sender's address, mail about deliveries waits and mail about accounts is refused" {
  play(() => {
    garden = dated_garden(0, 84)
    (manager, a) = (garden.manager(), garden.sell("a"))
    nursery = add_nursery(manager, "b's nursery")
    _ = invited("b", nursery_id: nursery)
    a.reports(600)
    a.claims()
    start(["MAIL_FROM="])

    since = checkpoint()
    for (client, call) in [
      (manager, Server.people.invite(:clerk, none, "Di", "di@example.com")),
      (anonymous(), Server.reset.send_link("a@example.com")),
    ] {
      expect client.send(call) fails e and e.message == "This site can't send email yet."
    }

    garden.advance(a)
    _ = send_seeds(manager, garden.batch, nursery, 1_000, "2027-03-01")
    wait(1h)
    expect mail_since(since).is_empty()
    start(["MAIL_FROM=app@example.com"])
    expect_both_mails_once(since)
  })
}
