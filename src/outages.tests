// Mail that's held up while the relay is out of reach.
import server/scenarios { PeerResponse, checkpoint, kill, set_peer, start, wait }
import ./deliveries
import ./helpers {
  Buyer, Garden, add_dated_batch, dated_garden, day, garden_with_claim, invited, mail_since,
  send_seeds, skip_to,
}
import ./main { play }
import ./people
import ./verdicts

with scenarios

test "a reminder and the mail about an advance outlast a long outage" {
  (days_down, restarts, reminders): (Int, Bool, List<Text>) =
    each((3, false, ["Please report your count by 24 May 2027"]), (34, true, []))
  play(() => {
    garden = dated_garden()
    (a, _) = (garden.sell("a"), garden.sell("b"))
    (_, leaver_id) = invited("ex", nursery_id: a.id.nursery)
    skip_to("2027-04-01")
    a.reports(600)
    a.claims()
    skip_to("2027-05-16", "23:00")

    since = checkpoint()
    set_peer("smtp", :down)
    garden.advance(a)
    wait(12h)
    garden.manager().send(Server.people.set_disabled(leaver_id, true))
    if restarts {
      kill()
      start([])
    }

    wait(24h * days_down)  // until 11:00 on 20 May, or 20 June
    set_peer("smtp", :ok)
    for _ in 0..2 {
      wait(1h)
      expect mail_since(since, to: "a").map(it => it.subject) == ["Seeds have been sent in advance"]
      expect mail_since(since, to: "b").map(it => it.subject) == reminders
        and mail_since(since, to: "ex").is_empty()
    }
  })
}

table Outage         | response: PeerResponse {
  refuses_to_connect | :down
  is_closing         | :status(421)
  asks_for_later     | :status(451)
  wants_a_login      | :status(530)
}

type Days = Int where 0 <= it <= 200

// Queues one of each mail for A's buyer, and returns their subjects. The first is the reminder of a
// count that stays open for 365 days.
fn cause_every_mail(garden: Garden, a: Buyer) -> List<Text> {
  manager = garden.manager()
  garden.advance(a)
  manager.send(Server.verdicts.send_back(a.seen(), :recount))
  a.claims()
  garden.confirm(a.id)
  manager.send(Server.verdicts.mark_replaced(a.id))

  _ = send_seeds(manager, add_dated_batch(manager, "SG-2", 0, 365), a.id.nursery, 500, "2027-03-01")
  id = send_seeds(manager, add_dated_batch(manager, "SG-3", 1, 15), a.id.nursery, 500, "2027-03-01")
  manager.send(Server.deliveries.extend(Buyer { ..a, id }.seen(), day("2027-04-01")))
  manager.send(Server.deliveries.remove(Buyer { ..a, id }.seen()))
  [
    "Please report your count by 29 February 2028",
    "Seeds have been sent in advance",
    "Your claim has been sent back",
    "Your claim has been confirmed",
    "Your replacements have been sent",
    "You have more time to count",
    "Your delivery has been removed",
  ]
}

// In a spell that says so, the server is stopped too.
data Spell { outage: Outage, days: Days, is_stopped: Bool }

test "however long the relay is out of reach, each mail goes once, within an hour of its return" (
  spells: [Spell; 3],
) {
  set_time_limit(5m)
  play(() => {
    (garden, ann, _, _) = garden_with_claim()
    since = checkpoint()
    set_peer("smtp", spells[0].outage.response)
    caused = cause_every_mail(garden, ann)
    for spell in spells {
      set_peer("smtp", spell.outage.response, optional: true)
      wait(1m)
      if spell.is_stopped { kill() }
      wait(24h * spell.days)
      if spell.is_stopped { start([]) }
      wait(1m)
    }

    expected = if spells.sum(it => it.days) <= 365 { caused[..] } else { caused[1..] }
    set_peer("smtp", :ok)
    for _ in 0..2 {
      wait(1h)
      expect mail_since(since, to: "ann").map(it => it.subject).sorted() == expected.sorted()
    }
  })
}

test "a mail that the relay refuses for good is given up, with or without an outage before" {
  days_down = each(0, 5)
  play(() => {
    (garden, ann, _, _) = garden_with_claim()
    since = checkpoint()
    set_peer("smtp", :down)
    _ = cause_every_mail(garden, ann)
    wait(24h * days_down + 1s)
    set_peer("smtp", :status(550))
    wait(1h)
    set_peer("smtp", :ok, optional: true)
    wait(2h)
    expect mail_since(since, to: "ann").is_empty()
  })
}
