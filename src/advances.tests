// Sending half of a shortfall ahead of the verdict.
import calls { Seen }
import tasks
import server/scenarios { Checkpoint, checkpoint, kill, start, wait }
import ./account { signed_in }
import ./helpers { Buyer, Garden, garden_with_claim }
import ./main { play }
import ./people { invited }
import ./verdicts
import ./deliveries

with scenarios

const already_sent = "Seeds have already been sent in advance for this delivery."

// The batch went only to A and B, and A has claimed on 600. Al buys for A's nursery too.
fn garden_with_waiting_claim() -> (Garden, Buyer, Buyer) {
  garden = Garden()
  (a, b) = (garden.sell("a"), garden.sell("b"))
  _ = invited("al", nursery_id: a.id.nursery)
  a.reports(600)
  a.claims()
  (garden, a, b)
}

// The subjects of the mail that each of A's two buyers has had. B mustn't have had any.
fn mail_to_a(since: Checkpoint) -> List<Text> {
  wait(1m)
  [a, al, b] = ["a", "al", "b"].map(name => {
    since.outgoing_calls("MAIL {name}@example.com").map(it => it.header("subject"))
  }) else panic("there are three")

  expect al == a and b.is_empty()
  a
}

fn advances_in_history(buyer: Buyer) -> Int {
  buyer.client.send(Server.deliveries.one(buyer.id)).history.count(it => it.step is :advanced(_))
}

test "an advance is half of the shortfall, leaves the claim waiting, and is sent once" {
  play(() => {
    (garden, a, b) = garden_with_waiting_claim()
    (since, others_page) = (checkpoint(), b.client.send(Server.deliveries.one(b.id)))
    garden.advance(a)
    expect a.sees().advance?.seeds == 125 and a.sees().status is :waiting
    expect b.client.send(Server.deliveries.one(b.id)) == others_page
    expect mail_to_a(since) == ["Seeds have been sent in advance"]
    expect since.outgoing_calls("MAIL a@example.com")[0].body.lines() == [
      "Seeds have been sent in advance, for batch SG-1.",
      "",
      "The details are here:",
      "https://app.example/deliveries/{a.id.batch}/{a.id.nursery}",
    ]

    expect garden.advance(a) fails e and e.message == already_sent
    kill()
    start([])
    expect garden.advance(a) fails e and e.message == already_sent
    expect mail_to_a(since).size == 1 and advances_in_history(a) == 1
  })
}

test "only a manager sends an advance, and only on an open claim" {
  play(() => {
    (garden, ann, bo, _) = garden_with_claim()
    for other in [invited("di", :clerk).0, ann.client, bo.client] {
      expect other.send(Server.verdicts.send_advance(ann.seen())) fails e and e.kind is :forbidden
    }

    expect garden.advance(bo) fails e and e.message.starts_with("There's no open claim")
    garden.confirm(ann.id)
    expect garden.advance(ann) fails e and e.message == "This claim has already been confirmed."
    expect ann.sees().advance is none and bo.sees().advance is none
  })
}

test "an advance is refused from a screen that showed an earlier claim" {
  play(() => {
    (garden, a, _) = garden_with_waiting_claim()
    advancing = Server.verdicts.send_advance(a.seen())
    a.withdraws()
    a.reports(each(500, 600))
    a.claims()
    expect garden.manager.send(advancing) fails e and e.code == "changed_elsewhere"
    expect a.sees().advance is none
  })
}

test "if two managers send an advance at once, there's one, and one email for each buyer" {
  play(() => {
    (garden, a, _) = garden_with_waiting_claim()
    managers = [garden.manager, invited("mo", :manager).0]
    (advancing, since) = (Server.verdicts.send_advance(a.seen()), checkpoint())
    simulate(only: [], () => {
      statuses = tasks.map_index(2, i => managers[i].post_call(advancing).status())
      expect statuses.count(status => status < 300) == 1
    })

    expect a.sees().advance?.seeds == 125 and advances_in_history(a) == 1
    expect mail_to_a(since) == ["Seeds have been sent in advance"]
  })
}

test "an advance is sent once, even if the server crashes or its disk fails" {
  play(() => {
    (garden, a, _) = garden_with_waiting_claim()
    advancing = Server.verdicts.send_advance(a.seen())
    same_call = garden.manager.with_header("idempotency-key", "first-advance")
    _ = simulate(() => same_call.post_call(advancing))
    same_call.send(advancing)
    kill()
    start([])
    expect a.sees().advance?.seeds == 125 and advances_in_history(a) == 1
  })
}
