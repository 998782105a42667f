import tasks
import server/scenarios { kill, start }
import ../share/guarantee { Award }
import ./batches { add_batch }
import ./deliveries { send_seeds }
import ./helpers { Buyer, Garden, garden_with_claim }
import ./main { play }
import ./people { invited }
import ./claims

with scenarios

test "a batch that did poorly elsewhere is replaced in full, and otherwise by half" {
  (cy_count, award, owed) = each((799, Award.full, 151), (800, Award.half, 76))
  play(() => {
    (garden, ann, _, _) = garden_with_claim(bo: 900, cy: cy_count)
    expect ann.sees().verdict is none
    garden.confirm(ann.id)
    expect ann.sees().status is :owed
    expect ann.sees().verdict is some(it) and it.award == award and it.seeds == owed
  })
}

test "a claim waits, whatever its own nursery and other batches have reported" {
  play(() => {
    garden = Garden()
    (ann, bo, cy) = (garden.sell("ann"), garden.sell("bo"), garden.sell("cy"))
    other_batch = add_batch(garden.manager, "SG-2")
    Buyer { ..cy, id: send_seeds(garden.manager, other_batch, cy.id.nursery, 1_000) }.reports(0)
    bo.reports(0)
    ann.reports(0)
    ann.claims()
    expect ann.sees().status is :waiting
    expect garden.confirm(ann.id) fails e
      and e.message == "Too few other nurseries have reported on this batch."
  })
}

test "only a manager confirms, only an open claim, and only the award that's proposed" {
  play(() => {
    (garden, ann, bo, _) = garden_with_claim(bo: 800, cy: 1_000)
    proposal = garden.proposal(ann.id)
    for other in [invited("di", :clerk).0, ann.client, bo.client] {
      expect other.send(Server.verdicts.confirm(Seen.of(proposal))) fails e and e.kind is :forbidden
    }

    expect ann.client.send(Server.verdicts.review(ann.id)) fails e and e.kind is :forbidden
    expect garden.confirm(bo.id) fails e and e.message.starts_with("There's no open claim")
    forged = Proposal { ..proposal, others: Comparison { ..proposal.others, award: :full } }
    expect garden.manager.send(Server.verdicts.confirm(Seen.of(forged))) fails e
      and e.code == "changed_elsewhere"
  })
}

test "a verdict is final, and keeps the counts that it was reached on" {
  play(() => {
    (garden, ann, bo, _) = garden_with_claim(bo: 500, cy: 500)
    garden.confirm(ann.id)
    (verdict, review) = (ann.sees().verdict, garden.manager.send(Server.verdicts.review(ann.id)))
    bo.reports(1_000)
    garden.sell("di", 90_000).reports(90_000)

    expect garden.confirm(ann.id) fails e and e.message == "This claim has already been confirmed."
    expect ann.client.send(Server.claims.withdraw(ann.id)) fails e
      and e.message == "This claim has already been confirmed."
    expect ann.reports(0) fails e
      and e.message == "Replacements were granted on this count, so it can't change."
    expect ann.claims() fails e and e.message.contains("already been claimed")
    expect ann.sees().verdict == verdict
    expect garden.manager.send(Server.verdicts.review(ann.id)) == review
  })
}

test "of two managers who confirm while the buyer withdraws, just one gets their way" {
  play(() => {
    simulate(only: [], () => {
      (garden, ann, _, _) = garden_with_claim(bo: 500, cy: 500)
      confirming = Server.verdicts.confirm(Seen.of(garden.proposal(ann.id)))
      people = [garden.manager, invited("mo", :manager).0, ann.client]
      calls_made = [confirming, confirming, Server.claims.withdraw(ann.id)]
      statuses = tasks.map_index(3, i => people[i].post_call(calls_made[i]).status())
      expect statuses.count(status => status < 300) == 1
      expect ann.sees().status == if statuses[2] < 300 { :short } else { :owed }
    })
  })
}

test "replacements are granted once, even if the server crashes or its disk fails" {
  play(() => {
    (garden, ann, _, _) = garden_with_claim(bo: 500, cy: 500)
    confirming = Server.verdicts.confirm(Seen.of(garden.proposal(ann.id)))
    same_call = garden.manager.with_header("idempotency-key", "first-verdict")
    _ = simulate(() => same_call.post_call(confirming))
    same_call.send(confirming)
    kill()
    start([])
    page = ann.client.send(Server.deliveries.one(ann.id))
    expect page.delivery.verdict?.seeds == 151
    expect page.history.count(event => event.step is :confirmed(_)) == 1
  })
}
