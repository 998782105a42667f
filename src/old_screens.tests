// Which refusal a screen gets when its delivery has changed since it was drawn. `Figures`, in
// shown.stet, gives the reasons.
import calls { Seen }
import server/scenarios
import ./claims
import ./counts
import ./deliveries
import ./helpers { correction, dated_garden, day, invited }
import ./main { play }
import ./verdicts

with scenarios

const has_changed = "That didn't go through, because this has changed since you saw it. Please check it and try again."
const no_open_claim = "There's no open claim. It may have been withdrawn or sent back."

test "screens that were drawn before a count and a claim are each refused in their own words" {
  play(() => {
    a = dated_garden(0, 84).sell("a")
    (clerk, colleague) = (invited("di", :clerk).0, invited("al", nursery_id: a.id.nursery).0)
    (screen, seen) = (a.sees(), a.seen())
    a.reports(600)
    a.claims()

    expect clerk.send(Server.deliveries.remove(seen)) fails e
      and e.message
        == "The nursery has reported its count. To change this, ask them to take it back."
    expect clerk.send(correction(screen, 900)) fails e
      and e.message
        == "This delivery has changed since you saw it. Look again before you correct it."
    for call in [
      Server.counts.report(seen, 700),
      Server.counts.take_back(seen),
      Server.claims.make(seen, ""),
    ] {
      expect colleague.send(call) fails e and e.message == has_changed
    }
  })
}

test "screens that show a claim which has ended are told what became of it" {
  play(() => {
    garden = dated_garden(0, 84)
    (manager, a) = (garden.manager(), garden.sell("a"))
    for (name, count) in [("b", 700), ("c", 900)] { garden.sell(name).reports(count) }
    a.reports(600)
    a.claims()
    (seen, proposal) = (a.seen(), Seen.of(garden.proposal(a.id)))
    manager.send(Server.verdicts.send_back(seen, :recount))

    expect a.client().send(Server.claims.withdraw(seen)) fails e and e.message == no_open_claim
    for call in [
      Server.verdicts.send_advance(seen),
      Server.verdicts.send_back(seen, :recount),
      Server.verdicts.confirm(proposal),
    ] {
      expect manager.send(call) fails e and e.message == no_open_claim
    }

    a.claims()
    garden.confirm(a.id)
    expect manager.send(Server.deliveries.extend(seen, day("2027-04-01"))) fails e
      and e.message == "This claim has been confirmed, so its count can't be given more time."
    refusal = "The nursery has reported its count, and replacements were granted, so this delivery can't be corrected or removed."
    expect manager.send(Server.deliveries.remove(a.seen())) fails e and e.message == refusal
    expect manager.send(correction(a.sees(), 900)) fails e and e.message == refusal
  })
}
