import test_tabs { css }
import server/scenarios { becomes_true }
import ./helpers { Buyer, Garden, Login, garden_with_claim, invited }
import ./main { play }
import ./verdicts

with scenarios

test "a buyer who is short claims, and waits until two other nurseries have reported"
    with test_tabs {
  play(() => {
    garden = Garden()
    (ann, bo, cy) = (garden.sell("ann"), garden.sell("bo"), garden.sell("cy"))
    ann.reports(699)
    tab = ann.page()
    expect tab.texts(css(".outcomes strong")) == ["151 seeds", "76 seeds"]
    tab.type("Note for the garden", "Many shoots were brown.")
    tab.click("Claim replacements")
    expect tab.is_visible("Waiting for reports")
      and tab.has_text(css(".history"), "Many shoots were brown.")

    bo.reports(900)
    expect ann.sees().status is :waiting
    cy.reports(900)
    expect becomes_true(15s, () => tab.is_visible("With the manager"))
    cy.takes_count_back()
    expect ann.sees().status is :waiting
  })
}

test "there's no claim without a count that's below the guarantee, and no second claim" {
  play(() => {
    ann = Garden().sell("ann")
    expect ann.claims() fails e and e.message == "Report your count before you claim."
    ann.reports(850)
    expect ann.claims() fails e
      and e.message == "This delivery met the guarantee, so there's nothing to claim."
    ann.reports(849)
    ann.claims()
    expect ann.claims() fails e
      and e.message == "Replacements have already been claimed for this delivery."
  })
}

test "a count can't change under a claim, until the claim is withdrawn" with test_tabs {
  play(() => {
    ann = Garden().sell("ann")
    ann.reports(800)
    ann.claims()
    expect ann.reports(100) fails e
      and e.message == "Withdraw your claim before you change its count."
    expect ann.takes_count_back() fails e and e.kind is :invalid

    ann.page().click("Withdraw the claim")
    expect ann.withdraws() fails e and e.message.starts_with("There's no open claim")
    seen = ann.seen()
    ann.reports(100)
    expect ann.client().send(Server.claims.make(seen, "")) fails e and e.code == "changed_elsewhere"
    ann.claims()
    expect ann.client().send(Server.claims.withdraw(seen)) fails e and e.code == "changed_elsewhere"
  })
}

test "a screen that shows an earlier claim can't end the next one, though its count is the same" {
  by_manager = each(true, false)
  play(() => {
    (garden, ann, _, _) = garden_with_claim()
    first_claim = ann.seen()
    garden.manager().send(Server.verdicts.send_back(first_claim, :recount))
    ann.client().send(Server.claims.make(ann.seen(), "We counted again, and it's right."))

    (client, call) = if by_manager {
      (garden.manager(), Server.verdicts.send_back(first_claim, :recount))
    } else {
      (ann.client(), Server.claims.withdraw(first_claim))
    }

    expect client.send(call) fails e and e.code == "changed_elsewhere"
    expect ann.sees().status is :ready
  })
}

test "neither the garden nor another nursery can make or withdraw a buyer's claim" {
  play(() => {
    garden = Garden()
    (ann, bo) = (garden.sell("ann"), garden.sell("bo"))
    ann.reports(700)
    for is_making in [true, false] {
      seen = ann.seen()
      call = if is_making { Server.claims.make(seen, "") } else { Server.claims.withdraw(seen) }
      expect garden.manager().send(call) fails e and e.kind is :forbidden
      expect bo.client().send(call) fails e and e.kind is :not_found
      ann.client().send(call)
    }
  })
}

test "a buyer can't claim and withdraw without end, and a colleague can still claim" {
  play(() => {
    ann = Garden().sell("ann")
    ann.reports(699)
    for _ in 0..49 {
      ann.client().send(Server.claims.make(ann.seen(), "🌴".repeat(500)))
      ann.withdraws()
    }

    ann.reports(698)
    expect ann.claims() fails e
      and e.message
        == "You've changed this delivery 100 times, so someone else at your nursery has to take it from here."
    _ = invited("al", nursery_id: ann.id.nursery)
    Buyer { ..ann, login: Login("al") }.claims()
    expect ann.sees().status is :waiting
  })
}
