import calls { Edit, Seen }
import server/access_test { Customer }
import server/scenarios { TestClient, anonymous }
import server/two_worlds
import ./account
import ./batches { BatchDetails }
import ./claims
import ./counts
import ./deliveries { Sending }
import ./helpers {
  Buyer, Garden, add_batch, add_dated_batch, add_nursery, correction, dated_garden, day,
  garden_with_claim, id_of, invited, send_seeds,
}
import ./main { play }
import ./nurseries { NurseryDetails }
import ./people
import ./shown { Figures, ShownDelivery }
import ./verdicts { Proposal }

with scenarios

// This fails if a buyer can see or change what's another nursery's, or use what's only for staff.
// It finds each export by itself.
test "each route keeps nurseries apart" {
  set_time_limit(5m)
  access_test.run(play, set_up_users, [
    :shared("/_calls/account/join"),
    :shared("/_calls/reset/*"),
  ])
}

// List what a lower role may use after `except`, so that a route that's added later is refused too.
const only_for_managers = """
  /_calls/deliveries/extend /_calls/people/* /_calls/verdicts/* except /_calls/people/list
  /_calls/people/withdraw /_calls/people/set_disabled /_calls/verdicts/claims
  /_calls/verdicts/review /_calls/verdicts/mark_replaced
  """

// This is called for each of two nurseries, on one server. If the test can't make an export work,
// it prints a line to add here, and a release waits for that.
fn set_up_users(name: Str) -> Customer {
  (signed_out, garden) = (invited("old-{name}").0, Garden("batch-{name}"))
  expect signed_out.post("/_calls/sign_out", "").status() == 204
  ((clerk, _), (leaver, leaver_id)) =
    (invited("clerk-{name}", :clerk), invited("left-{name}", :clerk))
  (manager, buyer) = (garden.manager(), buyer_at_each_stage(garden, name))
  Customer {
    people: [buyer.client()],
    staff: [copy manager, copy clerk],  // They may see every nursery's data.
    staff_only: [
      "/_calls/people/*",
      "/_calls/batches/*",
      "/_calls/nurseries/*",
      "/_calls/verdicts/*",
      "/_calls/deliveries/* except /_calls/deliveries/one",
    ],
    refused: [(signed_out, "/_calls/account/me"), (clerk, only_for_managers)],
    leavers: [(leaver, manager.new_call(Server.people.set_disabled(leaver_id, true)))],
  }
}

// They have a claim that's ready to confirm, a delivery that's short, and two to count.
fn buyer_at_each_stage(garden: Garden, name: Str) -> Buyer {
  (manager, buyer) = (garden.manager(), garden.sell(name))
  buyer.reports(600)
  buyer.takes_count_back()
  buyer.reports(700)
  buyer.claims()
  buyer.withdraws()
  buyer.claims()
  for other in ["first", "second"] { garden.sell("{other}-{name}").reports(900) }

  for code in ["short", "removed", "uncounted"] {
    id = send_seeds(manager, add_batch(manager, "{code}-{name}"), buyer.id.nursery, 500)
    later = Buyer { ..buyer, id }
    if code == "short" { later.reports(100) }
    if code == "removed" { manager.send(Server.deliveries.remove(later.seen())) }
  }

  dated_id =
    send_seeds(manager, add_dated_batch(manager, "dated-{name}", 0, 14), buyer.id.nursery, 500)
  manager.send(Server.deliveries.extend(Buyer { ..buyer, id: dated_id }.seen(), day("2027-03-20")))
  _ = add_batch(manager, "unsent-{name}")
  buyer
}

test "a clerk who tries a manager's job is told whose job it is" {
  play(() => {
    (garden, ann, bo, _) = garden_with_claim()
    (clerk, clerk_id) = invited("di", :clerk)
    (seen, ann_id) = (ann.seen(), id_of(clerk, "ann"))
    deciding = "Only the garden's manager can decide a claim."
    letting_in = "Only a manager can invite or enable someone."
    appointing = "Only a manager can change who works where."
    for (call, refusal) in [
      (Server.verdicts.confirm(Seen.of(garden.proposal(ann.id))), deciding),
      (Server.verdicts.send_back(seen, :recount), deciding),
      (Server.verdicts.send_advance(seen), "Only the garden's manager can send an advance."),
      (
        Server.deliveries.extend(seen, day("2027-04-01")),
        "Only the garden's manager can give more time.",
      ),
      (Server.people.invite(:buyer, ann.id.nursery, "Al", "al@example.com"), letting_in),
      (Server.people.set_disabled(ann_id, false), letting_in),
      (Server.people.move_buyer(ann_id, bo.id.nursery), appointing),
      (Server.people.set_role(clerk_id, :manager), appointing),
    ] {
      expect clerk.send(call) fails e and e.kind is :forbidden and e.message == refusal
    }
  })
}

// ## Secrets
// Each of these plays a scene twice, changing only a secret, and fails if any route then sends an
// outsider something different.

test "a buyer can't tell another nursery's count, even if it turns their proposal round" {
  set_time_limit(5m)
  two_worlds.run(play, worlds => {
    (garden, ann, bo, cy) = garden_with_claim(bo: 850, cy: 850)
    (seen, proposal) = (bo.seen(), garden.proposal(ann.id))
    _ = worlds.secretly_either(
      owner: bo.client(),
      outsiders: [ann.client(), cy.client(), anonymous()],
      () => bo.client().post_call(Server.counts.report(seen, 100)),
      () => bo.client().post_call(Server.counts.report(seen, 990)),
    )

    for snoop in [ann.client(), cy.client()] { guess_at(bo, 100, proposal, snoop) }
  })
}

test "a verdict tells a buyer no more than whether the batch did poorly" {
  set_time_limit(5m)
  two_worlds.run(play, worlds => {
    (garden, ann, bo, _) = garden_with_claim()
    (seen, proposal) = (bo.seen(), garden.proposal(ann.id))
    _ = worlds.secretly_either(
      owner: bo.client(),
      outsiders: [ann.client()],
      () => bo.client().post_call(Server.counts.report(seen, 100)),
      () => bo.client().post_call(Server.counts.report(seen, 990)),
    )

    garden.confirm(ann.id)
    guess_at(bo, 100, proposal, ann.client())
  })
}

test "a buyer can't tell how many seeds another nursery was sent" {
  set_time_limit(5m)
  two_worlds.run(play, worlds => {
    (garden, ann, _, _) = garden_with_claim()
    di = garden.sell("di")
    corrections = [correction(di.sees(), 500), correction(di.sees(), 90_000, "2027-02-01")]
    _ = worlds.secretly_either(
      owner: garden.manager(),
      outsiders: [ann.client()],
      () => garden.manager().post_call(corrections[0]),
      () => garden.manager().post_call(corrections[1]),
    )

    di.reports(500)
    garden.confirm(ann.id)
    guess_at(di, 500, garden.proposal(ann.id), ann.client(), seeds: 500)
  })
}

test "a buyer can't tell that another nursery has claimed, or what its note says" {
  set_time_limit(5m)
  two_worlds.run(play, worlds => {
    (garden, ann, bo, cy) = garden_with_claim()
    claiming = Server.claims.make(bo.seen(), "Our pump failed in February.")
    _ = worlds.secretly(
      owner: bo.client(),
      outsiders: [ann.client(), cy.client()],
      () => bo.client().post_call(claiming),
    )

    for snoop in [ann.client(), cy.client()] { guess_at(bo, 500, garden.proposal(bo.id), snoop) }
  })
}

test "a buyer can't tell whether another nursery's claim was confirmed or sent back" {
  set_time_limit(5m)
  two_worlds.run(play, worlds => {
    (garden, ann, bo, cy) = garden_with_claim()
    bo.claims()
    (seen, proposal) = (bo.seen(), garden.proposal(bo.id))
    _ = worlds.secretly_either(
      owner: garden.manager(),
      outsiders: [ann.client(), cy.client()],
      () => garden.manager().post_call(Server.verdicts.confirm(Seen.of(proposal))),
      () => garden.manager().post_call(Server.verdicts.send_back(seen, :recount)),
    )

    for snoop in [ann.client(), cy.client()] { guess_at(bo, 500, proposal, snoop) }
  })
}

test "a buyer can't tell that another nursery was sent an advance" {
  set_time_limit(5m)
  two_worlds.run(play, worlds => {
    (garden, ann, bo, cy) = garden_with_claim()
    bo.claims()
    (advancing, proposal) = (Server.verdicts.send_advance(bo.seen()), garden.proposal(bo.id))
    _ = worlds.secretly(
      owner: garden.manager(),
      outsiders: [ann.client(), cy.client()],
      () => garden.manager().post_call(advancing),
    )

    for snoop in [ann.client(), cy.client()] { guess_at(bo, 500, proposal, snoop) }
  })
}

test "a buyer can't tell that a verdict rested on their count, even by correcting it" {
  set_time_limit(5m)
  two_worlds.run(play, worlds => {
    (garden, ann, bo, cy) = garden_with_claim(bo: 0, cy: 950)
    proposal = garden.proposal(ann.id)
    confirming = Server.verdicts.confirm(Seen.of(proposal))
    _ = worlds.secretly(
      owner: garden.manager(),
      outsiders: [bo.client(), cy.client()],
      () => garden.manager().post_call(confirming),
    )

    bo.reports(950)
    cy.takes_count_back()
    for snoop in [bo.client(), cy.client()] { guess_at(ann, 699, proposal, snoop) }
  })
}

test "a buyer can't tell that a report which their verdict rested on has changed" {
  set_time_limit(5m)
  two_worlds.run(play, worlds => {
    (garden, ann, bo, _) = garden_with_claim(bo: 0, cy: 950)
    garden.confirm(ann.id)
    correcting = Server.counts.report(bo.seen(), 950)
    _ = worlds.secretly(
      owner: bo.client(),
      outsiders: [ann.client()],
      () => bo.client().post_call(correcting),
    )

    guess_at(bo, 950, garden.proposal(ann.id), ann.client())
  })
}

test "a buyer can't tell one other report from none, or three from two" {
  set_time_limit(5m)
  earlier_reports = each(0, 2)
  two_worlds.run(play, worlds => {
    garden = Garden()
    (ann, bo, cy, di) =
      (garden.sell("ann"), garden.sell("bo"), garden.sell("cy"), garden.sell("di"))
    ann.reports(699)
    ann.claims()
    for other in [cy, di][..earlier_reports] { other.reports(500) }
    (reporting, proposal) = (Server.counts.report(bo.seen(), 500), garden.proposal(ann.id))
    _ = worlds.secretly(
      owner: bo.client(),
      outsiders: [ann.client()],
      () => bo.client().post_call(reporting),
    )

    guess_at(bo, 500, proposal, ann.client())
  })
}

test "a buyer can't tell another nursery's counting days, or that its count is still to come" {
  set_time_limit(5m)
  two_worlds.run(play, worlds => {
    garden = dated_garden()
    [ann, bo, cy, di] = ["ann", "bo", "cy", "di"].map(
      name => garden.sell(name, sent_on: "2027-01-04")
    ) else panic("there are four")
    for buyer in [ann, bo, cy] { buyer.reports(800) }
    ann.claims()
    (seen, proposal) = (di.seen(), garden.proposal(ann.id))
    _ = worlds.secretly_either(
      owner: garden.manager(),
      outsiders: [ann.client(), bo.client()],
      () => garden.manager().post_call(Server.deliveries.extend(seen, day("2027-04-20"))),
      () => garden.manager().post_call(Server.deliveries.remove(seen)),
    )

    for snoop in [ann.client(), bo.client()] { guess_at(di, 500, proposal, snoop) }
  })
}

type Secret = how_many | which | that_one_was_removed

// This calls every export that the server has, so nobody has to list a new one.
test "a buyer can't tell which other nurseries got a batch, or how many" {
  set_time_limit(5m)
  (secret, has_claim) = each(
    (Secret.how_many, false),
    (Secret.how_many, true),
    (Secret.which, false),
    (Secret.that_one_was_removed, false),
  )
  two_worlds.run(play, worlds => {
    garden = Garden()
    (manager, ann, bo) = (garden.manager(), garden.sell("ann"), garden.sell("bo"))
    sending = Sending { seeds: 1_000, sent_on: day("2027-01-04") }
    recording = ["Cy", "Di"].map(name => {
      Server.deliveries.record(garden.batch, add_nursery(manager, name), sending)
    })

    (removing, proposal) = (Server.deliveries.remove(bo.seen()), garden.proposal(ann.id))
    outsiders = [ann.client(), anonymous()]
    _ = match secret {
      :how_many =>
        worlds.secretly(owner: manager, outsiders: outsiders, () => manager.post_call(recording[0]))
      :which => worlds.secretly_either(
        owner: manager,
        outsiders: outsiders,
        () => manager.post_call(recording[0]),
        () => manager.post_call(recording[1]),
      )
      :that_one_was_removed =>
        worlds.secretly(owner: manager, outsiders: outsiders, () => manager.post_call(removing))
    }

    if has_claim {
      ann.reports(699)
      ann.claims()
    }

    guess_at(bo, 500, proposal, ann.client())
  })
}

test "a buyer can't tell another nursery's name" {
  set_time_limit(5m)
  two_worlds.run(play, worlds => {
    (garden, ann, bo, _) = garden_with_claim()
    proposal = garden.proposal(ann.id)
    was = NurseryDetails { name: "bo's nursery", region: "" }
    renaming = ["Bukit Lima", "Tanah Merah"].map(name => {
      Server.nurseries.update(bo.id.nursery, Edit.of(was, NurseryDetails { ..was, name }))
    })

    _ = worlds.secretly_either(
      owner: garden.manager(),
      outsiders: [ann.client(), anonymous()],
      () => garden.manager().post_call(renaming[0]),
      () => garden.manager().post_call(renaming[1]),
    )

    guess_at(bo, 500, proposal, ann.client())
  })
}

test "only staff can tell what someone's email address is" {
  set_time_limit(5m)
  two_worlds.run(play, worlds => {
    (garden, ann, bo, _) = garden_with_claim()
    manager = garden.manager()
    _ = worlds.secretly_either(
      owner: manager,
      outsiders: [ann.client(), anonymous()],
      () => manager.post_call(Server.people.invite(:clerk, none, "Di", "di@example.com")),
      () => manager.post_call(Server.people.invite(:clerk, none, "Di", "do@example.com")),
    )

    guess_at(bo, 500, garden.proposal(ann.id), ann.client())
  })
}

// A refusal that came only for the wrong figures would let a snoop confirm a guess. So this sends
// each call about a delivery, with a guess at the victim's count, and tries taking Bo's name.
fn guess_at(
  victim: Buyer,
  seedlings: Int,
  proposal: Proposal,
  snoop: TestClient,
  seeds: Int = 1_000,
) {
  own_name = snoop.send(Server.account.me()).name
  _ = snoop.send(Server.account.rename(Edit.of(own_name, "bo")))

  for id in [victim.id, proposal.figures.id] {
    _ = snoop.post_call(Server.deliveries.one(id))
    _ = snoop.post_call(Server.verdicts.review(id))
  }

  guess = Seen.of(Figures { ..victim.sees().figures, seeds, seedlings })
  expect snoop.send(
    correction(ShownDelivery { ..victim.sees(), figures: guess.value }, seeds)
  ) fails _
  batch = BatchDetails { code: "SG-1", variety: "Deli × AVROS", guarantee: 85 }
  expect snoop.send(Server.batches.update(victim.id.batch, Edit.of(batch, batch))) fails _
  for call in [
    Server.claims.withdraw(guess),
    Server.verdicts.mark_replaced(victim.id),
    Server.counts.report(guess, 1),
    Server.counts.take_back(guess),
    Server.claims.make(guess, ""),
    Server.deliveries.remove(guess),
    Server.deliveries.extend(guess, day("2027-04-01")),
    Server.verdicts.send_back(guess, :recount),
    Server.verdicts.send_advance(guess),
    Server.verdicts.confirm(Seen.of(proposal)),
  ] {
    expect snoop.send(call) fails _
  }
}
