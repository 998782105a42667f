import server/scenarios { Checkpoint, checkpoint, set_peer, wait }
import ./helpers { add_nursery, expected_lines, garden_with_claim, invited, mail_since }
import ./main { play }
import ./people
import ./verdicts

with scenarios

fn expect_ann_is_told(since: Checkpoint, subject: Str, id: DeliveryId) {
  wait(20s)
  expect mail_since(since, to: "ann").last()?.lines == expected_lines(subject, id)
}

test "each step that the garden takes is mailed to that nursery's current buyers, and nobody else" {
  play(() => {
    (garden, ann, _, _) = garden_with_claim()
    _ = invited("al", nursery_id: ann.id.nursery)
    (_, leaver_id) = invited("ex", nursery_id: ann.id.nursery)
    garden.manager().send(Server.people.set_disabled(leaver_id, true))
    since = checkpoint()

    garden.manager().send(Server.verdicts.send_back(ann.seen(), :recount))
    expect_ann_is_told(since, "Your claim has been sent back", ann.id)
    ann.claims()
    garden.confirm(ann.id)
    expect_ann_is_told(since, "Your claim has been confirmed", ann.id)
    garden.manager().send(Server.verdicts.mark_replaced(ann.id))
    expect_ann_is_told(since, "Your replacements have been sent", ann.id)
    expect ["ann", "al", "ex", "bo"].map(name => mail_since(since, to: name).size) == [3, 3, 0, 0]
  })
}

// two_worlds doesn't compare mail, so this gives the whole of it.
test "a buyer gets the same mail, whatever the other nurseries counted, claimed and were granted" {
  (bo_count, bo_claims) = each((100, true), (100, false), (1_000, false))
  play(() => {
    (garden, ann, bo, _) = garden_with_claim(bo: bo_count, cy: 900)
    since = checkpoint()
    if bo_claims {
      bo.claims()
      garden.confirm(bo.id)
    }

    garden.manager().send(Server.verdicts.send_back(ann.seen(), :recount))
    ann.claims()
    garden.confirm(ann.id)
    garden.manager().send(Server.verdicts.mark_replaced(ann.id))
    wait(1m)

    headlines: List<Text> = [
      "Your claim has been sent back",
      "Your claim has been confirmed",
      "Your replacements have been sent",
    ]
    mails = mail_since(since, to: "ann")
    expect mails.map(it => it.subject) == headlines
    expect mails.map(it => it.to).all(to => to == "ann@example.com")
    expect mails.map(it => it.lines) == headlines.map(it => expected_lines(it, ann.id))
    expect mail_since(since, to: "bo").size == if bo_claims { 1 } else { 0 }
  })
}

test "mail that was held up isn't sent to a buyer who has moved since" {
  play(() => {
    (garden, ann, _, _) = garden_with_claim()
    (_, mover_id) = invited("al", nursery_id: ann.id.nursery)
    since = checkpoint()
    set_peer("smtp", :down)
    garden.confirm(ann.id)
    garden.manager().send(Server.people.move_buyer(mover_id, add_nursery(garden.manager(), "West")))
    set_peer("smtp", :ok)
    wait(1h)
    expect ["ann", "al"].map(name => mail_since(since, to: name).size) == [1, 0]
  })
}
