import server/scenarios { Checkpoint, checkpoint, last_as_reply, set_peer, wait }
import ./helpers { add_nursery, garden_with_claim, invited }
import ./main { play }
import ./people
import ./verdicts

with scenarios

fn mail_count(since: Checkpoint, name: Str) -> Int {
  since.outgoing_calls("MAIL {name}@example.com").size
}

fn last_mail(since: Checkpoint, name: Str) -> Text {
  wait(20s)
  last_as_reply(since.outgoing_calls("MAIL {name}@example.com")).body
}

test "each step that the garden takes is mailed to that nursery's current buyers, and nobody else" {
  play(() => {
    (garden, ann, _, _) = garden_with_claim()
    _ = invited("al", nursery_id: ann.id.nursery)
    (_, leaver_id) = invited("ex", nursery_id: ann.id.nursery)
    garden.manager().send(Server.people.set_disabled(leaver_id, true))
    since = checkpoint()

    garden.manager().send(Server.verdicts.send_back(ann.seen(), :recount))
    expect last_mail(since, "ann").starts_with("Your claim has been sent back, for batch SG-1.")
    ann.claims()
    garden.confirm(ann.id)
    expect last_mail(since, "ann").starts_with("Your claim has been confirmed")
    garden.manager().send(Server.verdicts.mark_replaced(ann.id))
    last = last_mail(since, "ann")
    expect last.starts_with("Your replacements have been sent")
    expect last.contains("https://app.example/deliveries/{ann.id.batch}/{ann.id.nursery}")
    expect ["ann", "al", "ex", "bo"].map(name => mail_count(since, name)) == [3, 3, 0, 0]
  })
}

// two_worlds doesn't compare mail, so this gives the whole of it.
test "a buyer gets the same mail, whatever the other nurseries counted, claimed and were granted" {
  (bo_count, bo_claims) = each((100, true), (100, false), (1_000, false))
  play(() => {
    (garden, ann, bo, _) = garden_with_claim(bo: bo_count, cy: 900)
    since = checkpoint()
    if bo_claims {
      bo.claims()
      garden.confirm(bo.id)
    }

    garden.manager().send(Server.verdicts.send_back(ann.seen(), :recount))
    ann.claims()
    garden.confirm(ann.id)
    garden.manager().send(Server.verdicts.mark_replaced(ann.id))
    wait(1m)

    link: Text = "https://app.example/deliveries/{ann.id.batch}/{ann.id.nursery}"
    headlines: List<Text> = [
      "Your claim has been sent back",
      "Your claim has been confirmed",
      "Your replacements have been sent",
    ]
    mails = since.outgoing_calls("MAIL ann@example.com")
    expect mails.map(it => it.header("subject")) == headlines
    expect mails.map(it => it.header("to")).all(to => to == "ann@example.com")
    expect mails.map(it => it.body.lines().join("|"))
      == headlines.map(it => "{it}, for batch SG-1.||The details are here:|{link}")
    expect mail_count(since, "bo") == if bo_claims { 1 } else { 0 }
  })
}

test "mail that was held up isn't sent to a buyer who has moved since" {
  play(() => {
    (garden, ann, _, _) = garden_with_claim()
    (_, mover_id) = invited("al", nursery_id: ann.id.nursery)
    since = checkpoint()
    set_peer("smtp", :down)
    garden.confirm(ann.id)
    garden.manager().send(Server.people.move_buyer(mover_id, add_nursery(garden.manager(), "West")))
    set_peer("smtp", :ok)
    wait(1h)
    expect ["ann", "al"].map(name => mail_count(since, name)) == [1, 0]
  })
}
