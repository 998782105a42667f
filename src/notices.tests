import server/scenarios { Checkpoint, checkpoint, last_as_reply, wait }
import ./helpers { garden_with_claim }
import ./main { play }
import ./people { invited }
import ./verdicts

with scenarios

fn mail_count(since: Checkpoint, name: Str) -> Int {
  since.outgoing_calls("MAIL {name}@example.com").size
}

fn last_mail(since: Checkpoint, name: Str) -> Text {
  wait(20s)
  last_as_reply(since.outgoing_calls("MAIL {name}@example.com")).body
}

test "each step that the garden takes is mailed to that nursery's current buyers, and nobody else" {
  play(() => {
    (garden, ann, _, _) = garden_with_claim()
    _ = invited("al", nursery_id: ann.id.nursery)
    (_, leaver_id) = invited("ex", nursery_id: ann.id.nursery)
    garden.manager.send(Server.people.set_disabled(leaver_id, true))
    since = checkpoint()

    garden.manager.send(Server.verdicts.send_back(ann.seen(), :recount))
    expect last_mail(since, "ann").starts_with("Your claim has been sent back, for batch SG-1.")
    ann.claims()
    garden.confirm(ann.id)
    expect last_mail(since, "ann").starts_with("Your claim has been confirmed")
    garden.manager.send(Server.verdicts.mark_replaced(ann.id))
    last = last_mail(since, "ann")
    expect last.starts_with("Your replacements have been sent")
    expect last.contains("https://app.example/deliveries/{ann.id.batch}/{ann.id.nursery}")
    expect ["ann", "al", "ex", "bo"].map(name => mail_count(since, name)) == [3, 3, 0, 0]
  })
}
