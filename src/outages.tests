// Mail that's held up while the relay is out of reach.
import server/scenarios { Checkpoint, checkpoint, kill, set_peer, start, wait }
import ./account { signed_in }
import ./helpers { Garden, dated_garden, skip_to }
import ./main { play }
import ./people { invited }

with scenarios

fn subjects(since: Checkpoint, name: Str) -> List<Text> {
  since.outgoing_calls("MAIL {name}@example.com").map(it => it.header("subject"))
}

test "a reminder and the mail about an advance outlast a long outage" {
  (days_down, restarts, reminders): (Int, Bool, List<Text>) =
    each((3, false, ["Please report your count by 24 May 2027"]), (34, true, []))
  play(() => {
    garden = dated_garden()
    (a, _) = (garden.supply("a"), garden.supply("b"))
    (_, leaver_id) = invited("ex", nursery_id: a.id.nursery)
    skip_to("2027-04-01")
    a.buyer().reports(600)
    a.buyer().claims()
    skip_to("2027-05-16", "23:00")

    since = checkpoint()
    set_peer("smtp", :down)
    Garden { ..garden, manager: signed_in("manager") }.advance(a.buyer())
    wait(12h)
    signed_in("manager").send(Server.people.set_disabled(leaver_id, true))
    if restarts {
      kill()
      start([])
    }

    wait(24h * days_down)  // until 11:00 on 20 May, or 20 June
    set_peer("smtp", :ok)
    for _ in 0..2 {
      wait(1h)
      expect subjects(since, "a") == ["Seeds have been sent in advance"]
      expect subjects(since, "b") == reminders and subjects(since, "ex").is_empty()
    }
  })
}
