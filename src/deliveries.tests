import server/scenarios { TestClient }
import ./account { joined, signed_in }
import ./batches { add_batch }
import ./main { play }
import ./nurseries { add_nursery }

with scenarios

pub fn day(text: Str) -> time.Date { time.Date.parse(text) else panic("that isn't a date") }

pub fn send_seeds(
  staff: TestClient,
  batch: Str,
  nursery: Str,
  seeds: Seeds,
  sent_on: Str = "2027-01-04",
) -> DeliveryId {
  staff.send(Server.deliveries.record(batch, nursery, Sending { seeds, sent_on: day(sent_on) }))
  DeliveryId { batch, nursery }
}

test "a nursery has one delivery of a batch, which can't be dated in the future" {
  play(() => {
    manager = signed_in("manager")
    (batch, east) = (add_batch(manager, "SG-1"), add_nursery(manager, "East"))
    expect send_seeds(manager, batch, east, 500, each("2027-03-02", "9999-12-31")) fails e
      and e.message == "That day hasn't come yet."
    expect send_seeds(manager, batch, "nowhere", 500) fails e and e.message == "Choose a nursery."
    _ = send_seeds(manager, batch, east, 500, "2027-03-01")
    expect send_seeds(manager, batch, east, 900) fails e
      and e.message.contains("already has a delivery")
    expect manager.send(Server.deliveries.of_batch(batch)).map(it => it.figures.seeds) == [500]
  })
}

test "a delivery isn't corrected or removed from a screen that's out of date" {
  play(() => {
    manager = signed_in("manager")
    id = send_seeds(manager, add_batch(manager, "SG-1"), add_nursery(manager, "East"), 500)
    seen = Seen.of(manager.send(Server.deliveries.of_nursery(id.nursery))[0].figures)
    was = Sending { seeds: 500, sent_on: day("2027-01-04") }
    _ = manager.send(Server.deliveries.correct(id, Edit.of(was, Sending { ..was, seeds: 600 })))
    expect manager.send(Server.deliveries.correct(id, Edit.of(was, Sending {
      ..was,
      seeds: 700,
    }))) fails e and e.code == "changed_elsewhere"

    expect manager.send(Server.deliveries.remove(seen)) fails e and e.code == "changed_elsewhere"

    manager.send(Server.deliveries.remove(Seen.of(Figures { ..seen.value, seeds: 600 })))
    expect manager.send(Server.deliveries.of_batch(id.batch)).is_empty()
  })
}

test "a buyer can't record a delivery, or list a batch's" {
  play(() => {
    (manager, ann) = (signed_in("manager"), joined("ann"))
    (batch, east) = (add_batch(manager, "SG-1"), add_nursery(manager, "East"))
    expect send_seeds(ann, batch, east, 500) fails e and e.kind is :forbidden
    expect ann.send(Server.deliveries.of_batch(batch)) fails e and e.kind is :forbidden
    expect ann.send(Server.deliveries.of_nursery(east)) fails e and e.kind is :forbidden
  })
}
