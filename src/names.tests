// Batch codes and nurseries' names, typed or pasted in ways that a reader can't tell apart.
import calls { Edit }
import test_tabs { css }
import server/scenarios { TestClient }
import ./account { signed_in }
import ./batches { add_batch, BatchDetails }
import ./deliveries { send_seeds }
import ./main { play }
import ./nurseries { NurseryDetails, add_nursery }

table Gap   | text: Str {
  space     | " "
  two       | "  "
  no_break  | "\u{a0}"
  tab       | "\t"
  line      | " \n"
  broken_up | " \u{200b} "
}

table Unseen  | text: Str {
  nothing     | ""
  zero_width  | "\u{200b}"
  direction   | "\u{200e}"
  soft_hyphen | "\u{ad}"
  byte_order  | "\u{feff}"
}

data Spelling { gap: Gap, unseen: [Unseen; 3], is_shouted: Bool, is_padded: Bool }

fn Spelling.of_two_words(self) -> Text {
  (first, inner, last) = (@unseen[0].text, @unseen[1].text, @unseen[2].text)
  padding = if @is_padded { @gap.text } else { "" }
  name: Text = "{first}{padding}Bu{inner}kit{@gap.text}Lima{padding}{last}"
  if @is_shouted { name.upper_ascii() } else { name }
}

type Record = batch | nursery

fn Record.add(self, staff: TestClient, name: Str) -> Text {
  if self is :batch { add_batch(staff, name) } else { add_nursery(staff, name) }
}

fn Record.rename(self, staff: TestClient, id: Str, name: Str) {
  if self is :batch {
    was = staff.send(Server.batches.one(id)).details
    _ = staff.send(Server.batches.update(id, Edit.of(was, BatchDetails { ..was, code: name })))
  } else {
    was = staff.send(Server.nurseries.one(id)).details
    _ = staff.send(Server.nurseries.update(id, Edit.of(was, NurseryDetails { ..was, name })))
  }
}

test "two records never read the same, and those that read differently are both allowed" (
  record: Record,
  first: Spelling,
  second: Spelling,
) with scenarios {
  play(() => {
    manager = signed_in("manager")
    id = record.add(manager, first.of_two_words())
    expect record.add(manager, second.of_two_words()) fails e and e.message.starts_with("Another")

    other = record.add(manager, "BukitLima")
    _ = record.add(manager, "Bukit Limá")
    expect record.rename(manager, other, second.of_two_words()) fails e
      and e.message.starts_with("Another")
    record.rename(manager, id, second.of_two_words())
  })
}

// Whoever is told to add a nursery that's there may add it under a second name.
test "a nursery that exists is offered or said to have the batch, however its name is typed" (
  saved: Spelling,
  typed: Spelling,
  is_served: [Bool; 2],
) with scenarios, test_tabs {
  set_time_limit(5m)
  play(() => {
    manager = signed_in("manager")
    batch = add_batch(manager, "SG-1")
    for i, name in [saved.of_two_words(), "Old Bukit Lima"] {
      nursery = add_nursery(manager, name)
      if is_served[i] { _ = send_seeds(manager, batch, nursery, 1_000) }
    }

    tab = manager.open_tab("/batches/{batch}")
    tab.click("Record a delivery")
    tab.type("Sent to", typed.of_two_words().replace("\n", ""))
    expect not tab.screen().contains("No such nursery")
    expect tab.count(css("[role=option]")) == is_served.count(it => not it)
    expect tab.is_visible("All the nurseries that match already have a delivery of this batch.")
      == is_served.all(it => it)
  })
}
