import test_tabs { css }
import server/scenarios { TestClient }
import ./account { joined, signed_in }
import ./main { play }

pub fn add_batch(staff: TestClient, code: BatchCode, guarantee: Guarantee = 85) -> Text {
  staff.send(Server.batches.add(BatchDetails { code, variety: "Deli × AVROS", guarantee }))
}

test "staff add batches, and no two share a code" with scenarios, test_tabs {
  play(() => {
    tab = signed_in("manager").open_tab("/batches")
    expect tab.has_text(css("main"), "No batches yet")
    for code in ["SG-1", "sg-1 "] {
      tab.click("Add a batch")
      tab.type("Code", code)
      tab.type("Variety", "Deli × AVROS")
      tab.type("Guarantee", "85")
      tab.click("Add batch")
    }

    expect tab.is_visible("Another batch has that code.")
    expect tab.texts(css("tbody td")) == ["SG-1", "Deli × AVROS", "85%"]
  })
}

test "a buyer can't list or add batches" with scenarios {
  play(() => {
    ann = joined("ann")
    details = BatchDetails { code: "SG-1", variety: "Deli × AVROS", guarantee: 85 }
    expect ann.send(Server.batches.list()) fails e and e.kind is :forbidden
    expect ann.send(Server.batches.add(details)) fails e
      and e.message == "That's only for the seed garden's staff."
  })
}
