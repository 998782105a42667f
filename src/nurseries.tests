import test_tabs { css }
import server/scenarios { TestClient }
import ./helpers { add_nursery, signed_in }
import ./main { play }

with scenarios

test "staff add nurseries and edit them, and no two share a name" with test_tabs {
  play(() => {
    tab = signed_in("manager").open_tab("/nurseries")
    expect tab.has_text(css("main"), "No nurseries yet")
    for name in ["Tanah Merah", "Bukit Lima"] {
      tab.click("Add a nursery")
      tab.type("Name", name)
      tab.click("Add nursery")
      expect tab.texts(css("h1")) == [name]
      tab.click("Nurseries")
    }

    tab.click("Tanah Merah")
    tab.click("Edit")
    tab.type("Name", "BUKIT LIMA")
    tab.click("Save")
    expect tab.is_visible("Another nursery has that name.")
    tab.type("Name", "Tanah Hitam")
    tab.type("Region", "Riau")
    tab.click("Save")
    tab.click("Nurseries")
    expect tab.texts(css("tbody td:nth-child(1)")) == ["Bukit Lima", "Tanah Hitam"]
    expect tab.texts(css("tbody td:nth-child(2)")) == ["", "Riau"]
  })
}

test "a second space doesn't make a second nursery" {
  play(() => {
    manager = signed_in("manager")
    _ = add_nursery(manager, "Bukit Lima")
    expect add_nursery(manager, "Bukit  Lima") fails e
      and e.message == "Another nursery has that name."
  })
}
