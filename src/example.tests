// The example in README.md, taken through the page a step at a time.
import test_tabs { BrowserTab, css, open_tab }
import server/scenarios { checkpoint, wait }
import ./helpers { mail_since, sign_in_by_form }
import ./main { play }

// Returns the path of the link in their invitation.
fn add_nursery_and_buyer(office: BrowserTab, name: Str) -> Text {
  since = checkpoint()
  office.click("Nurseries")
  office.click("Add a nursery")
  office.type("Name", name.upper_ascii())
  office.click("Add nursery")
  office.click("Invite a buyer")
  office.type("Their name", name)
  office.type("Their email", "{name}@example.com")
  office.click("Send invitation")
  wait(20s)
  link = copy mail_since(since, to: name)[0].lines[0]
  Text(link.strip_prefix("https://app.example") else panic("it leads somewhere else"))
}

fn send_batch(office: BrowserTab, nurseries: [Str]) {
  office.click("Batches")
  office.click("Add a batch")
  office.type("Code", "SG-1")
  office.type("Variety", "DxP")
  office.type("Guarantee (%)", "85")
  office.type("First day to count", "0")
  office.click("Add batch")
  for name in nurseries {
    office.click("Record a delivery")
    office.type("Sent to", name)
    office.click(css("[role=option]"))
    office.type("Number of seeds", "1000")
    office.click("Record delivery")
  }
}

fn accept_and_count(name: Str, link: Str, seedlings: Int) -> BrowserTab {
  tab = open_tab(link, browser: name)
  expect tab.is_visible("Choose a password")
  tab.type("Password", "a-password")
  tab.click("Set password")
  tab.click("Sign in with it")
  sign_in_by_form(tab, name, "a-password")
  tab.click(css("tbody a"))
  tab.type("Seedlings that came up", "{seedlings}")
  tab.click("Report count")
  tab
}

test "README.md's example goes from an empty server to a verdict" with scenarios, test_tabs {
  play(() => {
    office = open_tab("/")
    sign_in_by_form(office, "manager", "a-password")
    links = ["a", "b", "c"].map(name => add_nursery_and_buyer(office, name))
    send_batch(office, ["A", "B", "C"])

    a = accept_and_count("a", links[0], 600)
    a.click("Claim replacements")
    expect a.is_visible("Waiting for reports")
    _ = (accept_and_count("b", links[1], 700), accept_and_count("c", links[2], 900))

    office.click("Overview")
    office.click(css("#ready a"))
    expect office.has_text(css(".reason"), "At the 2 other nurseries, 80.0% came up.")
    office.click("Confirm full replacement")
    office.click("Grant")
    wait(5s)
    expect a.is_visible("250 seeds owed")
  })
}
