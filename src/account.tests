import test_tabs { css, open_tab }
import server/scenarios { anonymous }
import ./helpers { invited, sign_in_by_form, signed_in }
import ./main { play }

test "signing in takes the right password, which its owner can change" with scenarios, test_tabs {
  play(() => {
    (_, tab) = (invited("ann"), open_tab("/"))
    sign_in_by_form(tab, "ann", "a-wrong-one")
    expect tab.is_visible("Those details don't match an account.")
    sign_in_by_form(tab, "ann", "a-password")
    tab.visit("/account")
    tab.type("Current password", "a-password")
    tab.type("New password", "another-password")
    tab.click("Change password")
    expect tab.is_visible("Your password has been changed.")
  })
}

test "nobody joins by themselves, with or without a code" with scenarios {
  code: Text? = each(none, "")
  play(() => {
    joining = Server.account.join("bo", "bo@example.com", "a-password", code)
    expect anonymous().send(joining) fails e
      and e.kind is :forbidden
      and e.message == "You need an invitation to join."
    expect anonymous().send(Server.account.sign_in("bo@example.com", "a-password")) fails _
  })
}

test "the sign-in form offers no way to create an account" with scenarios, test_tabs {
  play(() => {
    tab = open_tab("/")
    expect tab.texts(css(".sign-in :is(button, a, p)"))
      == ["Sign in", "Forgot your password?", "New here? Ask the seed garden to invite you."]
  })
}

test "someone changes the name that they're shown by" with scenarios, test_tabs {
  play(() => {
    tab = signed_in("manager").open_tab("/account")
    tab.type("Your name", "Siti Rahma")
    tab.click("Save name")
    expect tab.has_text(css(".me"), "Siti Rahma")
  })
}
