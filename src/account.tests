import test_tabs { css, open_tab }
import server/scenarios { anonymous, checkpoint, wait }
import ./main { play }
import ./testing/users { joined, sign_in_by_form }

test "signing in takes the right password, which its owner can change" with scenarios, test_tabs {
  play(() => {
    (_, tab) = (joined("ann"), open_tab("/"))
    sign_in_by_form(tab, "ann", "a-wrong-one")
    expect tab.is_visible("Those details don't match an account.")
    sign_in_by_form(tab, "ann", "a-password")
    tab.visit("/account")
    tab.type("Current password", "a-password")
    tab.type("New password", "another-password")
    tab.click("Change password")
    expect tab.is_visible("Your password has been changed.")
  })
}

test "a stranger is offered no way to join" with scenarios, test_tabs {
  play(() => {
    tab = open_tab("/retests")
    expect tab.is_visible("New here? Ask the office to invite you.")
    expect tab.texts(css("button")) == ["Sign in"]
  })
}

// The page doesn't make this call, so it's written out as a stranger would send it.
test "a request to join is refused, with a code or without, and mails nothing" with scenarios {
  play(() => {
    (since, code) = (checkpoint(), each("null", `""`, `"123456"`))
    details = `"name":"bo","email":"bo@example.com","password":"a-password"`
    reply = anonymous().post("/_calls/account/join", "\{{details},\"code\":{code}}")
    expect reply.status() == 403 and reply.text_at("message") == "You need an invitation to join."
    wait(1m)
    expect since.outgoing_calls("MAIL bo@example.com").is_empty()
    expect anonymous().send(Server.account.sign_in("bo@example.com", "a-password")) fails _
  })
}
