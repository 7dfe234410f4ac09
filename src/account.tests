import test_tabs { css, open_tab }
import server/scenarios { anonymous, checkpoint, consistently }
import ./firm { joined, sign_in_by_form, signed_in }
import ./main { play }

test "signing in takes the right password, which its owner can change" with scenarios, test_tabs {
  play(() => {
    (_, tab) = (joined("ann"), open_tab("/"))
    sign_in_by_form(tab, "ann", "a-wrong-one")
    expect tab.is_visible("Those details don't match an account.")
    sign_in_by_form(tab, "ann", "a-password")
    tab.visit("/account")
    tab.type("Current password", "a-password")
    tab.type("New password", "another-password")
    tab.click("Change password")
    expect tab.is_visible("Your password has been changed.")
  })
}

test "a visitor can only sign in, and is told to ask for an invitation" with scenarios, test_tabs {
  play(() => {
    tab = open_tab("/")
    expect tab.is_visible("New here? Ask your chief inspector for an invitation.")
    expect tab.texts(css("main :is(a, button)")) == ["Sign in", "Forgot your password?"]
  })
}

test "a request to join is refused, with or without a code, and nothing is mailed" with scenarios {
  play(() => {
    since = checkpoint()
    details = `"name": "Bo", "email": "bo@example.com", "password": "a-password"`
    for code in ["", `, "code": ""`, `, "code": "k7qm-2x9d-ht4b"`] {
      reply = anonymous().post("/_calls/account/join", "\{{details}{code}}")
      expect reply.status() == 403 and reply.contains("You need an invitation to join.")
    }

    expect consistently(20s, () => since.outgoing_calls("MAIL bo@example.com").is_empty())
    expect anonymous().send(Server.account.sign_in("bo@example.com", "a-password")) fails _
  })
}

test "the first chief puts her own name to her work" with scenarios, test_tabs {
  play(() => {
    chief = signed_in("chief")
    tab = chief.open_tab("/account")
    tab.type("The name beside your grades", "Marit Olsen")
    tab.click("Change name")
    expect chief.send(Server.account.me()).name == "Marit Olsen"
  })
}
