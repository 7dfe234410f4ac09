import test_tabs { open_tab }
import server/scenarios { anonymous }
import ./account { joined, sign_in_by_form }
import ./main { play }

test "only someone who has signed in sees the guide, and a sign-out clears every tab"
    with scenarios, test_tabs {
  play(() => {
    expect anonymous().send(Server.guide.entries()) fails e and e.kind is :signed_out
    (_, tab) = (joined("ann"), open_tab("/"))
    sign_in_by_form(tab, "ann", "a-password")
    expect tab.is_visible("The guide is empty")
    open_tab("/").click("Sign out")
    expect tab.is_visible("Sign in") and not tab.is_visible("The guide is empty")
  })
}
