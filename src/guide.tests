import test_tabs { css, open_tab }
import server/scenarios { anonymous }
import ./account { joined, sign_in_by_form, signed_in }
import ./firm { add_defect }
import ./main { play }

test "only someone who has signed in sees the guide, and a sign-out clears every tab"
    with scenarios, test_tabs {
  play(() => {
    expect anonymous().send(Server.guide.entries()) fails e and e.kind is :signed_out
    (_, tab) = (joined("ann"), open_tab("/"))
    sign_in_by_form(tab, "ann", "a-password")
    expect tab.is_visible("The guide is empty")
    open_tab("/").click("Sign out")
    expect tab.is_visible("Sign in") and not tab.is_visible("The guide is empty")
  })
}

test "the guide is in the order of its names, and can be searched" with scenarios, test_tabs {
  play(() => {
    chief = signed_in("chief")
    for name in ["Rust", "damp", "Loose tiles"] { _ = add_defect(chief, name) }
    tab = joined("ann").open_tab("/")
    expect tab.texts(css(".entry h2")) == ["damp", "Loose tiles", "Rust"]
    tab.type("Search the guide", "TILE")
    expect tab.texts(css(".entry h2")) == ["Loose tiles"]
    tab.type("Search the guide", "hairline")
    expect tab.count(css(".entry")) == 3
    tab.type("Search the guide", "mould")
    expect tab.is_visible("No defect mentions “mould”.")
  })
}
