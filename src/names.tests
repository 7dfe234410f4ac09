// A grade is shown under its grader's name, so nobody may take a name that reads like another's.
import calls { Edit }
import tasks
import test_tabs { css }
import server/scenarios { checkpoint, consistently, kill, start }
import ./account
import ./firm { all_names, id_of, invite, joined, new_firm, rename, signed_in }
import ./main { play }
import ./people

with scenarios

const taken = "Someone else already has that name."
const reserved = "Choose another name, since each person sees her own grades under “You”."

test "Bo can't take a colleague's name or be called You, but can respell her own" {
  play(() => {
    firm = new_firm()
    for name in ["Cy", " cY ", "C\u{200b}y", "Chief inspector"] {
      expect rename(firm.bo, name) fails e and e.message == taken
    }

    expect rename(firm.bo, "you") fails e and e.message == reserved
    for name in ["BO", "Cy B"] { rename(firm.bo, name) }
    _ = firm.chief.send(Server.people.set_disabled(id_of(firm.chief, "di"), true))
    expect rename(firm.bo, "Di") fails e and e.message == taken
    expect all_names(firm.chief) == ["Ann", "Chief inspector", "Cy", "Cy B", "Di"]
  })
}

test "an invitation needs a free name, and holds it until it's withdrawn" {
  play(() => {
    (firm, since) = (new_firm(), checkpoint())
    expect invite(firm.chief, "Ann", login: "other") fails e and e.message == taken
    expect invite(firm.chief, "You", login: "other") fails e and e.message == reserved
    expect all_names(firm.chief) == ["Ann", "Bo", "Chief inspector", "Cy", "Di"]

    for _ in 0..2 { _ = invite(firm.chief, "Eve") }
    expect consistently(20s, () => since.outgoing_calls("MAIL other@example.com").is_empty())
    expect rename(firm.bo, "Eve") fails e and e.message == taken
    firm.chief.send(Server.people.withdraw(id_of(firm.chief, "eve")))
    rename(firm.bo, "Eve")
  })
}

test "each form says at the field why a name is refused" with test_tabs {
  play(() => {
    (chief, _) = (signed_in("chief"), joined("Cy"))
    (name, why) = each(("cy", taken), ("You", reserved))
    tab = chief.open_tab("/account")
    tab.type("The name beside your grades", name)
    tab.click("Change name")
    expect tab.is_focused("The name beside your grades")
    expect tab.texts(css("fieldset[aria-invalid=true] .field-error")) == [why]

    tab.click("People")
    tab.type("Their name", name)
    tab.type("Their email", "other@example.com")
    tab.click("Invite")
    expect tab.attribute("Their name", "aria-invalid") == "true"
    expect tab.texts(css("label + .field-error")) == [why]
  })
}

test "of two renames and an invitation that race for a name, just one gets it" {
  play(() => {
    (chief, bo, cy) = (signed_in("chief"), joined("Bo"), joined("Cy"))
    racing = [
      bo.new_call(Server.account.rename(Edit.of("Bo", "Eve"))),
      cy.new_call(Server.account.rename(Edit.of("Cy", "EVE"))),
      chief.new_call(Server.people.invite("eve", "eve@example.com", :inspector)),
    ]
    replies = simulate(only: [], () => tasks.map_index(racing.size, i => racing[i].send()))
    expect replies.map(reply => reply.status()).sorted() == [200, 400, 400]
    expect all_names(chief).count(name => name.lower_ascii() == "eve") == 1
  })
}

test "a chief who is added at start-up gets a free name" {
  play(() => {
    chief = signed_in("chief")
    _ = invite(chief, "chief  INSPECTOR 3", login: "eve")
    for login in ["second", "third"] {
      kill()
      start(["ADMIN_EMAIL={login}@example.com"])
    }

    expect signed_in("second").send(Server.account.me()).name == "Chief inspector 2"
    expect signed_in("third").send(Server.account.me()).name == "Chief inspector 4"
  })
}
