import test_tabs { css }
import server/scenarios { kill, start, wait }
import ./account { joined, signed_in }
import ./firm { add_defect }
import ./main { play }

test "an inspector writes examples, which are listed under their own defect, newest first"
    with scenarios, test_tabs {
  play(() => {
    chief = signed_in("chief")
    (_, damp) = (add_defect(chief, "Cracks"), add_defect(chief, "Damp"))
    _ = chief.send(Server.examples.add(damp, "A wet sill."))
    tab = joined("ann").open_tab("/")
    tab.click("Cracks")
    expect tab.is_visible("No examples yet")
    for text in ["A crack over a door.", "A crack under a sill.", " "] {
      tab.type("What would the inspector find?", text)
      tab.click("Send for grading")
    }

    expect tab.is_visible("Describe the example in up to 500 characters.")
    expect tab.texts(css(".example-text")) == ["A crack under a sill.", "A crack over a door."]
  })
}

test "an example is added once, whatever the network does" with scenarios, test_tabs {
  play(() => {
    cracks = add_defect(signed_in("chief"), "Cracks")
    tab = joined("ann").open_tab("/defects/{cracks}")
    tab.type("What would the inspector find?", "A crack over a door.")
    tab.set_network(each(:lost_request(1), :lost_reply(1), :repeat(5s)))
    tab.click("Send for grading")
    wait(45s)
    expect tab.texts(css(".example-text")) == ["A crack over a door."]
  })
}

test "an example is added once, even if it's sent again after a restart" with scenarios {
  play(() => {
    (cracks, ann) = (add_defect(signed_in("chief"), "Cracks"), joined("ann"))
    same_call = ann.with_header("idempotency-key", "k1")
    _ = same_call.send(Server.examples.add(cracks, "A crack over a door."))
    kill()
    start([])
    _ = same_call.send(Server.examples.add(cracks, "A crack over a door."))
    expect ann.send(Server.examples.of_defect(cracks)).size == 1
  })
}

test "an example has to be about a defect in the guide" with scenarios {
  play(() => {
    expect joined("ann").send(Server.examples.add("no-such-id", "A crack.")) fails e
      and e.message == "That defect isn't in the guide."
  })
}
