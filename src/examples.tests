import test_tabs { css }
import server/scenarios { kill, start, wait }
import ./firm { add_defect, add_example, joined, new_firm, signed_in }
import ./main { play }

test "an inspector writes examples, which are listed under their own defect, newest first"
    with scenarios, test_tabs {
  play(() => {
    chief = signed_in("chief")
    (_, damp) = (add_defect(chief, "Cracks"), add_defect(chief, "Damp"))
    _ = chief.send(Server.examples.add(damp, "A wet sill."))
    tab = joined("ann").open_tab("/")
    tab.click("Write an example of Cracks")
    expect tab.is_visible("No examples yet")
    for text in ["A crack over a door.", "A crack under a sill.", " "] {
      tab.type("What would the inspector find?", text)
      tab.click("Send for grading")
    }

    expect tab.is_visible("Describe the example in up to 500 characters.")
    expect tab.texts(css(".example-text")) == ["A crack under a sill.", "A crack over a door."]
    expect tab.texts(css(".examples small")) == ["Yours", "Yours"]
  })
}

test "an example is added once, whatever the network does" with scenarios, test_tabs {
  play(() => {
    cracks = add_defect(signed_in("chief"), "Cracks")
    tab = joined("ann").open_tab("/defects/{cracks}")
    tab.type("What would the inspector find?", "A crack over a door.")
    tab.set_network(each(:lost_request(1), :lost_reply(1), :repeat(5s)))
    tab.click("Send for grading")
    wait(45s)
    expect tab.texts(css(".example-text")) == ["A crack over a door."]
  })
}

test "an example is added once, even if it's sent again after a restart" with scenarios {
  play(() => {
    (cracks, ann) = (add_defect(signed_in("chief"), "Cracks"), joined("ann"))
    same_call = ann.with_header("idempotency-key", "k1")
    _ = same_call.send(Server.examples.add(cracks, "A crack over a door."))
    kill()
    start([])
    _ = same_call.send(Server.examples.add(cracks, "A crack over a door."))
    expect ann.send(Server.examples.of_defect(cracks)).size == 1
  })
}

test "an example has to be about a defect in the guide" with scenarios {
  play(() => {
    expect joined("ann").send(Server.examples.add("no-such-id", "A crack.")) fails e
      and e.message == "That defect isn't in the guide."
  })
}

test "the table shows where each example stands for her, and can be narrowed"
    with scenarios, test_tabs {
  play(() => {
    firm = new_firm()
    damp = add_defect(firm.chief, "Damp")
    _ = firm.try_example(firm.cracks, "Thin.", [:minor, :minor, :minor])
    _ = firm.try_example(damp, "Wet.", [:critical, :serious, :critical])
    _ = firm.try_example(damp, "Dry.", [:minor, :minor])
    _ = add_example(firm.di, firm.cracks, "Wide.")

    tab = firm.di.open_tab("/examples")
    expect tab.texts(css("td .example-text")) == ["Wide.", "Dry.", "Wet.", "Thin."]
    expect tab.texts(css("td .badge"))
      == ["With colleagues", "Needs your grade", "Disputed", "Illustration"]
    expect tab.count(css("td", text: "You")) == 1 and tab.count(css("td", text: "A colleague")) == 3
    expect tab.texts(css("td .sealed")) == ["0 of 3 grades in", "2 of 3 grades in"]
    expect tab.texts(css("td .chosen")) == ["1 serious", "2 critical", "3 minor"]

    (narrowing, expected) = each(
      ("filter=status:disputed", "Wet."),
      ("filter=is_mine:true", "Wide."),
      ("filter=defect:Cracks&search=thin", "Thin."),
    )
    tab.visit("/examples?{narrowing}")
    expect tab.texts(css("td .example-text")) == [expected]
  })
}
