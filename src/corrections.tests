import test_tabs { css }
import server/scenarios
import ./firm { add_example, correct_as, giving, new_firm, rewrite, withdraw_as }
import ./guide
import ./main { play }
import ./queue
import ./report

with scenarios

test "an author corrects her example, and then withdraws it" with test_tabs {
  play(() => {
    firm = new_firm()
    tab = firm.ann.open_tab("/examples/{add_example(firm.ann, firm.cracks, "A carck.")}")
    tab.click("Correct")
    tab.type("Example", "A crack.")
    tab.click("Save")
    expect tab.texts(css("blockquote")) == ["A crack."]

    tab.click("Withdraw")
    tab.click("Cancel")
    expect firm.bo.send(Server.queue.backlog()).count == 1
    tab.click("Withdraw")
    tab.click("Withdraw it")
    expect tab.address() == "/defects/{firm.cracks}" and tab.is_visible("No examples yet")
    expect firm.bo.send(Server.queue.backlog()).count == 0
  })
}

test "a grade is refused if the example was corrected or withdrawn while she read it" {
  play(() => {
    firm = new_firm()
    id = add_example(firm.ann, firm.cracks, "A 2 mm crack.")
    late_call = giving(firm.bo, id, :minor)
    correct_as(firm.ann, id, "A 20 mm crack.")
    expect firm.bo.send(late_call) fails e and e.code == "changed_elsewhere"

    later_call = giving(firm.bo, id, :critical)
    withdraw_as(firm.ann, id)
    expect firm.bo.send(later_call) fails e and e.kind is :not_found
  })
}

test "once it has a grade under any wording, its author can't correct or withdraw it"
    with test_tabs {
  play(() => {
    firm = new_firm()
    id = firm.try_example(firm.cracks, "Thin.", [:minor])
    if each(false, true) { rewrite(firm.chief, firm.cracks, "A narrow crack.") }
    tab = firm.ann.open_tab("/examples/{id}")
    expect not tab.is_visible("Correct") and not tab.is_visible("Withdraw")
    expect correct_as(firm.ann, id, "Wide.") fails e
      and e.message == "This example has been graded, so its words can't change."
    expect withdraw_as(firm.ann, id) fails e
      and e.message == "This example has been graded, so only the chief can withdraw it."
  })
}

test "a colleague can't correct or withdraw it, and the chief can't correct it" with test_tabs {
  play(() => {
    firm = new_firm()
    id = add_example(firm.ann, firm.cracks)
    tab = firm.bo.open_tab("/examples/{id}")
    expect not tab.is_visible("Correct") and not tab.is_visible("Withdraw")
    expect withdraw_as(firm.bo, id) fails e and e.message == "That isn't your example."
    for user in [firm.bo, firm.chief] {
      expect correct_as(user, id, "Wide.") fails e and e.message == "That isn't your example."
    }
  })
}

test "what the chief withdraws leaves the guide and her figures" {
  play(() => {
    firm = new_firm()
    withdraw_as(firm.chief, firm.try_example(firm.cracks, "Agreed.", [:minor, :minor, :minor]))
    withdraw_as(firm.chief, firm.try_example(firm.cracks, "Split.", [:minor, :serious, :minor]))
    expect firm.bo.send(Server.guide.entry(firm.cracks)).illustrations.is_empty()
    overview = firm.chief.send(Server.report.overview())
    expect overview.findings.is_empty() and overview.agreed_count == 0
  })
}
