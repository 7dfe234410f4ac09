import test_tabs { css }
import server/scenarios
import ./firm { add_defect, add_example, new_firm }
import ./main { play }

with scenarios, test_tabs

test "she's offered the open examples that she may grade, with the nearest to closing first" {
  play(() => {
    firm = new_firm()
    damp = add_defect(firm.chief, "Damp", panel: 5)
    _ = firm.try_example(damp, "Needs three.", [:minor, :minor])
    _ = firm.try_example(firm.cracks, "Needs three too.", [])
    _ = firm.try_example(firm.cracks, "Needs two.", [:minor])
    _ = firm.try_example(firm.cracks, "Closed.", [:minor, :serious, :minor])
    _ = firm.try_example(damp, "Graded by her.", [:minor, :minor, :minor, :minor])
    _ = add_example(firm.chief, damp, "Her own.")

    tab = firm.chief.open_tab("/grade")
    expect tab.texts(css(".example-text")) == ["Needs two.", "Needs three.", "Needs three too."]
    expect tab.texts(css(".sealed")) == ["1 of 3 grades in", "2 of 5 grades in", "0 of 3 grades in"]
    expect tab.texts(css("nav .badge")) == ["3"]
  })
}

test "she works through her examples, and no choice carries over to the next" {
  play(() => {
    firm = new_firm()
    for text in ["First.", "Second."] { _ = add_example(firm.ann, firm.cracks, text) }
    tab = firm.bo.open_tab("/grade")
    tab.click("Start grading")
    tab.click("Serious")
    tab.click("Give my final grade")
    expect tab.is_visible("First.") and tab.is_visible("1 more is waiting for you.")

    tab.click("Next example")
    expect tab.is_visible("Second.") and not tab.is_checked("Serious")
    tab.click("Minor")
    tab.click("Give my final grade")
    expect tab.is_visible("Nothing else is waiting for you.") and tab.count(css("nav .badge")) == 0
    tab.visit("/grade")
    expect tab.is_visible("Nothing is waiting for you")
  })
}

test "she's told that a chief sees a tally, and to go by the wording alone" {
  play(() => {
    expect new_firm().bo.open_tab("/grade").texts(css("hgroup p"))
      == ["A chief sees a tally of each person's grades. Go by the wording, and don't confer."]
  })
}
