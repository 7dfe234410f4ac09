import test_tabs { css }
import server/scenarios { wait }
import ./firm { add_example, giving, new_firm, rewrite }
import ./main { play }
import ./report
import ./retrials

with scenarios, test_tabs

test "an archived defect leaves everything, and is restored as it was" {
  play(() => {
    firm = new_firm()
    rewrite(firm.chief, firm.cracks, "A narrow crack.")
    _ = firm.try_example(firm.cracks, "Agreed.", [:minor, :minor, :minor])
    _ = firm.try_example(firm.cracks, "Split.", [:minor, :serious, :minor])
    late_grade = giving(firm.di, firm.try_example(firm.cracks, "Open.", [:minor]), :minor)
    (office, site) = (firm.chief.open_tab("/defects/{firm.cracks}"), firm.di.open_tab("/"))
    office.click("Archive")
    wait(15s)
    expect site.is_visible("The guide is empty") and not site.is_visible("Restore Cracks")
    expect site.count(css("nav .badge")) == 0 and not office.is_visible("Load the sample guide")
    expect firm.chief.send(Server.report.overview()).findings.is_empty()
    expect firm.chief.send(Server.retrials.list()).is_empty()
    expect firm.di.send(late_grade) fails e and e.kind is :not_found
    expect add_example(firm.di, firm.cracks) fails e and e.kind is :not_found
    expect firm.di.send(Server.archive.set_archived(firm.cracks, false)) fails e
      and e.kind is :forbidden

    office.click("Restore Cracks")
    wait(15s)
    expect site.texts(css(".illustration .example-text")) == ["Agreed."]
    site.visit("/grade")
    expect site.texts(css(".sealed")) == ["1 of 3 grades in"]
  })
}

test "an archived defect keeps its name" {
  play(() => {
    firm = new_firm()
    tab = firm.chief.open_tab("/defects/{firm.cracks}")
    tab.click("Archive")
    tab.click("Add a defect")
    for label in ["Name", "Minor", "Serious", "Critical"] { tab.type(label, "CRACKS") }
    tab.click("Add to the guide")
    expect tab.is_focused("Name")
    expect tab.texts(css(".field-error")) == ["There's already an archived defect with that name."]
  })
}
