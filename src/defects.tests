import test_tabs { BrowserTab, css }
import server/scenarios { wait }
import ./firm { add_defect, give, joined, new_firm, signed_in }
import ./main { play }
import ./queue

test "the chief adds a defect, and inspectors see it at once" with scenarios, test_tabs {
  play(() => {
    (office, site) = (signed_in("chief").open_tab("/"), joined("ann").open_tab("/"))
    office.click("Add a defect")
    office.type("Name", "Damp")
    office.type("Minor", "A dry stain.")
    office.type("Serious", " ")
    office.type("Critical", "Water near wiring.")
    office.click("Add to the guide")
    expect office.is_visible("Describe this grade in up to 600 characters.")
    office.type("Serious", "A wet patch.")
    office.click("Add to the guide")

    wait(15s)
    expect site.texts(css(".wording h3")) == ["Minor", "Serious", "Critical"]
    expect site.texts(css(".definition")) == ["A dry stain.", "A wet patch.", "Water near wiring."]
  })
}

test "two defects can't have the same name" with scenarios {
  play(() => {
    chief = signed_in("chief")
    _ = add_defect(chief, "Damp")
    expect add_defect(chief, " DAMP ") fails e
      and e.message == "There's already a defect with that name."
  })
}

test "a stray space doesn't make a name that's taken into a new one" with scenarios {
  play(() => {
    chief = signed_in("chief")
    _ = add_defect(chief, "Rising damp")
    expect add_defect(chief, each("Rising  damp", "Rising\u{a0}damp")) fails e
      and e.message == "There's already a defect with that name."
  })
}

test "the chief can respell a defect's own name" with scenarios {
  play(() => {
    (chief, saved) = (signed_in("chief"), Settings { name: "rising  damp" })
    change = Edit.of(saved, Settings { name: "Rising damp" })
    expect chief.send(Server.defects.configure(add_defect(chief, saved.name), change)).name
      == "Rising damp"
  })
}

test "an inspector can't add a defect" with scenarios, test_tabs {
  play(() => {
    ann = joined("ann")
    tab = ann.open_tab("/")
    expect not tab.is_visible("Add a defect")
    tab.visit("/defects/new")
    expect tab.is_visible("Only the chief inspector can change the guide.")
    expect add_defect(ann, "Damp") fails e and e.kind is :forbidden
  })
}

test "only the chief loads the sample, and only into an empty guide" with scenarios, test_tabs {
  play(() => {
    (chief, ann) = (signed_in("chief"), joined("ann"))
    expect not ann.open_tab("/").is_visible("Load the sample guide")
    expect ann.send(Server.defects.load_sample()) fails e and e.kind is :forbidden

    tab = chief.open_tab("/")
    tab.click("Load the sample guide")
    expect tab.texts(css(".entry h2"))
      == ["Cracks in masonry", "Honeycombing in concrete", "Water ingress"]
    expect ann.send(Server.queue.backlog()).count == 12
    expect chief.send(Server.defects.load_sample()) fails e
      and e.message == "The sample can only be loaded into an empty guide."
  })
}

test "a smaller panel closes the examples that have enough grades, and a larger one reopens none"
    with scenarios, test_tabs {
  play(() => {
    firm = new_firm(panel: 5)
    _ = firm.try_example(firm.cracks, "Agreed.", [:minor, :minor, :minor, :minor])
    split = firm.try_example(firm.cracks, "Split.", [:minor, :serious, :minor])
    _ = firm.try_example(firm.cracks, "Two so far.", [:minor, :minor])
    tab = firm.chief.open_tab("/defects/{firm.cracks}")
    tab.click("Settings")
    save_panel(tab, "2")
    expect tab.is_visible("Choose from 3 to 9 inspectors.")
    save_panel(tab, "3")
    tab.click("Settings")
    save_panel(tab, "9")

    expect tab.is_visible("Wording 1. Each example needs 9 grades.")
    expect tab.texts(css(".examples .badge")) == ["Needs your grade", "Disputed", "Illustration"]
    expect tab.texts(css(".examples .sealed")) == ["2 of 9 grades in"]
    expect tab.texts(css(".illustration small")) == ["All 4 agreed"]
    expect give(firm.chief, split, :minor) fails e and e.message.contains("has closed")
  })
}

fn save_panel(tab: BrowserTab, panel: Str) {
  tab.type("Grades needed on each example", panel)
  tab.click("Save")
}

test "renaming a defect keeps its illustrations, and only the chief can" with scenarios, test_tabs {
  play(() => {
    firm = new_firm()
    _ = add_defect(firm.chief, "Damp")
    _ = firm.try_example(firm.cracks, "Agreed.", [:minor, :minor, :minor])
    tab = firm.chief.open_tab("/defects/{firm.cracks}")
    tab.click("Settings")
    tab.type("Name", "damp")
    tab.click("Save")
    expect tab.has_text(css("dialog"), "There's already a defect with that name.")
    tab.type("Name", "Cracking")
    tab.click("Save")
    expect tab.texts(css("h1")) == ["Cracking"] and tab.count(css(".illustration")) == 1

    expect not firm.ann.open_tab("/defects/{firm.cracks}").is_visible("Settings")
    change = Edit.of(Settings { name: "Cracking" }, Settings { name: "Mine" })
    expect firm.ann.send(Server.defects.configure(firm.cracks, change)) fails e
      and e.kind is :forbidden
  })
}
