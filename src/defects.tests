import test_tabs { css }
import server/scenarios { wait }
import ./account { joined, signed_in }
import ./firm { add_defect, first_wording }
import ./main { play }
import ./queue

test "the chief adds a defect, and inspectors see it at once" with scenarios, test_tabs {
  play(() => {
    (office, site) = (signed_in("chief").open_tab("/"), joined("ann").open_tab("/"))
    office.click("Add a defect")
    office.type("Name", "Damp")
    office.type("Minor", "A dry stain.")
    office.type("Serious", " ")
    office.type("Critical", "Water near wiring.")
    office.click("Add to the guide")
    expect office.is_visible("Describe this grade in up to 600 characters.")
    office.type("Serious", "A wet patch.")
    office.click("Add to the guide")

    wait(15s)
    expect site.texts(css(".wording h3")) == ["Minor", "Serious", "Critical"]
    expect site.texts(css(".definition")) == ["A dry stain.", "A wet patch.", "Water near wiring."]
  })
}

test "two defects can't have the same name" with scenarios {
  play(() => {
    chief = signed_in("chief")
    _ = add_defect(chief, "Damp")
    expect add_defect(chief, " DAMP ") fails e
      and e.message == "There's already a defect with that name."
  })
}

test "an inspector can't add a defect" with scenarios, test_tabs {
  play(() => {
    ann = joined("ann")
    tab = ann.open_tab("/")
    expect not tab.is_visible("Add a defect")
    tab.visit("/defects/new")
    expect tab.is_visible("Only the chief inspector can change the guide.")
    expect add_defect(ann, "Damp") fails e and e.kind is :forbidden
  })
}

test "only the chief loads the sample, and only into an empty guide" with scenarios, test_tabs {
  play(() => {
    (chief, ann) = (signed_in("chief"), joined("ann"))
    expect not ann.open_tab("/").is_visible("Load the sample guide")
    expect ann.send(Server.defects.load_sample()) fails e and e.kind is :forbidden

    tab = chief.open_tab("/")
    tab.click("Load the sample guide")
    expect tab.texts(css(".entry h2"))
      == ["Cracks in masonry", "Honeycombing in concrete", "Water ingress"]
    expect ann.send(Server.queue.backlog()).count == 12
    expect chief.send(Server.defects.load_sample()) fails e
      and e.message == "The sample can only be loaded into an empty guide."
  })
}
