import test_tabs { css }
import server/scenarios { wait }
import ./drafts
import ./examples
import ./firm { give_in_draft, new_firm, start_draft }
import ./main { play }

with scenarios, test_tabs

// ## Starting

test "trying a draft is the main choice, and everyone is told on the defect's page alone" {
  play(() => {
    firm = new_firm()
    _ = firm.try_example(firm.cracks, "Thin.", [:minor, :minor, :minor])
    site = firm.ann.open_tab("/")
    guide_before = site.screen()
    office = firm.chief.open_tab("/defects/{firm.cracks}/rewrite")
    expect office.texts(css("button.primary")) == ["Try it as a draft"]
    office.type("Minor", "A  hairline crack.")
    office.click("Try it as a draft")
    expect office.has_text(css("form"), "That's the same wording.")
    office.type("Minor", "A faint crack.")
    office.click("Try it as a draft")
    expect office.is_visible("Wording 1. Each example needs 3 grades.")

    site.reload()
    expect site.screen() == guide_before and not site.received_text().contains("faint crack")
    site.click("Cracks")
    expect site.texts(css(".draft-notice"))
      == ["A draft is on trial. Go on using wording 1 on site, unless the draft is adopted."]

    office.click("Rewrite")
    expect office.has_text(css(".alert"), "A draft is already on trial.")
    expect office.value("Minor") == "A hairline crack."
    office.type("Minor", "A dry crack.")
    office.click(each("Try it as a draft", "Publish and try again"))
    expect office.has_text(css("form"), "Adopt it or drop it first.")
  })
}

// ## Grading

test "her list and the grading screen mark a draft, and say nothing of the earlier grades" {
  play(() => {
    firm = new_firm()
    six = firm.draft_with_six_examples()
    tab = firm.cy.open_tab("/grade")
    expect tab.texts(css(".example-text")) == ["F", "A", "B", "C", "D", "E"]
    expect tab.texts(css("nav .badge")) == ["6"]
    expect tab.texts(css("main .badge")) == ["Draft", "Draft", "Draft", "Draft", "Draft"]
    expect tab.texts(css(".sealed"))[..2] == ["1 of 3 grades in", "0 of 3 grades in"]
    expect not tab.screen().contains("critical")

    tab.click("C")
    expect tab.texts(css("figcaption span")) == ["Draft", "0 of 3 grades in"]
    expect tab.texts(css(".definition"))
      == ["A faint crack.", "A crack that lets water in.", "A crack that is still moving."]
    for giveaway in ["hairline", "critical", "llustration", "Ann", "Bo"] {
      expect not tab.has_text(css("main"), giveaway)
    }

    tab.click("Serious")
    tab.click("Give my final grade")
    expect tab.has_text(css(".outcome"), "This needs 2 more grades,")
    for grader in [firm.bo, firm.di] { give_in_draft(grader, six.c, :serious) }
    wait(15s)
    expect tab.texts(css(".outcome")) == ["All 3 graded this serious under the draft."]
    expect tab.texts(css(".grade-serious .votes strong")) == ["Bo", "You", "Di"]

    tab.click("Next example")
    expect tab.address() == "/examples/{six.f}"
    tab.click("Minor")
    tab.click("Give my final grade")
    tab.click("Next example")
    expect tab.address() == "/examples/{six.a}/draft"
    tab.visit("/grade")
    tab.click("Start grading")
    expect tab.address() == "/examples/{six.a}/draft"
  })
}

test "an example's page keeps its status, and shows its draft grades once she may see them" {
  play(() => {
    firm = new_firm()
    six = firm.draft_with_six_examples()
    firm.hold_trial(six)
    tab = firm.cy.open_tab("/examples/{six.e}")
    expect tab.is_visible("Illustration") and tab.count(css(".grade-minor .votes li")) == 3
    expect tab.is_visible("1 of 3 draft grades in") and tab.count(css(".draft-round li")) == 0
    tab.click("Grade it under the draft")
    expect not tab.received_text().contains("Too wide.")
    tab.click("Minor")
    tab.click("Give my final grade")
    tab.visit("/examples/{six.e}")
    expect tab.texts(css(".draft-round li > span")) == ["You", "Bo: Too wide."]

    author = firm.ann.open_tab("/examples/{six.d}")
    expect author.is_visible("Closed with 3 draft grades")
    expect author.texts(css(".draft-round strong")) == ["Serious", "Serious", "Critical"]
    firm.chief.send(Server.drafts.drop(six.draft))
    wait(15s)
    expect author.count(css(".draft-round")) == 0
  })
}

test "a grade that she chose under one draft isn't given under whatever has taken its place" {
  play(() => {
    firm = new_firm()
    six = firm.draft_with_six_examples()
    tab = firm.cy.open_tab("/examples/{six.a}/draft")
    tab.click("Minor")
    tab.set_network(:late_request(5s))
    tab.click("Give my final grade")
    if each(true, false) {
      firm.chief.send(Server.drafts.adopt(six.draft))
    } else {
      firm.chief.send(Server.drafts.drop(six.draft))
      _ = start_draft(firm.chief, firm.cracks)
    }

    wait(30s)
    expect tab.has_text(css("body"), "That draft is no longer on trial.")
    detail = firm.cy.send(Server.examples.one(six.a))
    expect (detail.draft?.summary else detail.summary).grade_count == 0
  })
}
