import test_tabs { css }
import server/scenarios { wait }
import ../share/grades { Grade }
import ./drafts
import ./examples
import ./firm { give_in_draft, new_firm, set_panel, start_draft, withdraw_as }
import ./main { play }

with scenarios, test_tabs

// ## Starting

test "trying a draft is the main choice, and everyone is told on the defect's page alone" {
  play(() => {
    firm = new_firm()
    _ = firm.try_example(firm.cracks, "Thin.", [:minor, :minor, :minor])
    site = firm.ann.open_tab("/")
    guide_before = site.screen()
    office = firm.chief.open_tab("/defects/{firm.cracks}/rewrite")
    expect office.texts(css("button.primary")) == ["Try it as a draft"]
    office.type("Minor", "A  hairline crack.")
    office.click("Try it as a draft")
    expect office.has_text(css("form"), "That's the same wording.")
    office.type("Minor", "A faint crack.")
    office.click("Try it as a draft")
    expect office.is_visible("Wording 1. Each example needs 3 grades.")

    site.reload()
    expect site.screen() == guide_before and not site.received_text().contains("faint crack")
    site.click("Cracks")
    expect site.texts(css(".draft-notice"))
      == ["A draft is on trial. Go on using wording 1 on site, unless the draft is adopted."]

    office.click("Rewrite")
    expect office.has_text(css(".alert"), "A draft is already on trial.")
    expect office.value("Minor") == "A hairline crack."
    office.type("Minor", "A dry crack.")
    if each(true, false) {
      office.click("Try it as a draft")
    } else {
      office.click("Publish and try again")
      office.click("Publish it")
    }

    expect office.has_text(css("form"), "Adopt it or drop it first.")
  })
}

test "neither the printed guide nor a defect's printed page has anything of a draft" {
  play(() => {
    firm = new_firm()
    firm.hold_trial(firm.draft_with_six_examples())
    tab = firm.chief.open_tab(each("/", "/defects/{firm.cracks}"))
    tab.set_printing(true)
    expect tab.is_visible("A hairline crack.")
    for word in ["draft", "Draft", "faint"] { expect not tab.screen().contains(word) }
  })
}

// ## Grading

test "her list and the grading screen mark a draft, and say nothing of the earlier grades" {
  play(() => {
    firm = new_firm()
    six = firm.draft_with_six_examples()
    tab = firm.cy.open_tab("/grade")
    expect tab.texts(css(".example-text")) == ["F", "A", "B", "C", "D", "E"]
    expect tab.texts(css("nav .badge")) == ["6"]
    expect tab.texts(css("main .badge")) == ["Draft", "Draft", "Draft", "Draft", "Draft"]
    expect tab.texts(css(".sealed"))[..2] == ["1 of 3 grades in", "0 of 3 grades in"]
    expect not tab.screen().contains("critical")

    tab.click("C")
    expect tab.texts(css("figcaption span")) == ["Draft", "0 of 3 grades in"]
    expect tab.texts(css(".definition"))
      == ["A faint crack.", "A crack that lets water in.", "A crack that is still moving."]
    for giveaway in ["hairline", "critical", "llustration", "Ann", "Bo"] {
      expect not tab.has_text(css("main"), giveaway)
    }

    tab.click("Serious")
    tab.click("Give my final grade")
    expect tab.has_text(css(".outcome"), "This needs 2 more grades,")
    for grader in [firm.bo, firm.di] { give_in_draft(grader, six.c, :serious) }
    wait(15s)
    expect tab.texts(css(".outcome")) == ["All 3 graded this serious under the draft."]
    expect tab.texts(css(".grade-serious .votes strong")) == ["Bo", "You", "Di"]

    tab.click("Next example")
    expect tab.address() == "/examples/{six.f}"
    tab.click("Minor")
    tab.click("Give my final grade")
    tab.click("Next example")
    expect tab.address() == "/examples/{six.a}/draft"
    tab.visit("/grade")
    tab.click("Start grading")
    expect tab.address() == "/examples/{six.a}/draft"
  })
}

test "an example's page keeps its status, and shows its draft grades once she may see them" {
  play(() => {
    firm = new_firm()
    six = firm.draft_with_six_examples()
    firm.hold_trial(six)
    tab = firm.cy.open_tab("/examples/{six.e}")
    expect tab.is_visible("Illustration") and tab.count(css(".grade-minor .votes li")) == 3
    expect tab.is_visible("1 of 3 draft grades in") and tab.count(css(".draft-round li")) == 0
    tab.click("Grade it under the draft")
    expect not tab.received_text().contains("Too wide.")
    tab.click("Minor")
    tab.click("Give my final grade")
    tab.visit("/examples/{six.e}")
    expect tab.texts(css(".draft-round li > span")) == ["You", "Bo: Too wide."]

    author = firm.ann.open_tab("/examples/{six.d}")
    expect author.is_visible("Closed with 3 draft grades")
    expect author.texts(css(".draft-round strong")) == ["Serious", "Serious", "Critical"]
    firm.chief.send(Server.drafts.drop(six.draft))
    wait(15s)
    expect author.count(css(".draft-round")) == 0
  })
}

test "a grade that she chose under one draft isn't given under whatever has taken its place" {
  play(() => {
    firm = new_firm()
    six = firm.draft_with_six_examples()
    tab = firm.cy.open_tab("/examples/{six.a}/draft")
    tab.click("Minor")
    tab.set_network(:late_request(5s))
    tab.click("Give my final grade")
    if each(true, false) {
      firm.chief.send(Server.drafts.adopt(six.draft))
    } else {
      firm.chief.send(Server.drafts.drop(six.draft))
      _ = start_draft(firm.chief, firm.cracks)
    }

    wait(30s)
    expect tab.has_text(css("body"), "That draft is no longer on trial.")
    detail = firm.cy.send(Server.examples.one(six.a))
    expect (detail.draft?.summary else detail.summary).grade_count == 0
  })
}

// ## Judging, adopting and dropping

test "a chief sees the draft's figures on Boundaries and the defect's page, and an inspector doesn't" {
  play(() => {
    firm = new_firm()
    firm.hold_trial(firm.draft_with_six_examples())
    path = each("/boundaries", "/defects/{firm.cracks}")
    tab = firm.chief.open_tab(path)
    expect tab.texts(css("del")) == ["hairline"] and tab.texts(css("ins")) == ["faint"]
    expect tab.is_visible("4 examples have closed under the draft, and 1 is open.")
    expect tab.texts(css(".draft-card .list small"))
      == ["1 split before, 0 now", "0 split before, 1 now"]
    expect tab.texts(css(".draft-card .badge")) == ["Clearer", "Less clear"]
    expect tab.texts(css(".effects :is(h5, a, small)")) == [
      "Moved to another grade: 1",
      "C",
      "from critical to serious",
      "Lost to a dispute: 1",
      "D",
      "in the guide as serious",
      "Gained: 1",
      "B",
      "as serious",
      "Kept: 1",
      "A",
      "as minor",
      "Awaiting grades, and out of the guide until agreed: 1",
      "E",
      "in the guide as minor",
    ]

    expect tab.texts(css(".stands-out a")) == ["C"]
    expect firm.ann.open_tab(path).count(css(".draft-card")) == 0
  })
}

test "there's no verdict while every closed example is left out" {
  play(() => {
    firm = new_firm()
    six = firm.draft_with_six_examples()
    set_panel(firm.chief, firm.cracks, 4)
    firm.grade_in_draft(six.b, [:serious, :serious, :serious, :serious])
    tab = firm.chief.open_tab("/boundaries")
    expect tab.has_text(css(".draft-card"), "0 were compared. 1 was left out,")
    expect tab.count(css(".draft-card .badge")) == 0 and tab.count(css(".stands-out")) == 0
    expect tab.texts(css(".effect-gained a")) == ["B"]
    expect tab.texts(css(".effect-awaiting a")) == ["A", "C", "D", "E"]
  })
}

test "a draft's verdicts are its rewrite's once it's adopted, and a withdrawal changes them" {
  play(() => {
    firm = new_firm()
    a = firm.try_example(firm.cracks, "A", [:minor, :minor, :serious])
    b = firm.try_example(firm.cracks, "B", [:minor, :minor, :minor])
    draft = start_draft(firm.chief, firm.cracks)
    firm.grade_in_draft(a, [:serious, :serious, :serious])
    firm.grade_in_draft(b, [:minor, :minor, :critical])
    tab = firm.chief.open_tab("/boundaries")
    verdicts = tab.texts(css(".draft-card .list li"))
    expect verdicts == [
      "Between minor and serious 1 split before, 1 now No change",
      "Between serious and critical 0 split before, 1 now Less clear",
    ]

    if each(true, false) {
      firm.chief.send(Server.drafts.adopt(draft))
      wait(15s)
      expect tab.is_visible("Cracks, wording 2") and tab.texts(css(".retrial li")) == verdicts
    } else {
      withdraw_as(firm.chief, b)
      wait(15s)
      expect tab.texts(css(".draft-card .list li")) == [
        "Between minor and serious 1 split before, 0 now Clearer",
        "Between serious and critical 0 split before, 0 now No change",
      ]
    }
  })
}

test "adopting is confirmed with the five counts" {
  play(() => {
    firm = new_firm()
    _ = start_draft(firm.chief, firm.cracks)
    agreed: List<Grade> = [:minor, :minor, :minor]
    split: List<Grade> = [:minor, :minor, :serious]
    histories: List<(List<Grade>, List<Grade>)> = [
      (agreed, [:serious, :serious, :serious]),
      (agreed, split),
      (split, agreed),
      (agreed, agreed),
      (agreed, []),
    ]

    for i, (before, now) in histories {
      for _ in 0..=i {
        firm.grade_in_draft(firm.try_example(firm.cracks, "Thin.", before), now)
      }
    }

    tab = firm.chief.open_tab("/boundaries")
    tab.click("Adopt the draft of Cracks")
    expect tab.is_visible("Adopt this draft as wording 2?")
    expect tab.is_visible(
      "Illustrations: 1 moved to another grade; 2 lost to a dispute; 3 gained; 4 kept; 5 awaiting grades, and out of the guide until agreed."
    )

    tab.click("Cancel")
    expect firm.in_guide().0 == 1
    tab.click("Adopt the draft of Cracks")
    tab.click("Adopt it")
    expect tab.is_visible("Wording 2 is in the guide.") and firm.in_guide().1.size == 1 + 3 + 4
    expect tab.count(css(".draft-card")) == 0 and tab.is_visible("Cracks, wording 2")
  })
}

test "dropping is confirmed too" {
  play(() => {
    firm = new_firm()
    _ = start_draft(firm.chief, firm.cracks)
    tab = firm.chief.open_tab("/defects/{firm.cracks}?tab=history")
    tab.click("Drop the draft of Cracks")
    tab.click("Cancel")
    expect not tab.is_visible("Dropped draft")
    tab.click("Drop the draft of Cracks")
    tab.click("Drop it")
    expect tab.is_visible("Dropped draft") and tab.count(css(".draft-card, .draft-notice")) == 0
  })
}

test "an answer about one draft doesn't end the one that has replaced it meanwhile" {
  play(() => {
    firm = new_firm()
    first = start_draft(firm.chief, firm.cracks)
    tab = firm.chief.open_tab(each("/boundaries", "/defects/{firm.cracks}"))
    verb = each("Adopt", "Drop")
    tab.click("{verb} the draft of Cracks")
    firm.chief.send(Server.drafts.drop(first))
    has_seen_it_go = each(false, true)
    if has_seen_it_go { wait(15s) }
    second = start_draft(firm.chief, firm.cracks)
    wait(15s)
    if has_seen_it_go {
      expect not tab.is_visible("{verb} it")
    } else {
      tab.click("{verb} it")
      expect tab.has_text(css("body"), "has changed since")
    }

    expect firm.chief.send(Server.drafts.on_trial(firm.cracks)) == second.value
  })
}
