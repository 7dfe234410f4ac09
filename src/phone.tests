// Inspectors read the guide on site, on a phone. These scenes need a layout, so they use Chromium.
import test_tabs { css }
import server/scenarios
import ../share/grades { Grade }
import ./archive
import ./drafts
import ./firm {
  add_defect, add_example, give, give_in_draft, invite, new_firm, rename, rewrite, set_panel,
  signed_in, start_draft,
}
import ./main { play }

with scenarios, test_tabs

test "a defect with a long name fits a phone" {
  play(() => {
    chief = signed_in("chief")
    tab = chief.open_tab("/defects/{add_defect(chief, "Spalling/delamination/honeycombing")}")
    tab.resize(360, 740)
    expect not tab.overflows_horizontally(css("html"))
  })
}

test "every screen fits a phone, with all that people type at its longest and in one word" {
  set_time_limit(5m)
  play(() => {
    firm = new_firm()
    for i, person in [copy firm.chief, copy firm.ann, copy firm.bo] {
      rename(person, "{"M".repeat(99)}{i}")
    }

    _ = invite(firm.chief, "M".repeat(100), :chief, login: "m".repeat(64))
    defect = add_defect(firm.chief, "W".repeat(80))
    archived = add_defect(firm.chief, "H".repeat(80))
    firm.chief.send(Server.archive.set_archived(archived, true))

    // It's disputed under two wordings, so that the earlier round and the retrial are drawn too.
    disputed = add_example(firm.ann, defect, "W".repeat(500))
    for letter in ["M", "W"] {
      rewrite(firm.chief, defect, letter.repeat(600))
      for (grader, grade) in [
        (firm.bo, Grade.minor),
        (firm.cy, Grade.serious),
        (firm.di, Grade.critical),
      ] {
        give(grader, disputed, grade, "W".repeat(300))
      }
    }

    moved = firm.try_example(defect, "W".repeat(500), [:minor, :minor, :minor])
    firm.chief.send(Server.drafts.drop(start_draft(firm.chief, defect, "D".repeat(600))))
    _ = start_draft(firm.chief, defect, "M".repeat(600))
    for grader in [firm.bo, firm.cy, firm.di] {
      give_in_draft(grader, moved, :critical, "W".repeat(300))
    }

    open = add_example(firm.ann, defect, "W".repeat(500))
    paths: List<Text> = [
      "/",
      "/?search={"Z".repeat(80)}",
      "/grade",
      "/examples",
      "/boundaries",
      "/people",
      "/account",
      "/defects/{defect}",
      "/defects/{defect}?tab=history",
      "/defects/{defect}/rewrite",
      "/examples/{disputed}",
      "/examples/{open}",
      "/examples/{moved}",
      "/examples/{moved}/draft",
      "/examples/{disputed}/draft",
    ]

    set_panel(firm.chief, defect, 9)  // so that its page has the warning
    tab = firm.chief.open_tab("/")
    tab.resize(360, 740)
    var too_wide = List<Text>()
    for path in paths {
      tab.visit(path)
      if tab.overflows_horizontally(css("html")) { too_wide.push(path) }
    }

    expect too_wide == []
    tab.visit("/boundaries")
    tab.click("Adopt the draft of {"W".repeat(80)}")
    expect not tab.overflows_horizontally(css("dialog"))
    tab.visit("/defects/{defect}/rewrite")
    tab.click("Publish and try again")
    expect not tab.overflows_horizontally(css("dialog"))
  })
}
