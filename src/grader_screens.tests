// Reads the tallies on People, in a firm whose five examples are graded as `graded_firm` has them.
import test_tabs { BrowserTab, css }
import server/scenarios { anonymous, wait }
import ./archive
import ./drafts
import ./firm {
  Firm, add_defect, choose_password, give, invite, new_firm, rename, rewrite, start_draft,
  withdraw_as,
}
import ./graders
import ./main { play }

with scenarios, test_tabs

// Returns the firm, and the id of B.
fn graded_firm() -> (Firm, Text) {
  firm = new_firm()
  _ = firm.try_example(firm.cracks, "A", [:minor, :minor, :minor])
  b = firm.try_example(firm.cracks, "B", [:minor, :minor, :serious])
  _ = firm.try_example(firm.cracks, "C", [:serious, :serious, :critical])
  _ = firm.try_example(firm.cracks, "D", [:minor, :serious, :critical])
  _ = firm.try_example(firm.cracks, "E", [:serious, :critical, :critical])
  (firm, b)
}

// Returns the tallies of the chief, Ann, Bo, Cy and Di, and then any others. The tab isn't
// reloaded.
fn shown(tab: BrowserTab) -> List<Text> {
  wait(2s)
  tab.texts(css(".grader-tally"))
}

fn tally(minor: Int, serious: Int, critical: Int, higher: Int, lower: Int) -> Text {
  "{minor} minor, {serious} serious, {critical} critical Odd one out: {higher} higher, {lower} lower"
}

const nothing: Text = "No grades to count"
const all_empty: List<Text> = List.filled(5, nothing)

const at_first: List<Text> = [
  nothing,
  nothing,
  tally(3, 2, 0, 0, 1),
  tally(2, 2, 1, 0, 0),
  tally(1, 1, 3, 2, 0),
]

test "each person's tally is under her name, and a line says what it means" {
  play(() => {
    tab = graded_firm().0.chief.open_tab("/people")
    expect shown(tab) == at_first
    expect tab.texts(css(".list > li > div"))[2]
      == "Bo bo@example.com 3 minor, 2 serious, 0 critical Odd one out: 0 higher, 1 lower"
    expect tab.has_text(css("main"), "graded higher or lower while two or more others all agreed")
  })
}

test "the tallies cover every defect, and two against two has no odd one out" {
  play(() => {
    (firm, _) = graded_firm()
    damp = add_defect(firm.chief, "Damp", panel: 4)
    _ = firm.try_example(damp, "F", [:minor, :minor, :critical, :minor])
    _ = firm.try_example(damp, "G", [:minor, :minor, :serious, :serious])
    expect shown(firm.chief.open_tab("/people")) == [
      tally(1, 1, 0, 0, 0),
      nothing,
      tally(5, 2, 0, 0, 1),
      tally(4, 2, 1, 0, 0),
      tally(1, 2, 4, 3, 0),
    ]
  })
}

test "they keep up with an open example that she has graded" {
  play(() => {
    (firm, _) = graded_firm()
    h = firm.try_example(add_defect(firm.chief, "Damp", panel: 4), "H", [])
    give(firm.chief, h, :serious)
    tab = firm.chief.open_tab("/people")
    var expected = copy at_first

    give(firm.bo, h, :minor)
    (expected[0], expected[2]) = (tally(0, 1, 0, 0, 0), tally(4, 2, 0, 0, 1))
    expect shown(tab) == expected

    give(firm.cy, h, :minor)
    (expected[0], expected[3]) = (tally(0, 1, 0, 1, 0), tally(3, 2, 1, 0, 0))
    expect shown(tab) == expected

    give(firm.di, h, :serious)
    (expected[0], expected[4]) = (tally(0, 1, 0, 0, 0), tally(1, 2, 3, 2, 0))
    expect shown(tab) == expected
  })
}

test "they wait for an open example that she hasn't graded, until it closes" {
  play(() => {
    (firm, _) = graded_firm()
    tab = firm.chief.open_tab("/people")
    h = firm.try_example(firm.cracks, "H", [:minor, :serious])
    expect shown(tab) == at_first
    give(firm.di, h, :serious)
    expect shown(tab)
      == [nothing, nothing, tally(4, 2, 0, 0, 2), tally(2, 3, 1, 0, 0), tally(1, 2, 3, 2, 0)]
  })
}

test "a withdrawn example is left out, and so is a defect while it's archived" {
  play(() => {
    (firm, b) = graded_firm()
    tab = firm.chief.open_tab("/people")
    withdraw_as(firm.chief, b)
    without_b: List<Text> = [
      nothing,
      nothing,
      tally(2, 2, 0, 0, 1),
      tally(1, 2, 1, 0, 0),
      tally(1, 0, 3, 1, 0),
    ]
    expect shown(tab) == without_b
    firm.chief.send(Server.archive.set_archived(firm.cracks, true))
    expect shown(tab) == all_empty
    firm.chief.send(Server.archive.set_archived(firm.cracks, false))
    expect shown(tab) == without_b
  })
}

test "a draft's grades count once it's adopted, and an earlier wording's don't" {
  play(() => {
    (firm, b) = graded_firm()
    tab = firm.chief.open_tab("/people")
    draft = start_draft(firm.chief, firm.cracks)
    firm.grade_in_draft(b, [:serious, :serious, :serious])
    expect shown(tab) == at_first
    firm.chief.send(Server.drafts.adopt(draft))
    expect shown(tab) == List.filled(2, nothing) + List.filled(3, tally(0, 1, 0, 0, 0))
    rewrite(firm.chief, firm.cracks, "A dry crack.")
    expect shown(tab) == all_empty
  })
}

test "a tally stays with someone who is disabled or renamed, and begins when she joins" {
  play(() => {
    (firm, _) = graded_firm()
    tab = firm.chief.open_tab("/people")
    tab.click("Disable di@example.com")
    code = invite(firm.chief, "Eve")
    rename(firm.bo, "Bob")
    expect shown(tab) == at_first
    rows = tab.texts(css(".list > li > div"))
    expect rows[2] == "Bob bo@example.com {at_first[2]}" and rows[5] == "Eve eve@example.com"

    choose_password(code)
    expect shown(tab) == at_first + [nothing]
    for outsider in [copy firm.ann, anonymous()] {
      expect outsider.send(Server.graders.tallies()) fails _
      expect shown(outsider.open_tab("/people")) == []
    }
  })
}

test "someone who is disabled before she joins has no tally" {
  play(() => {
    tab = new_firm().chief.open_tab("/people")
    tab.type("Their name", "Eve")
    tab.type("Their email", "eve@example.com")
    tab.click("Invite")
    tab.click("Disable eve@example.com")
    expect shown(tab) == all_empty
  })
}
