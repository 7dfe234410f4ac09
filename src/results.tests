import calls { Edit }
import test_tabs { css }
import server/scenarios { TestClient, anonymous, wait }
import server/two_worlds
import ../share/grades { Grade }
import ./defects { Settings }
import ./examples
import ./firm { add_example, give, giving, new_firm, set_panel }
import ./main { play }

with scenarios

// Returns each vote that she's shown under the newest wording, or none if they're hidden from her.
fn votes_seen_by(reader: TestClient, id: Str) -> List<Text>? {
  results = try reader.send(Server.examples.one(id)).results
  results.rounds[0].votes.map(vote => "{vote.grader}: {vote.grade.name}")
}

test "an open example's grades are shown only to those who have given theirs" {
  play(() => {
    firm = new_firm()
    id = add_example(firm.ann, firm.cracks)
    give(firm.bo, id, :minor)
    expect votes_seen_by(firm.bo, id) == some(["Bo: minor"])
    for outsider in [firm.ann, firm.cy, firm.chief] { expect votes_seen_by(outsider, id) is none }

    give(firm.cy, id, :serious)
    expect votes_seen_by(firm.cy, id) == some(["Bo: minor", "Cy: serious"])
    expect votes_seen_by(firm.di, id) is none

    give(firm.di, id, :minor)
    for reader in [firm.ann, firm.chief] {
      expect votes_seen_by(reader, id) == some(["Bo: minor", "Cy: serious", "Di: minor"])
    }
  })
}

// This plays the scene twice, changing only Di's vote. The others then make every call, including
// any that's added later, and it fails if they're sent anything different. Grading is left out,
// since that's how one is meant to find out.
test "nothing tells those who haven't graded an open example whether its graders agree" {
  set_time_limit(5m)
  two_worlds.run(
    play,
    worlds => {
      firm = new_firm(panel: 5)
      id = add_example(firm.ann, firm.cracks)
      for grader in [firm.bo, firm.cy] { give(grader, id, :minor) }
      _ = worlds.secretly_either(
        owner: firm.di,
        outsiders: [firm.ann, firm.chief, anonymous()],
        () => firm.di.post_call(giving(firm.di, id, :minor, "It's thin.")),
        () => firm.di.post_call(giving(firm.di, id, :critical, "It has grown since May.")),
      )

      // The test can't make up this call. With a panel of four, the example is still open.
      smaller =
        Edit.of(Settings { name: "Cracks", panel: 5 }, Settings { name: "Cracks", panel: 4 })
      for outsider in [firm.ann, firm.chief] {
        _ = outsider.post_call(Server.defects.configure(firm.cracks, smaller))
      }
    },
    except: ["POST /_calls/grading/give"],
  )
}

// ## Through the page

test "an inspector sees no grade or author until she has graded, and then sees them all"
    with test_tabs {
  play(() => {
    firm = new_firm(panel: 4)
    id = add_example(firm.ann, firm.cracks)
    give(firm.bo, id, :serious, "Rain would get in.")
    tab = firm.cy.open_tab("/examples/{id}")
    expect tab.texts(css("figcaption span")) == ["Needs your grade", "1 of 4 grades in"]
    expect not tab.received_text().contains("Rain would")

    tab.click("Give my final grade")
    expect votes_seen_by(firm.cy, id) is none
    tab.click("Minor")
    tab.type("Which words decided it? (optional)", "It says hairline.")
    tab.click("Give my final grade")
    expect tab.texts(css(".grade-minor .votes strong")) == ["You"]
    expect tab.texts(css(".grade-serious .votes strong")) == ["Bo"]
    expect tab.texts(css(".votes p")) == ["It says hairline.", "Rain would get in."]
    expect tab.is_visible("Written by Ann") and not tab.is_visible("Give my final grade")
    expect tab.has_text(css(".outcome"), "This needs 2 more grades,")
  })
}

test "an author waits for her example to close, and then sees how it came out" with test_tabs {
  play(() => {
    firm = new_firm()
    id = add_example(firm.ann, firm.cracks)
    for grader in [firm.bo, firm.cy] { give(grader, id, :serious) }
    tab = firm.ann.open_tab("/examples/{id}")
    expect tab.is_visible("You'll see the grades once 3 colleagues have given theirs.")
    expect tab.count(css(".votes")) == 0 and not tab.is_visible("Give my final grade")

    (last_grade, outcome) = each(
      (Grade.serious, "All 3 graded this serious, so it's an illustration in the guide."),
      (Grade.minor, "The same words led to different grades: 1 minor, 2 serious."),
    )
    give(firm.di, id, last_grade)
    wait(15s)
    expect tab.texts(css(".outcome")) == [outcome]
  })
}

test "the author is told how many grades it needs, and then how many it had" with test_tabs {
  play(() => {
    firm = new_firm(panel: 5)
    id = firm.try_example(firm.cracks, "Thin.", [:minor, :minor, :minor, :minor])
    tab = firm.ann.open_tab("/examples/{id}")
    expect tab.is_visible("You'll see the grades once 5 colleagues have given theirs.")

    set_panel(firm.chief, firm.cracks, 3)
    wait(15s)
    expect tab.texts(css(".outcome"))
      == ["All 4 graded this minor, so it's an illustration in the guide."]
  })
}

test "an inspector whose grade arrives after the last one is told so" with test_tabs {
  play(() => {
    firm = new_firm()
    id = add_example(firm.ann, firm.cracks)
    for grader in [firm.bo, firm.cy] { give(grader, id, :minor) }
    tab = firm.chief.open_tab("/examples/{id}")
    tab.click("Critical")
    tab.set_network(:late_request(2s))
    tab.click("Give my final grade")
    give(firm.di, id, :minor)
    wait(15s)
    expect tab.has_text(css("body"), "This example has closed")
    expect tab.texts(css(".votes strong")) == ["Bo", "Cy", "Di"]
  })
}

test "Enter gives the grade that she has chosen" with test_tabs {
  play(() => {
    firm = new_firm()
    tab = firm.bo.open_tab("/examples/{add_example(firm.ann, firm.cracks)}")
    tab.click("Serious")
    tab.press_in(css("input[name=reason]"), "enter")
    expect tab.texts(css(".grade-serious .votes strong")) == ["You"]
  })
}

test "a grade counts once, whatever the network does" with test_tabs {
  play(() => {
    firm = new_firm()
    tab = firm.bo.open_tab("/examples/{add_example(firm.ann, firm.cracks)}")
    tab.click("Serious")
    tab.set_network(each(:lost_request(1), :lost_reply(1), :repeat(5s)))
    tab.click("Give my final grade")
    wait(45s)
    expect tab.is_visible("1 of 3 grades in") and not tab.has_text(css("body"), "already graded")
  })
}
