import tasks
import test_tabs { css }
import server/scenarios { Reply, wait }
import server/two_worlds
import ../share/grades { Grade }
import ./drafts
import ./examples
import ./firm {
  Firm, add_defect, add_example, first_wording, give, giving, new_firm, rewrite, start_draft,
  withdraw_as,
}
import ./guide
import ./main { play }

with scenarios

test "a rewrite takes one defect's illustrations out of the guide until they're agreed again"
    with test_tabs {
  play(() => {
    firm = new_firm()
    thin = firm.try_example(firm.cracks, "Thin.", [:minor, :minor, :minor])
    _ = firm.try_example(firm.cracks, "Wider.", [:minor, :serious, :serious])
    _ = firm.try_example(add_defect(firm.chief, "Damp"), "Wet.", [:serious, :serious, :serious])

    office = firm.chief.open_tab("/defects/{firm.cracks}")
    office.click("Rewrite")
    expect office.is_visible("This will be wording 2.")
    expect office.texts(css(".consequence")) == [
      "2 examples will go back for grading, and 1 illustration will leave the guide until agreed again.",
    ]
    office.type("Minor", "A narrow crack.")
    expect office.texts(css("del")) == ["hairline"] and office.texts(css("ins")) == ["narrow"]
    office.click("Publish and try again")
    office.click("Publish it")
    expect office.texts(css(".examples .sealed")) == ["0 of 3 grades in", "0 of 3 grades in"]

    expect office.is_visible("Wording 2. Each example needs 3 grades.")

    site = firm.ann.open_tab("/")
    expect site.is_visible("A narrow crack.")
    expect site.texts(css(".illustration .example-text")) == ["Wet."]
    firm.grade(thin, [:serious, :serious, :serious])
    wait(15s)
    expect site.texts(css(".grade-serious .example-text")) == ["Thin.", "Wet."]
  })
}

test "publishing asks first, and cancelling saves nothing and keeps her typing" with test_tabs {
  play(() => {
    firm = new_firm()
    _ = firm.try_example(firm.cracks, "A", [:minor, :minor, :minor])
    _ = add_example(firm.ann, firm.cracks, "B")
    tab = firm.chief.open_tab("/defects/{firm.cracks}/rewrite")
    tab.type("Minor", "A hairline crack")
    tab.click("Publish and try again")
    expect firm.in_guide() == (1, ["A minor"])
    expect tab.is_visible(
      "2 examples will go back for grading, and 1 illustration will leave the guide until agreed again. This can't be undone."
    )

    tab.click("Cancel")
    expect firm.in_guide() == (1, ["A minor"]) and tab.value("Minor") == "A hairline crack"
    tab.click("Publish and try again")
    tab.click("Publish it")
    expect firm.in_guide() == (2, []) and tab.address() == "/defects/{firm.cracks}"

    tab.visit("/defects/{add_defect(firm.chief, "Damp")}/rewrite")
    tab.type("Minor", "A stain.")
    tab.click("Publish and try again")
    expect tab.is_visible("Wording 2. Each example needs 3 grades.")
  })
}

test "with no illustration to lose, only the question counts them" with test_tabs {
  play(() => {
    firm = new_firm()
    _ = add_example(firm.ann, firm.cracks)
    tab = firm.chief.open_tab("/defects/{firm.cracks}/rewrite")
    tab.type("Minor", "A narrow crack.")
    expect tab.texts(css(".consequence")) == ["1 example will go back for grading."]
    tab.click("Publish and try again")
    expect tab.is_visible(
      "1 example will go back for grading, and 0 illustrations will leave the guide until agreed again. This can't be undone."
    )
  })
}

type Fate = ungraded | half_graded | agreed | disputed | withdrawn | of_another_defect

fn add_with_fate(firm: Firm, damp: Str, fate: Fate) {
  given: List<Grade> = match fate {
    :ungraded => []
    :half_graded => [:minor, :minor]
    :disputed => [:minor, :minor, :serious]
    :agreed | :withdrawn | :of_another_defect => [:minor, :minor, :minor]
  }

  id = firm.try_example(if fate is :of_another_defect { damp } else { firm.cracks }, "A", given)
  if fate is :withdrawn { withdraw_as(firm.chief, id) }
}

// Her tab doesn't hear of the `unheard` examples before she presses.
test "no example goes back for grading until she has agreed to the counts as they stood" (
  heard: [Fate?; 3],
  unheard: [Fate?; 2],
  is_sure: Bool,
) with test_tabs {
  set_time_limit(5m)
  play(() => {
    firm = new_firm()
    damp = add_defect(firm.chief, "Damp")
    for fate in heard.filter_map(it => it) { add_with_fate(firm, damp, fate) }
    tab = firm.chief.open_tab("/defects/{firm.cracks}/rewrite")
    tab.type("Minor", "A narrow crack.")
    tab.set_network(:offline)
    for fate in unheard.filter_map(it => it) { add_with_fate(firm, damp, fate) }
    tab.set_network(:ok)
    tab.click("Publish and try again")

    fates = heard.filter_map(it => it) + unheard.filter_map(it => it)
    at_stake = fates.count(fate => fate is not :withdrawn | :of_another_defect)
    expect firm.in_guide().0 == if at_stake == 0 { 2 } else { 1 }
    if at_stake == 0 { return }

    add_with_fate(firm, damp, :agreed)
    wait(15s)
    expect tab.has_text(css("dialog"), "{at_stake} example")
    expect tab.has_text(css("dialog"), "and {fates.count(fate => fate is :agreed)} illustration")
    if is_sure { tab.click("Publish it") } else { tab.press("escape") }
    expect firm.in_guide().0 == if is_sure { 2 } else { 1 }
  })
}

test "each screen gives the current wording's number" with test_tabs {
  play(() => {
    firm = new_firm(panel: 5)
    id = add_example(firm.ann, firm.cracks)
    for minor in ["A narrow crack.", "A dry crack."] { rewrite(firm.chief, firm.cracks, minor) }
    (path, words) = each(
      ("/", "Wording 3"),
      ("/defects/{firm.cracks}", "Wording 3. Each example needs 5 grades."),
      ("/defects/{firm.cracks}/rewrite", "This will be wording 4."),
      ("/examples/{id}", "wording 3"),
      ("/boundaries", "Cracks, wording 3"),
    )
    expect firm.chief.open_tab(path).is_visible(words)
  })
}

test "grades under an earlier wording don't count toward an illustration" {
  play(() => {
    firm = new_firm()
    id = firm.try_example(firm.cracks, "Thin.", [:minor, :minor])
    rewrite(firm.chief, firm.cracks, "A narrow crack.")
    give(firm.di, id, :minor)
    summary = firm.di.send(Server.examples.one(id)).summary
    expect summary.status is :waiting and summary.grades == [:minor]
  })
}

test "going back to an earlier wording starts a fresh round" {
  play(() => {
    firm = new_firm()
    id = firm.try_example(firm.cracks, "Thin.", [:minor, :minor, :minor])
    for minor in ["A narrow crack.", "A hairline crack."] {
      rewrite(firm.chief, firm.cracks, minor)
    }

    entry = firm.ann.send(Server.guide.entry(firm.cracks))
    expect entry.definitions == first_wording and entry.illustrations.is_empty()

    firm.grade(id, [:serious, :serious, :serious])
    expect firm.ann.send(Server.guide.entry(firm.cracks)).illustrations.map(it => it.grade)
      == [:serious]
  })
}

test "a grade that was chosen under the old wording is refused, and she's told why" with test_tabs {
  play(() => {
    firm = new_firm()
    id = add_example(firm.ann, firm.cracks)
    (late_call, tab) = (giving(firm.bo, id, :minor), firm.cy.open_tab("/examples/{id}"))
    tab.click("Minor")
    rewrite(firm.chief, firm.cracks, "A narrow crack.")
    expect firm.bo.send(late_call) fails e and e.message.contains("its wording has changed")

    wait(15s)
    tab.click("Give my final grade")
    expect tab.has_text(css("body"), "has changed since") and tab.is_visible("0 of 3 grades in")
    tab.click("Minor")
    tab.click("Give my final grade")
    expect tab.is_visible("1 of 3 grades in")
  })
}

test "a rewrite is refused if it changes no word, is out of date, or isn't the chief's" {
  play(() => {
    firm = new_firm()
    expect rewrite(firm.chief, firm.cracks, " A  hairline crack.\n") fails e
      and e.message.starts_with("That's the same wording.")
    expect rewrite(firm.ann, firm.cracks, "A narrow crack.") fails e and e.kind is :forbidden

    rewrite(firm.chief, firm.cracks, "A narrow crack.")
    stale = Edit.of(first_wording, Definitions { ..first_wording, serious: "A wet crack." })
    expect firm.chief.send(Server.rewrites.publish(firm.cracks, stale)) fails e
      and e.code == "changed_elsewhere"
    expect firm.ann.send(Server.guide.entry(firm.cracks)).wording_number == 2
  })
}

test "pasting the same wording with a soft hyphen in it doesn't take the illustrations away" {
  play(() => {
    firm = new_firm()
    _ = firm.try_example(firm.cracks, "Thin.", [:minor, :minor, :minor])
    expect rewrite(firm.chief, firm.cracks, "A hair\u{ad}line crack.") fails e
      and e.message.starts_with("That's the same wording.")
    expect firm.ann.send(Server.guide.entry(firm.cracks)).illustrations.size == 1
  })
}

test "a last grade that races a rewrite never makes an illustration of the new wording" {
  play(() => {
    firm = new_firm()
    id = firm.try_example(firm.cracks, "Thin.", [:minor, :minor])
    last_grade = giving(firm.di, id, :minor)
    change = Edit.of(first_wording, Definitions { ..first_wording, minor: "A narrow crack." })
    simulate(only: [], () => {
      _ = tasks.map_index(2, i => {
        if i == 0 {
          firm.di.post_call(last_grade)
        } else {
          firm.chief.post_call(Server.rewrites.publish(firm.cracks, change))
        }
      })
    })

    entry = firm.ann.send(Server.guide.entry(firm.cracks))
    expect entry.wording_number == 2 and entry.illustrations.is_empty()
    expect firm.di.send(Server.examples.one(id)).summary.grade_count == 0
  })
}

test "the history shows what each wording changed from the one before" with test_tabs {
  play(() => {
    firm = new_firm()
    rewrite(firm.chief, firm.cracks, "A narrow crack.")
    wait(48h)
    rewrite(firm.chief, firm.cracks, "A dry crack.")
    tab = firm.ann.open_tab("/defects/{firm.cracks}")
    tab.click("History of the wording")
    expect tab.texts(css(".history > li > h3")) == ["Wording 3", "Wording 2", "Wording 1"]
    expect tab.texts(css(".history small"))[..2]
      == ["Chief inspector, Mar 3, 2027", "Chief inspector, Mar 1, 2027"]
    expect tab.texts(css("del")) == ["narrow", "hairline"]
      and tab.texts(css("ins")) == ["dry", "narrow"]
    expect tab.texts(css(".history .grade-minor .definition")) == ["A hairline crack."]
  })
}

test "a reopened example's earlier grades are hidden until she has graded it again" with test_tabs {
  play(() => {
    firm = new_firm()
    id = firm.try_example(firm.cracks, "Thin.", [:serious, :minor, :minor])
    rewrite(firm.chief, firm.cracks, "A narrow crack.")
    tab = firm.bo.open_tab("/examples/{id}")
    expect tab.count(css(".earlier-round")) == 0
    tab.click("Critical")
    tab.click("Give my final grade")
    expect tab.texts(css(".grade-critical .votes strong")) == ["You"]
      and tab.count(css(".votes li")) == 1
    expect tab.texts(css(".earlier-round h2")) == ["Under wording 1"]
    expect tab.texts(css(".vote-lines strong")) == ["Minor", "Minor", "Serious"]
    expect tab.texts(css(".vote-lines li > span")) == ["Cy", "Di", "You"]
  })
}

// Di's vote decides whether the example was an illustration under the first wording.
test "nothing tells those who haven't graded a reopened example how it came out before" {
  set_time_limit(5m)
  two_worlds.run(
    play,
    worlds => {
      firm = new_firm()
      id = firm.try_example(firm.cracks, "Thin.", [:minor, :minor])
      _ = worlds.secretly_either(
        owner: firm.di,
        outsiders: [firm.ann, firm.bo, firm.chief],
        () => close_and_reopen(firm, id, :minor),
        () => close_and_reopen(firm, id, :critical),
      )

      // The test can't make up the call that starts a draft.
      firm.chief.send(Server.drafts.drop(start_draft(firm.chief, firm.cracks)))
    },
    except: ["POST /_calls/grading/give"],
  )
}

// The grades are public between these steps, so all of them are part of the secret.
fn close_and_reopen(firm: Firm, id: Str, last_grade: Grade) -> Reply {
  give(firm.di, id, last_grade)
  rewrite(firm.chief, firm.cracks, "A narrow crack.")
  firm.di.post_call(giving(firm.di, id, :minor))
}
