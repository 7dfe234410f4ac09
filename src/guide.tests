import test_tabs { BrowserTab, css, open_tab }
import server/scenarios { anonymous, wait }
import ./firm { add_defect, give, id_of, joined, new_firm, rewrite, sign_in_by_form, signed_in }
import ./main { play }
import ./people

test "only someone who has signed in sees the guide, and a sign-out clears every tab"
    with scenarios, test_tabs {
  play(() => {
    expect anonymous().send(Server.guide.entries()) fails e and e.kind is :signed_out
    (_, tab) = (joined("ann"), open_tab("/"))
    sign_in_by_form(tab, "ann", "a-password")
    expect tab.is_visible("The guide is empty")
    open_tab("/").click("Sign out")
    expect tab.is_visible("Sign in") and not tab.is_visible("The guide is empty")
  })
}

test "the guide is in the order of its names, and can be searched" with scenarios, test_tabs {
  play(() => {
    chief = signed_in("chief")
    for name in ["Rust", "damp", "Loose tiles"] { _ = add_defect(chief, name) }
    tab = joined("ann").open_tab("/")
    expect tab.texts(css(".entry h2")) == ["damp", "Loose tiles", "Rust"]
    tab.type("Search the guide", "TILE")
    expect tab.texts(css(".entry h2")) == ["Loose tiles"]
    tab.type("Search the guide", "hairline")
    expect tab.count(css(".entry")) == 3
    tab.type("Search the guide", "mould")
    expect tab.is_visible("No defect mentions “mould”.")
  })
}

test "only the examples that three or more graded alike illustrate the guide"
    with scenarios, test_tabs {
  play(() => {
    firm = new_firm()
    _ = firm.try_example(firm.cracks, "Thin.", [:minor, :minor, :minor])
    _ = firm.try_example(firm.cracks, "Growing.", [:critical, :critical, :critical])
    _ = firm.try_example(firm.cracks, "Two so far.", [:serious, :serious])
    _ = firm.try_example(firm.cracks, "Two to one.", [:serious, :serious, :minor])

    // Bo has seen all of these grades.
    tab = firm.bo.open_tab("/")
    expect tab.texts(css(".grade-minor .example-text")) == ["Thin."]
    expect tab.count(css(".grade-serious .example-text")) == 0
    expect tab.texts(css(".grade-critical .example-text")) == ["Growing."]
    tab.type("Search the guide", "growing")
    expect tab.count(css(".entry")) == 1

    tab.click("Cracks")
    expect tab.texts(css(".examples .badge"))
      == ["Disputed", "With colleagues", "Illustration", "Illustration"]
    expect tab.texts(css(".strip .chosen"))
      == ["1 minor", "2 serious", "2 serious", "3 critical", "3 minor"]
  })
}

test "with a panel of four, three who agree aren't enough" with scenarios, test_tabs {
  play(() => {
    firm = new_firm(panel: 4)
    id = firm.try_example(firm.cracks, "Thin.", [:minor, :minor, :minor])
    tab = firm.bo.open_tab("/")
    expect tab.count(css(".illustration")) == 0

    last_grade = each(:minor, Grade.serious)
    give(firm.chief, id, last_grade)
    wait(15s)
    if last_grade is :minor {
      expect tab.texts(css(".illustration small")) == ["All 4 agreed"]
    } else {
      expect tab.count(css(".illustration")) == 0
    }
  })
}

test "the grading screen shows the wording without its illustrations" with scenarios, test_tabs {
  play(() => {
    firm = new_firm()
    _ = firm.try_example(firm.cracks, "Thin as a hair.", [:minor, :minor, :minor])
    tab = firm.bo.open_tab("/examples/{firm.try_example(firm.cracks, "Wide.", [])}")
    expect tab.is_visible("A hairline crack.") and not tab.screen().contains("Thin as a hair.")
  })
}

test "the grade of someone who has been disabled still counts" with scenarios {
  play(() => {
    firm = new_firm()
    id = firm.try_example(firm.cracks, "Thin.", [:minor])
    _ = firm.chief.send(Server.people.set_disabled(id_of(firm.chief, "bo"), true))
    for grader in [firm.cy, firm.di] { give(grader, id, :minor) }
    shown = firm.ann.send(Server.guide.entry(firm.cracks)).illustrations
    expect shown.map(it => (it.text, it.grade_count)) == [("Thin.", 3)]
  })
}

test "a grade's illustrations after the first two are folded away" with scenarios, test_tabs {
  play(() => {
    firm = new_firm()
    for text in ["One.", "Two.", "Three."] {
      _ = firm.try_example(firm.cracks, text, [:minor, :minor, :minor])
    }

    tab = firm.ann.open_tab("/")
    expect tab.is_visible("Two.") and not tab.is_visible("Three.")
    tab.click("1 more")
    expect tab.texts(css(".grade-minor .example-text")) == ["One.", "Two.", "Three."]
  })
}

// Cracks has three minor illustrations, and only the newest mentions a lintel.
fn open_guide_with_lintel() -> BrowserTab {
  firm = new_firm()
  for text in ["One.", "Two.", "Over a lintel."] {
    _ = firm.try_example(firm.cracks, text, [:minor, :minor, :minor])
  }

  firm.ann.open_tab("/")
}

test "a search shows the illustration that it matches, without a click" with scenarios, test_tabs {
  play(() => {
    tab = open_guide_with_lintel()
    tab.type("Search the guide", "LINTEL")
    expect tab.is_visible("Over a lintel.") and not tab.is_visible("1 more")
    tab.type("Search the guide", each("", " ", "hairline"))
    expect not tab.is_visible("Over a lintel.") and tab.is_visible("1 more")
  })
}

test "a search finds words as they're drawn, however they were spaced" with scenarios, test_tabs {
  play(() => {
    firm = new_firm()
    rewrite(firm.chief, firm.cracks, "A crack up to 3  mm\nwide.")
    for text in ["One.", "Two.", "A crack over  a lintel."] {
      _ = firm.try_example(firm.cracks, text, [:minor, :minor, :minor])
    }

    tab = firm.di.open_tab("/")
    for search in ["3 mm", "MM WIDE", "up   to"] {
      tab.type("Search the guide", search)
      expect tab.texts(css(".entry h2")) == ["Cracks"]
    }

    tab.type("Search the guide", "3mm")
    expect tab.is_visible("Nothing matches")
    tab.type("Search the guide", "over a lintel")
    expect tab.texts(css(".example-text")) == ["One.", "Two.", "A crack over a lintel."]
  })
}

test "a search doesn't run from one text into the next, and an invisible one is no search"
    with scenarios, test_tabs {
  play(() => {
    tab = new_firm().ann.open_tab("/")
    for (search, found_count) in [
      ("hairline crack", 1),
      ("crack. A crack", 0),
      ("Cracks A hairline", 0),
      ("\u{ad}", 1),
    ] {
      tab.type("Search the guide", search)
      expect tab.count(css(".entry")) == found_count
    }
  })
}

test "the printed guide has the oldest two illustrations, and says how many more there are"
    with scenarios, test_tabs {
  play(() => {
    tab = open_guide_with_lintel()
    expect not tab.screen().contains("in the app")
    tab.set_printing(true)
    expect tab.texts(css(".example-text")) == ["One.", "Two."]
    expect tab.is_visible("1 more is in the app.")
  })
}

data Agreed { grade: Grade, is_match: Bool }

test "a search shows each match at once, and every other illustration is shown or counted" (
  all_agreed: [Agreed; 9],
) with scenarios, test_tabs {
  set_time_limit(5m)
  play(() => {
    firm = new_firm()
    var written = List<(Agreed, Text)>()
    for i, agreed in all_agreed {
      text: Text = if agreed.is_match { "Façade {i}." } else { "Wall {i}." }
      _ = firm.try_example(firm.cracks, text, List.filled(3, agreed.grade))
      written.push((agreed, text))
    }

    tab = firm.ann.open_tab("/")
    tab.type("Search the guide", " FACADE ")
    if not all_agreed.any(it => it.is_match) { return }
    for grade in Grade.all {
      own = written.filter(((agreed, _)) => agreed.grade == grade)
      cards = css(".grade-{grade.name} .example-text")
      shown = tab.texts(cards)
      for i, (agreed, text) in own { expect shown.has(text) == (agreed.is_match or i < 2) }
      if shown.size < own.size {
        tab.click(css(".grade-{grade.name} summary", text: "{own.size - shown.size} more"))
      }

      expect tab.texts(cards).sorted() == own.map(((_, text)) => text).sorted()
    }
  })
}

test "on paper each grade has its oldest two and counts the rest, whatever the screen shows"
    with scenarios, test_tabs {
  set_time_limit(5m)
  play(() => {
    firm = new_firm()
    for (grade, count) in [(Grade.minor, 5), (:serious, 2), (:critical, 3)] {
      for number in 1..=count {
        _ = firm.try_example(firm.cracks, "{grade.label} {number}.", List.filled(3, grade))
      }
    }

    tab = firm.ann.open_tab(each("/", "/?search=4", "/defects/{firm.cracks}"))
    if each(false, true) { tab.click(css(".grade-minor summary")) }
    tab.set_printing(true)
    expect tab.texts(css(".wording .example-text"))
      == ["Minor 1.", "Minor 2.", "Serious 1.", "Serious 2.", "Critical 1.", "Critical 2."]
    expect Grade.all.map(grade => tab.texts(css(".wording .grade-{grade.name} > small")))
      == [["3 more are in the app."], [], ["1 more is in the app."]]
  })
}
