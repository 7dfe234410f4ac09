import test_tabs { BrowserTab, css }
import server/scenarios
import ./firm { add_defect, give, new_firm, rewrite }
import ./main { play }

with scenarios, test_tabs

test "the chief is shown the boundary that splits the most examples, and then the others" {
  play(() => {
    firm = new_firm()
    damp = add_defect(firm.chief, "Damp")
    _ = firm.try_example(firm.cracks, "Low split.", [:minor, :serious, :minor])
    _ = firm.try_example(firm.cracks, "Agreed.", [:minor, :minor, :minor])
    _ = firm.try_example(firm.cracks, "Agreed too.", [:serious, :serious, :serious])
    _ = firm.try_example(damp, "High split.", [:serious, :critical, :critical])
    _ = firm.try_example(damp, "Both split.", [:minor, :critical, :critical])

    tab = firm.chief.open_tab("/")
    tab.click("Boundaries")
    expect tab.texts(css(".stats dd")) == ["2", "3", "0"]
    expect tab.texts(css(".worst h2")) == ["Damp: between serious and critical"]
    expect tab.texts(css(".evidence"))
      == ["Inspectors came down on both sides in 2 of 2 closed examples."]
    expect tab.texts(css(".worst .definition"))
      == ["A crack that lets water in.", "A crack that is still moving."]

    // Damp's lower boundary splits as many as Cracks' does, but out of fewer.
    expect tab.texts(css(".ranking a")) == ["Damp", "Damp", "Cracks"]
    expect tab.texts(css(".ranking small"))
      == ["Between serious and critical", "Between minor and serious", "Between minor and serious"]
    expect tab.texts(css(".ranking .number")) == ["2 of 2", "1 of 2", "1 of 3"]
    expect widths(tab, ".track") == ["66%", "66%", "100%"]
    expect widths(tab, ".bar") == ["100%", "50%", "33%"]
  })
}

// Returns the width of that part of each row in the ranking.
fn widths(tab: BrowserTab, part: Str) -> List<Text> {
  List.filled_by(tab.count(css(".ranking li")), i => {
    style = tab.attribute(css(".ranking li:nth-child({i + 1}) {part}"), "style") else ""
    Text(style.replace("width:", "").replace(";", "").trim())
  })
}

test "two splits out of three rank above one out of one" {
  play(() => {
    firm = new_firm()
    damp = add_defect(firm.chief, "Damp")
    _ = firm.try_example(firm.cracks, "Split.", [:minor, :serious, :minor])
    for last_grade in [Grade.minor, :serious, :serious] {
      _ = firm.try_example(damp, "Wet.", [:minor, :minor, last_grade])
    }

    tab = firm.chief.open_tab("/boundaries")
    expect tab.texts(css(".ranking .number")) == ["2 of 3", "1 of 1"]
    expect tab.texts(css(".evidence"))
      == ["Inspectors came down on both sides in 2 of 3 closed examples."]
  })
}

test "between equal counts the larger share comes first, and isn't called a tie" {
  play(() => {
    firm = new_firm()
    _ = firm.try_example(firm.cracks, "Split.", [:minor, :serious, :minor])
    _ = firm.try_example(firm.cracks, "Agreed.", [:minor, :minor, :minor])
    _ = firm.try_example(add_defect(firm.chief, "Damp"), "Wet.", [:minor, :serious, :minor])
    tab = firm.chief.open_tab("/boundaries")
    expect tab.texts(css(".ranking a")) == ["Damp", "Cracks"]
    expect tab.texts(css(".evidence"))
      == ["Inspectors came down on both sides in 1 of 1 closed example."]
  })
}

test "an open example isn't counted, even if the chief has seen its grades" {
  play(() => {
    firm = new_firm(panel: 5)
    _ = firm.try_example(firm.cracks, "Split so far.", [:minor, :serious, :minor, :critical])
    tab = firm.chief.open_tab("/boundaries")
    expect tab.texts(css(".stats dd")) == ["0", "0", "1"]
    expect tab.is_visible("No example has closed yet")
  })
}

test "if every closed example was graded alike, she's told to ask for harder ones" {
  play(() => {
    firm = new_firm()
    _ = firm.try_example(firm.cracks, "Agreed.", [:minor, :minor, :minor])
    tab = firm.chief.open_tab("/boundaries")
    expect tab.texts(css(".stats > div")) == ["Graded alike 1", "Disputed 0", "Still open 0"]
    expect tab.texts(css(".empty > *"))
      == ["No boundary is in dispute", "Ask for examples that are closer to the line."]
  })
}

test "a tie is called a tie, and a rewrite clears the old wording's disputes" {
  play(() => {
    firm = new_firm()
    id = firm.try_example(firm.cracks, "All three.", [:minor, :serious, :critical])
    tab = firm.chief.open_tab("/boundaries")
    expect tab.has_text(
      css(".evidence"),
      "1 of 1 closed example. It's level with 1 other boundary.",
    )

    rewrite(firm.chief, firm.cracks, "A narrow crack.")
    firm.grade(id, [:serious, :serious, :serious])
    tab.reload()
    expect tab.is_visible("No boundary is in dispute") and tab.count(css(".ranking")) == 0
  })
}

test "an inspector isn't shown the chief's figures" {
  play(() => {
    firm = new_firm()
    tab = firm.ann.open_tab("/")
    expect not tab.is_visible("Boundaries")
    tab.visit(each("/boundaries", "/defects/{firm.cracks}/rewrite"))
    expect tab.is_visible("This is only for the chief inspector.")
  })
}

test "as she rewrites, the chief sees each boundary's disputes and the graders' reasons" {
  play(() => {
    firm = new_firm()
    low = firm.try_example(firm.cracks, "Low split.", [:serious, :minor])
    give(firm.di, low, :minor, "How thin is a hair?")
    _ = firm.try_example(firm.cracks, "Both split.", [:minor, :critical, :critical])
    _ = firm.try_example(firm.cracks, "Agreed.", [:minor, :minor, :minor])
    give(firm.chief, firm.try_example(firm.cracks, "Open.", [:minor]), :serious)

    tab = firm.chief.open_tab("/boundaries")
    tab.click("See why, and rewrite it")
    expect tab.texts(css(".minor_serious .example-text")) == ["Low split.", "Both split."]
    expect tab.texts(css(".serious_critical .example-text")) == ["Both split."]
    expect tab.texts(css(".minor_serious li > span"))[..3]
      == ["Cy", "Di: How thin is a hair?", "Bo"]
  })
}
