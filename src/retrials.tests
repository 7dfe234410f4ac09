import test_tabs { css }
import server/scenarios { wait }
import ./firm { add_defect, give, new_firm, rewrite, set_panel }
import ./guide
import ./main { play }

with scenarios, test_tabs

test "a rewrite is judged only on the examples that have been tried under both wordings" {
  play(() => {
    firm = new_firm()
    _ = add_defect(firm.chief, "Never rewritten")
    mended = firm.try_example(firm.cracks, "Mended.", [:minor, :serious, :minor])
    moved = firm.try_example(firm.cracks, "Moved up.", [:minor, :serious, :serious])
    not_back = firm.try_example(firm.cracks, "Not back yet.", [:minor, :serious, :serious])
    cut_short = firm.try_example(firm.cracks, "Cut short.", [:minor, :critical])
    rewrite(firm.chief, firm.cracks, "A narrow crack.")
    tab = firm.chief.open_tab("/boundaries")
    expect tab.texts(css(".retrial p"))
      == ["0 examples have been tried again, and 4 are still open."]
    expect tab.count(css(".retrial li")) == 0

    firm.grade(mended, [:minor, :minor, :minor])
    firm.grade(moved, [:serious, :serious, :critical])
    firm.grade(cut_short, [:minor, :minor, :minor])
    give(firm.chief, not_back, :minor)
    _ = firm.try_example(firm.cracks, "New.", [:minor, :serious, :serious])
    tab.reload()
    expect tab.texts(css(".retrial h3")) == ["Cracks, wording 2"]
    expect tab.texts(css(".retrial p"))
      == ["2 examples have been tried again, and 1 is still open."]
    expect tab.texts(css(".retrial small")) == ["2 split before, 0 now", "0 split before, 1 now"]
    expect tab.texts(css(".retrial .badge")) == ["Clearer", "Less clear"]
  })
}

test "an example is compared with the last wording under which it had three grades" {
  play(() => {
    firm = new_firm()
    id = firm.try_example(firm.cracks, "Thin.", [:serious, :critical, :critical])
    rewrite(firm.chief, firm.cracks, "A narrow crack.")
    firm.grade(id, [:minor, :serious, :serious])
    for minor in ["A dyr crack.", "A dry crack."] { rewrite(firm.chief, firm.cracks, minor) }
    firm.grade(id, [:minor, :minor, :minor])
    tab = firm.chief.open_tab("/boundaries")
    expect tab.texts(css(".retrial small")) == ["1 split before, 0 now", "0 split before, 0 now"]
    expect tab.texts(css(".retrial .badge")) == ["Clearer", "No change"]
  })
}

test "a rewrite isn't called clearer because a lower panel left out whoever disagreed" {
  play(() => {
    firm = new_firm(panel: 4)
    id = firm.try_example(firm.cracks, "A.", [:minor, :minor, :minor, :serious])
    rewrite(firm.chief, firm.cracks, "A narrow crack.")
    set_panel(firm.chief, firm.cracks, 3)
    firm.grade(id, [:minor, :minor, :minor])
    expect firm.ann.send(Server.guide.entry(firm.cracks)).illustrations.size == 1

    tab = firm.chief.open_tab("/boundaries")
    expect tab.texts(css(".retrial .badge")) == [] and tab.count(css(".retrial li")) == 0
    expect tab.texts(css(".retrial p")) == [
      "1 example has been tried again.",
      "0 were compared. 1 was left out, since the numbers of grades before and now differ.",
    ]
  })
}

test "an example with more grades than before is left out of the verdict, but not the ranking" {
  play(() => {
    firm = new_firm()
    a = firm.try_example(firm.cracks, "A.", [:minor, :minor, :serious])
    b = firm.try_example(firm.cracks, "B.", [:minor, :minor, :serious])
    rewrite(firm.chief, firm.cracks, "A narrow crack.")
    firm.grade(a, [:minor, :minor, :minor])
    set_panel(firm.chief, firm.cracks, 4)
    firm.grade(b, [:minor, :minor, :minor, :serious])

    tab = firm.chief.open_tab("/boundaries")
    expect tab.texts(css(".retrial small")) == ["1 split before, 0 now", "0 split before, 0 now"]
    expect tab.texts(css(".retrial .badge")) == ["Clearer", "No change"]
    expect tab.texts(css(".retrial p")) == [
      "2 examples have been tried again.",
      "1 was compared. 1 was left out, since the numbers of grades before and now differ.",
    ]
    expect tab.texts(css(".ranking .number")) == ["1 of 2"]
  })
}

test "an example that's left out isn't compared with a still earlier wording instead" {
  play(() => {
    firm = new_firm()
    id = firm.try_example(firm.cracks, "Thin.", [:minor, :minor, :serious])
    rewrite(firm.chief, firm.cracks, "A narrow crack.")
    set_panel(firm.chief, firm.cracks, 4)
    firm.grade(id, [:minor, :minor, :minor, :minor])
    rewrite(firm.chief, firm.cracks, "A dry crack.")
    set_panel(firm.chief, firm.cracks, 3)
    firm.grade(id, [:minor, :minor, :minor])
    expect firm.chief.send(Server.retrials.list()).map(it => (it.compared_count, it.left_out_count))
      == [(0, 1)]
  })
}

test "the latest rewrite is listed first" {
  play(() => {
    firm = new_firm()
    (damp, rust) = (add_defect(firm.chief, "Damp"), add_defect(firm.chief, "Rust"))
    for id in [damp, rust, firm.cracks] {
      rewrite(firm.chief, id, "Small.")
      wait(1h)
    }

    tab = firm.chief.open_tab("/boundaries")
    expect tab.texts(css(".retrial h3"))
      == ["Cracks, wording 2", "Rust, wording 2", "Damp, wording 2"]
  })
}
