import test_tabs { css }
import server/scenarios { wait }
import ./firm { new_firm, rewrite, start_draft }
import ./main { play }
import ./examples
import ./guide

with scenarios

const has_draft = "A draft of this defect is on trial. Adopt it or drop it first."
const is_over = "That draft is no longer on trial."

test "only a chief starts or ends a draft, and no other new wording is taken while it's on trial" {
  play(() => {
    firm = new_firm()
    _ = firm.try_example(firm.cracks, "Thin.", [:minor, :minor, :minor])
    expect start_draft(firm.ann, firm.cracks) fails e and e.kind is :forbidden
    draft = start_draft(firm.chief, firm.cracks)
    expect firm.ann.send(Server.drafts.drop(draft)) fails e and e.kind is :forbidden
    expect start_draft(firm.chief, firm.cracks, "A dry crack.") fails e and e.message == has_draft
    expect rewrite(firm.chief, firm.cracks, "A dry crack.") fails e and e.message == has_draft

    firm.chief.send(Server.drafts.drop(draft))
    expect firm.chief.send(Server.drafts.drop(draft)) fails e and e.message == is_over
    expect start_draft(firm.chief, firm.cracks, "A  hairline   crack.") fails e
      and e.message.starts_with("That's the same wording.")
    rewrite(firm.chief, firm.cracks, "A dry crack.")
    expect firm.ann.send(Server.guide.entry(firm.cracks)).wording_number == 2
    expect firm.bo.send(Server.examples.list())
      .all(it => it.status is :to_grade and it.grade_count == 0)
  })
}

test "the history lists a dropped draft's words, and compares no wording with them" with test_tabs {
  play(() => {
    firm = new_firm()
    wait(48h)
    firm.chief.send(Server.drafts.drop(start_draft(firm.chief, firm.cracks)))
    rewrite(firm.chief, firm.cracks, "A dry crack.")
    firm.chief.send(Server.drafts.drop(start_draft(firm.chief, firm.cracks, "A short crack.")))
    _ = start_draft(firm.chief, firm.cracks, "Still on trial.")
    tab = firm.ann.open_tab("/defects/{firm.cracks}?tab=history")
    expect tab.texts(css(".history > li > h3"))
      == ["Dropped draft", "Wording 2", "Dropped draft", "Wording 1"]
    expect tab.texts(css(".dropped > small"))[1]
      == "Started by Chief inspector, Mar 3, 2027. It was never in the guide."
    expect tab.texts(css(".dropped .grade-minor .definition"))
      == ["A short crack.", "A faint crack."]
    expect tab.texts(css("del")) == ["dry", "hairline", "hairline"]
    expect tab.texts(css("ins")) == ["short", "dry", "faint"]
  })
}
