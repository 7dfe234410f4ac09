// The warning that a chief gets when the firm is too small for a defect's panel.
import test_tabs { BrowserTab, css }
import server/scenarios { TestClient, wait }
import ../share/grades { Panel }
import ./examples
import ./firm {
  add_defect, add_example, choose_password, giving, id_of, invite, joined, joined_with_id, new_firm,
  set_panel, signed_in,
}
import ./main { play }
import ./people

with scenarios, test_tabs

// Returns what the open page warns of, once it has caught up.
fn warnings(tab: BrowserTab) -> List<Text> {
  wait(15s)
  tab.texts(css(".alert"))
}

fn too_few(needed: Int, present: Int) -> List<Text> {
  [
    "There are too few people. An example of this defect takes {needed} people to close, counting its author, and the firm has {present}. Those who are disabled or haven't joined yet don't count.",
  ]
}

test "the chief is warned for as long as the firm can't fill a panel" {
  play(() => {
    firm = new_firm(panel: 4)
    path: Text = "/defects/{firm.cracks}"
    (office, site) = (firm.chief.open_tab(path), firm.ann.open_tab(path))
    expect warnings(office) == []
    set_panel(firm.chief, firm.cracks, 5)
    expect warnings(office) == too_few(6, 5)
    expect warnings(site) == [] and site.is_visible("Wording 1. Each example needs 5 grades.")

    code = invite(firm.chief, "Eve")
    expect warnings(office) == too_few(6, 5)
    choose_password(code)
    expect warnings(office) == []
    _ = firm.chief.send(Server.people.set_disabled(id_of(firm.chief, "di"), true))
    expect warnings(office) == too_few(6, 5)
  })
}

test "a chief who is demoted keeps her page, without the warning" {
  play(() => {
    ((ann, ann_id), chief) = (joined_with_id("Ann", :chief), signed_in("chief"))
    tab = ann.open_tab("/defects/{add_defect(chief, "Cracks")}")
    expect warnings(tab) == too_few(4, 2)
    _ = chief.send(Server.people.set_role(ann_id, :inspector))
    expect warnings(tab) == [] and tab.texts(css("h1")) == ["Cracks"]
    expect tab.texts(css("#notices")).all(notice => notice.is_empty())
  })
}

type Standing = working | invited | invited_and_disabled | disabled | enabled_again

// The answer comes from trying an example, and not from counting people.
test "the chief is warned just when an example stays open after everyone has graded it" (
  colleagues: [Standing; 7],
  panel: Panel,
) {
  set_time_limit(5m)
  play(() => {
    chief = signed_in("chief")
    defect_id = add_defect(chief, "Cracks", panel)
    id = add_example(chief, defect_id)
    var graders = List<TestClient>()
    for i, standing in colleagues {
      name: Text = "colleague{i}"
      if standing is :invited | :invited_and_disabled {
        _ = invite(chief, name)
      } else {
        _ = joined(name)
      }

      if standing is :invited_and_disabled | :disabled | :enabled_again {
        _ = chief.send(Server.people.set_disabled(id_of(chief, name), true))
      }

      if standing is :enabled_again {
        _ = chief.send(Server.people.set_disabled(id_of(chief, name), false))
      }

      if standing is :working | :enabled_again { graders.push(signed_in(name)) }
    }

    shown = warnings(chief.open_tab("/defects/{defect_id}"))
    for grader in graders { _ = grader.post_call(giving(grader, id, :minor)) }
    is_stuck = chief.send(Server.examples.one(id)).summary.status is :waiting
    expect shown == if is_stuck { too_few(panel + 1, graders.size + 1) } else { [] }
  })
}
