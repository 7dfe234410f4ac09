// The warning that a chief gets when the firm is too small for a defect's panel.
import test_tabs { BrowserTab, css }
import server/scenarios { anonymous, checkpoint, wait }
import ./account { mailed_code }
import ./firm { new_firm, set_panel }
import ./main { play }
import ./people { id_of }
import ./reset

with scenarios, test_tabs

// Returns what the open page warns of, once it has caught up.
fn warnings(tab: BrowserTab) -> List<Text> {
  wait(15s)
  tab.texts(css(".alert"))
}

fn too_few(needed: Int, present: Int) -> List<Text> {
  [
    "An example of this defect takes {needed} people to close, counting its author, and the firm has {present}. Those who are disabled or haven't joined yet don't count.",
  ]
}

test "the chief is warned for as long as the firm can't fill a panel" {
  play(() => {
    firm = new_firm(panel: 4)
    path: Text = "/defects/{firm.cracks}"
    (office, site) = (firm.chief.open_tab(path), firm.ann.open_tab(path))
    expect warnings(office) == []
    set_panel(firm.chief, firm.cracks, 5)
    expect warnings(office) == too_few(6, 5)
    expect warnings(site) == [] and site.is_visible("Wording 1. Each example needs 5 grades.")

    since = checkpoint()
    firm.chief.send(Server.people.invite("Eve", "eve@example.com", :inspector))
    expect warnings(office) == too_few(6, 5)
    anonymous().send(Server.reset.set_password(mailed_code("eve", since), "a-password"))
    expect warnings(office) == []
    firm.chief.send(Server.people.set_disabled(id_of(firm.chief, "di"), true))
    expect warnings(office) == too_few(6, 5)
  })
}
