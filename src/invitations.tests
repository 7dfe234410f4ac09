// An invitation is only as good as the chief who sent it last.
import test_tabs { css }
import server/scenarios { TestClient, anonymous, checkpoint, kill, start }
import ./account { mailed_code, signed_in }
import ./main { play }
import ./people { id_of, invited }
import ./reset
import ./roles { Role }

with scenarios

// Returns the code in the link that's mailed.
fn invite(chief: TestClient, name: Str, role: Role = :inspector) -> Text {
  since = checkpoint()
  chief.send(Server.people.invite(name, "{name.lower_ascii()}@example.com", role))
  mailed_code(name, since)
}

fn joins_by(code: Str) -> Bool {
  anonymous().send(Server.reset.set_password(code, "a-password")) succeeds
}

fn all_names(chief: TestClient) -> List<Text> {
  chief.send(Server.people.list()).map(person => person.name).sorted()
}

test "disabling or demoting a chief withdraws the invitations that she sent last" with test_tabs {
  play(() => {
    (first, (xa, _)) = (signed_in("chief"), invited("Xa", :chief))
    expect joins_by(invite(xa, "Wen"))
    (for_yo, _) = (invite(xa, "Yo", :chief), invite(xa, "Zed"))
    (for_eve, for_zed) = (invite(first, "Eve"), invite(first, "Zed"))

    (removal, restoral) = each(
      ("Disable xa@example.com", "Enable xa@example.com"),
      ("Make xa@example.com inspector", "Make xa@example.com chief"),
    )
    tab = first.open_tab("/people")
    tab.click(removal)
    expect not joins_by(for_yo)
    expect tab.is_visible("1 invitation that Xa sent has been withdrawn.")
    expect not tab.has_text(css(".people"), "yo@example.com")

    kill()
    start([])
    tab.click(restoral)
    expect not joins_by(for_yo)
    expect all_names(first) == ["Chief inspector", "Eve", "Wen", "Xa", "Zed"]
    expect joins_by(invite(first, "Yo")) and joins_by(for_zed) and joins_by(for_eve)
    expect signed_in("wen").send(Server.account.me()).name == "Wen"
  })
}
