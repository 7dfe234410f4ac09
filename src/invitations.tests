// An invitation is only as good as the chief who sent it last.
import tasks
import test_tabs { css }
import server/scenarios { TestClient, anonymous, becomes_true, kill, start }
import ./account
import ./firm { all_names, choose_password, id_of, invite, joined, joined_with_id, signed_in }
import ./main { play }
import ./people
import ./reset
import ./roles { Role }

with scenarios

fn joins_by(code: Str) -> Bool { choose_password(code) succeeds }

test "disabling or demoting a chief withdraws the invitations that she sent last" with test_tabs {
  play(() => {
    (first, xa) = (signed_in("chief"), joined("Xa", :chief))
    expect joins_by(invite(xa, "Wen"))
    (for_yo, _) = (invite(xa, "Yo", :chief), invite(xa, "Zed"))
    (for_eve, for_zed) = (invite(first, "Eve"), invite(first, "Zed"))

    (removal, restoral) = each(
      ("Disable xa@example.com", "Enable xa@example.com"),
      ("Make xa@example.com inspector", "Make xa@example.com chief"),
    )
    tab = first.open_tab("/people")
    tab.click(removal)
    expect not joins_by(for_yo)
    expect tab.is_visible("1 invitation that Xa sent has been withdrawn.")
    expect not tab.has_text(css(".people"), "yo@example.com")

    kill()
    start([])
    tab.click(restoral)
    expect not joins_by(for_yo)
    expect all_names(first) == ["Chief inspector", "Eve", "Wen", "Xa", "Zed"]
    expect joins_by(invite(first, "Yo")) and joins_by(for_zed) and joins_by(for_eve)
    expect signed_in("wen").send(Server.account.me()).name == "Wen"
  })
}

test "she's told how many were withdrawn, and nothing if none was" with test_tabs {
  play(() => {
    (first, xa, _) = (signed_in("chief"), joined("Xa", :chief), joined("Vi", :chief))
    for name in ["Yo", "Zed", "Eve"] { _ = invite(xa, name) }
    first.send(Server.people.withdraw(id_of(first, "eve")))
    tab = first.open_tab("/people")
    tab.click("Disable vi@example.com")
    expect not tab.screen().contains("withdrawn")
    tab.set_network(:lost_reply(1))
    tab.click("Disable xa@example.com")
    expect becomes_true(
      20s,
      () => tab.is_visible("2 invitations that Xa sent have been withdrawn."),
    )
  })
}

test "no invitation of hers is left, even if one is sent and one accepted as she's removed" {
  play(() => {
    (first, (xa, xa_id)) = (signed_in("chief"), joined_with_id("Xa", :chief))
    removal =
      each(Server.people.set_disabled(xa_id, true), Server.people.set_role(xa_id, :inspector))
    racing = [
      anonymous().new_call(Server.reset.set_password(invite(xa, "Yo", :chief), "a-password")),
      xa.new_call(Server.people.invite("Zed", "zed@example.com", :chief)),
      first.new_call(removal),
    ]
    replies = simulate(only: [], () => tasks.map_index(racing.size, i => racing[i].send()))
    everyone = first.send(Server.people.list())
    expect replies[2].status() == 200 and not everyone.any(it => it.is_invited)
    expect everyone.any(it => it.name == "Yo") == (replies[0].status() == 200)
  })
}

// ## Generated histories, against a plain model

type Sender = xa | vi
type Guest = yo | zed | eve

type Step =
  | send(Sender, Guest, Role)
  | first_chief_sends(Guest)
  | accept(Guest)
  | disable_guest(Guest)

// What the first chief does to another.
type Ruling = disable | enable | demote | promote

// Sending is the likeliest step, so that a ruling usually has something to withdraw.
data Spell { sent: (Sender, Guest, Role), steps: [Step; 2], ruled: (Sender, Ruling) }

data Standing { is_disabled: Bool = false, is_demoted: Bool = false }

// `sender` is none for the first chief.
data Invited { sender: Sender?, code: Text, has_joined: Bool = false, is_disabled: Bool = false }

type Office {
  first: TestClient,
  standings: List<Standing> = [Standing {}, Standing {}],
  guests: Map<Guest, Invited> = Map(),
  every_code: List<Text> = [],
}

fn Office.send(edit self, sender: Sender?, guest: Guest, role: Role) {
  if sender is some(chief) and @standings[Int(chief)] != Standing {} { return }
  if @guests.get(guest) is some(it) and (it.has_joined or it.is_disabled) { return }
  code = invite(signed_in(sender?.name else "chief"), guest.name, role)
  @guests[guest] = Invited { sender, code }
  @every_code.push(code)
}

fn Office.take_step(edit self, step: Step) {
  match step {
    :send(sender, guest, role) => @send(sender, guest, role)
    :first_chief_sends(guest) => @send(none, guest, :chief)
    :accept(guest) => if edit @guests.get(guest) is some(it) and not it.is_disabled {
      if not it.has_joined { expect joins_by(it.code) }
      it.has_joined = true
    }
    :disable_guest(guest) => if edit @guests.get(guest) is some(it) {
      _ = @first.send(Server.people.set_disabled(id_of(@first, guest.name), true))
      it.is_disabled = true
    }
  }
}

fn Office.rule(edit self, sender: Sender, ruling: Ruling) {
  id = id_of(@first, sender.name)
  told_count = @first.send(match ruling {
    :disable => Server.people.set_disabled(id, true)
    :enable => Server.people.set_disabled(id, false)
    :demote => Server.people.set_role(id, :inspector)
    :promote => Server.people.set_role(id, :chief)
  })

  match ruling {
    :disable | :enable => @standings[Int(sender)].is_disabled = ruling is :disable
    :demote | :promote => @standings[Int(sender)].is_demoted = ruling is :demote
  }

  count_before = @guests.size
  if ruling is :disable | :demote {
    @guests.retain((_, it) => it.has_joined or it.sender != some(sender))
  }

  expect told_count == count_before - @guests.size
}

test "a link works just until it's replaced, or its sender stops being a chief" (
  spells: [Spell; 5],
) {
  set_time_limit(5m)
  play(() => {
    var office = Office { first: signed_in("chief") }
    for sender in Sender.all { _ = joined(sender.name, :chief) }
    for spell in spells {
      office.send(spell.sent.0, spell.sent.1, spell.sent.2)
      for step in spell.steps { office.take_step(step) }
      office.rule(spell.ruled.0, spell.ruled.1)
      listed: List<Text> = ["Chief inspector", "xa", "vi"]
      expect all_names(office.first)
        == (listed + office.guests.keys().map(guest => Text(guest.name))).sorted()
    }

    for code in office.every_code {
      is_live = office.guests.any((_, it) => it.code == code and not it.is_disabled)
      if office.guests.any((_, it) => it.code == code and it.has_joined) { continue }
      expect joins_by(code) == is_live
    }
  })
}
