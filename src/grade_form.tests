// A grade is final, so a choice mustn't be saved for words that have changed since she made it.
import calls { Edit }
import test_tabs { BrowserTab }
import server/scenarios { wait }
import ./account { sign_in_by_form, signed_in }
import ./corrections
import ./drafts
import ./examples
import ./firm { add_example, give, new_firm, rewrite, start_draft }
import ./main { play }

with scenarios, test_tabs

const give_button = "Give my final grade"

fn is_told(tab: BrowserTab) -> Bool { tab.screen().contains("has changed") }

// The ways in which Bo's tab can miss a change while her choice stays in the form.
type Absence = ended_session | back_offline | lost_reply

fn while_away(tab: BrowserTab, absence: Absence, meanwhile: fn()) {
  match absence {
    :ended_session => {
      _ = signed_in("bo").post_call(Server.account.change_password("a-password", "a-new-password"))
      wait(1m)
    }
    :back_offline => {
      tab.click("Guide")
      tab.set_network(:offline)
      tab.back()
      wait(5s)
    }
    :lost_reply => {
      tab.set_network(:lost_reply(1))
      tab.click(give_button)
      tab.set_network(:offline)
      wait(10s)
    }
  }

  meanwhile()
  tab.set_network(:ok)
  if absence is :ended_session { sign_in_by_form(tab, "bo", "a-new-password") }
  wait(1m)
}

test "a choice that she made before a rewrite that her tab missed isn't saved under it" {
  play(() => {
    firm = new_firm()
    id = add_example(firm.ann, firm.cracks, "A 2 mm crack.")
    tab = firm.bo.open_tab("/examples/{id}")
    tab.click("Minor")
    absence = each(Absence.ended_session, :back_offline, :lost_reply)
    while_away(tab, absence, () => rewrite(firm.chief, firm.cracks, "No crack at all."))
    expect tab.is_visible("No crack at all.")
    if each(true, false) { tab.click(give_button) }
    expect tab.is_visible("0 of 3 grades in") and is_told(tab)

    tab.click("Minor")
    tab.click(give_button)
    expect tab.is_visible("1 of 3 grades in")
    expect tab.is_visible("Under wording 1") == (absence is :lost_reply)
  })
}

test "nor is one that she made before a correction, or under a draft that has been replaced" {
  play(() => {
    firm = new_firm()
    id = add_example(firm.ann, firm.cracks, "A 2 mm crack.")
    draft = start_draft(firm.chief, firm.cracks)
    is_in_draft = each(false, true)
    if is_in_draft { firm.grade(id, [:minor, :minor, :minor]) }
    tab = firm.bo.open_tab(if is_in_draft { "/examples/{id}/draft" } else { "/examples/{id}" })
    tab.click("Minor")
    while_away(tab, :back_offline, () => {
      if is_in_draft {
        firm.chief.send(Server.drafts.drop(draft))
        _ = start_draft(firm.chief, firm.cracks, "No crack at all.")
      } else {
        _ = firm.ann.send(
          Server.corrections.correct(id, Edit.of("A 2 mm crack.", "A 20 mm crack."))
        )
      }
    })

    tab.click(give_button)
    expect tab.is_visible("0 of 3 grades in") and is_told(tab)
    tab.click("Minor")
    tab.click(give_button)
    expect tab.is_visible("1 of 3 grades in")
  })
}

test "a colleague's grade isn't a change to the words" {
  play(() => {
    firm = new_firm()
    id = add_example(firm.ann, firm.cracks, "A 2 mm crack.")
    tab = firm.bo.open_tab("/examples/{id}")
    tab.click("Minor")
    while_away(tab, each(:ended_session, :back_offline), () => give(firm.cy, id, :serious))
    expect not is_told(tab)
    tab.click(give_button)
    expect tab.is_visible("2 of 3 grades in") and not is_told(tab)
  })
}
