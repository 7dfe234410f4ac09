// A grade is final, so a choice mustn't be saved for words that have changed since she made it.
import calls { Seen }
import test_tabs { BrowserTab, css }
import server/scenarios { wait }
import ./account
import ./drafts { DraftId }
import ./firm {
  Firm, add_example, correct_as, give, new_firm, rewrite, sign_in_by_form, signed_in, start_draft,
}
import ./main { play }

with scenarios, test_tabs

const give_button = "Give my final grade"

fn is_told(tab: BrowserTab) -> Bool { tab.screen().contains("has changed since") }

// What Bo's tab may be doing when the words change, with her choice in its form.
type Absence =
  | connected
  | hidden
  | offline
  | ended_session
  | on_guide
  | on_another_page
  | back_offline
  | lost_reply

fn while_away(tab: BrowserTab, absence: Absence, meanwhile: fn()) {
  match absence {
    :connected => {}
    :hidden => tab.hide()
    :offline => tab.set_network(:offline)
    :ended_session => {
      _ = signed_in("bo").post_call(Server.account.change_password("a-password", "a-new-password"))
    }
    :on_guide => tab.click("Guide")
    :on_another_page => tab.visit("/account")
    :back_offline => {
      tab.click("Guide")
      tab.set_network(:offline)
      tab.back()
    }
    :lost_reply => {
      tab.set_network(:lost_reply(1))
      tab.click(give_button)
      tab.set_network(:offline)
    }
  }

  wait(if absence is :ended_session { 1m } else { 10s })
  meanwhile()
  match absence {
    :connected => {}
    :hidden => tab.show()
    :offline | :back_offline | :lost_reply => tab.set_network(:ok)
    :ended_session => sign_in_by_form(tab, "bo", "a-new-password")
    :on_guide | :on_another_page => tab.back()
  }

  wait(1m)
}

fn replace_draft(firm: Firm, draft: Seen<DraftId>) {
  firm.chief.send(Server.drafts.drop(draft))
  _ = start_draft(firm.chief, firm.cracks, "No crack at all.")
}

test "a choice that she made before a rewrite that her tab missed isn't saved under it" {
  play(() => {
    firm = new_firm()
    id = add_example(firm.ann, firm.cracks, "A 2 mm crack.")
    tab = firm.bo.open_tab("/examples/{id}")
    tab.click("Minor")
    absence = each(Absence.ended_session, :back_offline, :lost_reply)
    while_away(tab, absence, () => rewrite(firm.chief, firm.cracks, "No crack at all."))
    expect tab.is_visible("No crack at all.")
    if each(true, false) { tab.click(give_button) }
    expect tab.is_visible("0 of 3 grades in") and not tab.is_checked("Minor")

    tab.click("Minor")
    tab.click(give_button)
    expect tab.is_visible("1 of 3 grades in")
    expect tab.is_visible("Under wording 1") == (absence is :lost_reply)
  })
}

test "nor is one that she made before a correction, or under a draft that has been replaced" {
  play(() => {
    firm = new_firm()
    id = add_example(firm.ann, firm.cracks, "A 2 mm crack.")
    draft = start_draft(firm.chief, firm.cracks)
    is_in_draft = each(false, true)
    if is_in_draft { firm.grade(id, [:minor, :minor, :minor]) }
    tab = firm.bo.open_tab(if is_in_draft { "/examples/{id}/draft" } else { "/examples/{id}" })
    tab.click("Minor")
    while_away(tab, :back_offline, () => {
      if is_in_draft {
        replace_draft(firm, draft)
      } else {
        correct_as(firm.ann, id, "A 20 mm crack.")
      }
    })

    tab.click(give_button)
    expect tab.is_visible("0 of 3 grades in") and not tab.is_checked("Minor")
    tab.click("Minor")
    tab.click(give_button)
    expect tab.is_visible("1 of 3 grades in")
  })
}

test "a colleague's grade isn't a change to the words" {
  play(() => {
    firm = new_firm()
    id = add_example(firm.ann, firm.cracks, "A 2 mm crack.")
    tab = firm.bo.open_tab("/examples/{id}")
    tab.click("Minor")
    while_away(tab, each(:ended_session, :back_offline), () => give(firm.cy, id, :serious))
    expect not tab.screen().contains("changed")
    tab.click(give_button)
    expect tab.is_visible("2 of 3 grades in") and not is_told(tab)
  })
}

test "a form that stays on her screen says that its words have changed, even before she chooses" {
  play(() => {
    firm = new_firm()
    tab = firm.bo.open_tab("/examples/{add_example(firm.ann, firm.cracks)}")
    if each(true, false) { tab.click("Minor") }
    while_away(tab, each(:connected, :hidden, :offline), () => {
      rewrite(firm.chief, firm.cracks, "No crack at all.")
    })

    expect is_told(tab)
    tab.click("Serious")
    expect is_told(tab)
  })
}

test "a reason is accepted at 300 characters, and refused at one more" {
  play(() => {
    firm = new_firm()
    tab = firm.bo.open_tab("/examples/{add_example(firm.ann, firm.cracks)}")
    tab.click("Minor")
    tab.type("Which words decided it? (optional)", "\u{e9}".repeat(301))
    tab.click(give_button)
    expect tab.texts(css(".field-error")) == ["Keep your reason to 300 characters."]
    tab.type("Which words decided it? (optional)", "\u{e9}".repeat(300))
    tab.click(give_button)
    expect tab.texts(css(".votes p")) == ["\u{e9}".repeat(300)]
  })
}

type Change = colleague_grades | correction | rewrite | other_draft

// What she does once her tab has caught up. The page puts back what was in its form.
type Afterwards = stay | reload | leave_and_come_back

test "whatever her tab was doing, a choice is saved only for the words that it was made for" {
  set_time_limit(5m)
  absence = Absence.all[each(0..Absence.all.size)]
  change = each(Change.colleague_grades, :correction, :rewrite, :other_draft)
  afterwards = each(Afterwards.stay, :reload, :leave_and_come_back)

  // Once her own grade is saved, only new definitions give her the form again.
  if absence is :lost_reply and change is :colleague_grades | :correction { return }
  play(() => {
    firm = new_firm()
    id = add_example(firm.ann, firm.cracks, "A 2 mm crack.")
    draft = if change is :other_draft { some(start_draft(firm.chief, firm.cracks)) } else { none }
    if draft is not none { firm.grade(id, [:minor, :minor, :minor]) }
    tab = firm.bo.open_tab(if draft is none { "/examples/{id}" } else { "/examples/{id}/draft" })
    tab.click("Minor")
    tab.type("Which words decided it? (optional)", "Hairline.")
    while_away(tab, absence, () => match change {
      :colleague_grades => give(firm.cy, id, :minor)
      :correction => correct_as(firm.ann, id, "A 20 mm crack.")
      :rewrite => rewrite(firm.chief, firm.cracks, "No crack at all.")
      :other_draft => replace_draft(firm, draft else panic("it was started above"))
    })

    match afterwards {
      :stay => {}
      :reload => tab.reload()
      :leave_and_come_back => {
        tab.click("Guide")
        tab.back()
      }
    }

    if change is :colleague_grades {
      expect not is_told(tab)
    } else {
      tab.click(give_button)
      expect tab.is_visible("0 of 3 grades in")
    }

    tab.click("Serious")
    tab.click(give_button)
    expect tab.texts(css(".grade-serious .votes strong")) == ["You"]
  })
}
