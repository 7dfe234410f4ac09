import server/scenarios { TestClient, served_routes }
import server/two_worlds { Worlds }
import ./firm {
  Firm, add_defect, add_example, correct_as, give, giving, giving_in_draft, id_of, invite, new_firm,
  question, rewrite, set_panel, start_draft, withdraw_as,
}
import ./main { play }
import ./people

with scenarios

// ## What the proofs cover

type Why = Text where not it.is_blank(), "Say why the proofs needn't cover it."
data Exception { route: Text, why: Why }

// A proof can only call a function of the State that it's given, and these aren't that.
const exceptions: List<Exception> = [
  Exception {
    route: "POST /_calls/people/list",
    why: "It reads the store itself, for the accounts and their names alone.",
  },
  Exception {
    route: "POST /_calls/people/invite",
    why: "It reads the mail settings, and its change touches only one account, its sender and the names.",
  },
  Exception { route: "POST /_calls/account/join", why: "It refuses everyone, and reads nothing." },
  Exception {
    route: "POST /_calls/account/sign_in",
    why: "It only checks a password, and starts a session.",
  },
  Exception {
    route: "POST /_calls/account/change_password",
    why: "It changes only her own password, and reads no table of ours.",
  },
  Exception {
    route: "POST /_calls/reset/send_link",
    why: "It only mails a link, and reads no table of ours.",
  },
  Exception {
    route: "POST /_calls/reset/set_password",
    why: "It only sets a password, and forgets who sent her invitation.",
  },
  Exception {
    route: "POST /_calls/session",
    why: "It's the library's, and says who is signed in.",
  },
  Exception { route: "POST /_calls/sign_out", why: "It's the library's, and ends a session." },
  Exception {
    route: "POST /_calls/live",
    why: "It's the library's, and runs the other queries again as their caller.",
  },
  Exception { route: "GET /*", why: "It draws the page from the other queries, as its reader." },
  Exception { route: "GET /assets/*", why: "It sends the page's built files." },
  Exception { route: "GET /healthz", why: "It reads no table." },
]

fn proved_cases() -> List<Text> {
  Query.all.map(it => Text(it.name))
    + Mutation.all.map(it => Text(it.name))
    + ChiefMutation.all.map(it => Text(it.name))
}

// "POST /_calls/guide/entry" is the case `guide_entry`.
fn case_for(route: Str) -> Text {
  (route.strip_prefix("POST /_calls/") else route).replace("/", "_")
}

test "each route has a case in secrecy.stet's proofs, or is an exception with a reason" {
  play(() => {
    served: List<Text> = served_routes().map(((method, path)) => "{method} {path}")
    to_prove = served.filter(route => not exceptions.any(it => it.route == route))
    not_covered = to_prove.filter(route => not proved_cases().has(case_for(route)))
    expect not_covered == []

    // Nothing is left over for a later route to inherit, and no case stands for two.
    expect exceptions.filter(it => not served.has(it.route)) == []
    expect to_prove.map(route => case_for(route)).sorted() == proved_cases().sorted()
  })
}

// ## The running server

// These scenes are played twice, with one secret changed. The outsiders then make every call,
// including any that's added later, and a scene fails if they're sent anything different.

// Di's vote decides whether the example's graders agree so far.
fn hide_last_vote(edit worlds: Worlds, firm: Firm, id: Str, outsiders: [TestClient]) {
  _ = worlds.secretly_either(
    owner: firm.di,
    outsiders,
    () => firm.di.post_call(giving(firm.di, id, :minor, "It's thin.")),
    () => firm.di.post_call(giving(firm.di, id, :critical, "It has grown since May.")),
  )

  _ = firm.di.send(Server.examples.one(id))
  for outsider in outsiders { make_awkward_calls(firm, outsider) }
}

// two_worlds can't make up these calls by itself.
fn make_awkward_calls(firm: Firm, outsider: TestClient) {
  entry = firm.di.send(Server.guide.entry(firm.cracks))
  saved = Settings { name: entry.name, panel: entry.panel }
  _ = outsider.post_call(Server.defects.configure(firm.cracks, Edit.of(saved, saved)))
  _ = outsider.post_call(Server.defects.load_sample())
  name = outsider.send(Server.account.me()).name
  _ = outsider.post_call(Server.account.rename(Edit.of(name, name)))

  _ = invite(firm.chief, "Eve")
  _ = outsider.post_call(Server.people.withdraw(id_of(firm.chief, "eve")))
}

// No grade of hers can be accepted, so no route has to be left out.
test "an author learns nothing by trying to grade her own example" {
  set_time_limit(5m)
  two_worlds.run(play, worlds => {
    firm = new_firm(panel: 4)
    id = firm.try_example(firm.cracks, "Thin.", [:minor, :minor])
    hide_last_vote(edit worlds, firm, id, [firm.ann])
    for grade in Grade.all {
      expect firm.ann.post_call(giving(firm.ann, id, grade)).status() == 403
    }
  })
}

test "a grade from an out-of-date screen is refused alike, whatever the hidden grades" {
  set_time_limit(5m)
  two_worlds.run(
    play,
    worlds => {
      firm = new_firm(panel: 4)
      id = add_example(firm.ann, firm.cracks, "A 2 mm crack.")
      old_text = question(firm.chief, id)
      correct_as(firm.ann, id, "A 3 mm crack.")
      old_wording = question(firm.chief, id)
      rewrite(firm.chief, firm.cracks, "A narrow crack.")
      firm.grade(id, [:minor, :minor])
      hide_last_vote(edit worlds, firm, id, [firm.chief])
      for stale in [old_text, old_wording] {
        for grade in Grade.all {
          late = Server.grading.give(Seen.of(stale), grade, "")
          expect firm.chief.send(late) fails e and e.code == "changed_elsewhere"
        }
      }
    },
    // With a fresh screen, that's how she's meant to find out.
    except: ["POST /_calls/grading/give"],
  )
}

// Code with no Reader can still compare a sealed vote with a guess, or with another vote. That only
// works if it has the reason right, so here nobody gives one.
test "grades that have no reasons can't be guessed, or compared with each other" {
  set_time_limit(5m)
  (agreed, other) = each((Grade.minor, Grade.serious), (:serious, :critical), (:critical, :minor))
  two_worlds.run(
    play,
    worlds => {
      firm = new_firm(panel: 4)
      id = firm.try_example(firm.cracks, "Thin.", [agreed, agreed])
      _ = worlds.secretly_either(
        owner: firm.di,
        outsiders: [firm.ann, firm.chief],
        () => firm.di.post_call(giving(firm.di, id, agreed)),
        () => firm.di.post_call(giving(firm.di, id, other)),
      )
      for outsider in [firm.ann, firm.chief] { make_awkward_calls(firm, outsider) }
    },
    except: ["POST /_calls/grading/give"],
  )
}

test "grading one example tells her nothing about another" {
  set_time_limit(5m)
  two_worlds.run(
    play,
    worlds => {
      firm = new_firm(panel: 4)
      id = firm.try_example(firm.cracks, "Thin.", [:minor, :minor])
      stays_open = firm.try_example(firm.cracks, "Wide.", [:serious])
      closes = firm.try_example(firm.cracks, "Wet.", [:minor, :serious, :minor])
      hide_last_vote(edit worlds, firm, id, [firm.chief, firm.ann])
      for other in [stays_open, closes] { give(firm.chief, other, :minor) }
      expect firm.chief.send(Server.report.overview()).disputed_count == 1
    },
    except: ["POST /_calls/grading/give"],
  )
}

test "withdrawing an open example doesn't give its grades away" {
  set_time_limit(5m)
  two_worlds.run(play, worlds => {
    firm = new_firm(panel: 4)
    id = firm.try_example(firm.cracks, "Thin.", [:minor, :minor])
    late_grade = giving(firm.chief, id, :minor)
    hide_last_vote(edit worlds, firm, id, [firm.chief, firm.ann])
    withdraw_as(firm.chief, id)
    expect firm.chief.post_call(late_grade).status() == 404

    // Three grades would now be a full panel.
    set_panel(firm.chief, firm.cracks, 3)
  })
}

test "archiving a defect doesn't give its open examples' grades away" {
  set_time_limit(5m)
  two_worlds.run(play, worlds => {
    firm = new_firm(panel: 4)
    _ = add_defect(firm.chief, "Damp")
    id = firm.try_example(firm.cracks, "Thin.", [:minor, :minor])
    late_grade = giving(firm.chief, id, :minor)
    hide_last_vote(edit worlds, firm, id, [firm.chief, firm.ann])
    for is_archived in [true, false, true] {
      firm.chief.send(Server.archive.set_archived(firm.cracks, is_archived))
      _ = firm.chief.send(Server.examples.list())
    }

    expect firm.chief.post_call(late_grade).status() == 404
  })
}

test "nothing tells those who haven't graded an open example who wrote it or who has graded it" {
  set_time_limit(5m)
  two_worlds.run(
    play,
    worlds => {
      firm = new_firm()
      _ = worlds.secretly_either(
        owner: firm.bo,
        outsiders: [firm.di, firm.chief],
        () => firm.cy.post_call(giving(firm.cy, add_example(firm.bo, firm.cracks), :minor)),
        () => firm.bo.post_call(giving(firm.bo, add_example(firm.ann, firm.cracks), :minor)),
      )
      for outsider in [firm.di, firm.chief] { make_awkward_calls(firm, outsider) }
    },
    except: ["POST /_calls/grading/give"],
  )
}

type Ending = still_on_trial | adopted | dropped

// Di's vote decides whether the illustration would be kept.
test "an open round's draft grades stay hidden, even if the draft is adopted or dropped" {
  set_time_limit(5m)
  ending = each(Ending.still_on_trial, :adopted, :dropped)
  two_worlds.run(
    play,
    worlds => {
      firm = new_firm()
      id = firm.try_example(firm.cracks, "Thin.", [:minor, :minor, :minor])
      draft = start_draft(firm.chief, firm.cracks)
      firm.grade_in_draft(id, [:minor])
      _ = worlds.secretly_either(
        owner: firm.di,
        outsiders: [firm.ann, firm.cy, firm.chief],
        () => firm.di.post_call(giving_in_draft(firm.di, id, :minor)),
        () => firm.di.post_call(giving_in_draft(firm.di, id, :serious, "Too wide.")),
      )

      _ = firm.di.send(Server.examples.one(id))
      make_awkward_calls(firm, firm.chief)
      match ending {
        :still_on_trial => {}
        :adopted => firm.chief.send(Server.drafts.adopt(draft))
        :dropped => firm.chief.send(Server.drafts.drop(draft))
      }
    },
    except: ["POST /_calls/grading/give"],
  )
}
