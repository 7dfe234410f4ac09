import calls { Seen }
import tasks
import test_tabs { css }
import server/scenarios { wait }
import ./examples
import ./firm {
  give, give_in_draft, giving_in_draft, joined, new_firm, rewrite, start_draft, to_grade,
}
import ./grading { Question }
import ./guide
import ./main { play }
import ./report
import ./retrials

with scenarios

const has_draft = "A draft of this defect is on trial. Adopt it or drop it first."
const is_over = "That draft is no longer on trial."

test "only a chief starts or ends a draft, and no other new wording is taken while it's on trial" {
  play(() => {
    firm = new_firm()
    _ = firm.try_example(firm.cracks, "Thin.", [:minor, :minor, :minor])
    expect start_draft(firm.ann, firm.cracks) fails e and e.kind is :forbidden
    draft = start_draft(firm.chief, firm.cracks)
    expect firm.ann.send(Server.drafts.adopt(draft)) fails e and e.kind is :forbidden
    expect firm.ann.send(Server.drafts.drop(draft)) fails e and e.kind is :forbidden
    expect start_draft(firm.chief, firm.cracks, "A dry crack.") fails e and e.message == has_draft
    expect rewrite(firm.chief, firm.cracks, "A dry crack.") fails e and e.message == has_draft

    firm.chief.send(Server.drafts.drop(draft))
    expect firm.chief.send(Server.drafts.drop(draft)) fails e and e.message == is_over
    expect start_draft(firm.chief, firm.cracks, "A  hairline   crack.") fails e
      and e.message.starts_with("That's the same wording.")
    rewrite(firm.chief, firm.cracks, "A dry crack.")
    expect firm.ann.send(Server.guide.entry(firm.cracks)).wording_number == 2
    expect firm.bo.send(Server.examples.list())
      .all(it => it.status is :to_grade and it.grade_count == 0)
  })
}

test "the history lists a dropped draft's words, and compares no wording with them" with test_tabs {
  play(() => {
    firm = new_firm()
    wait(48h)
    firm.chief.send(Server.drafts.drop(start_draft(firm.chief, firm.cracks)))
    rewrite(firm.chief, firm.cracks, "A dry crack.")
    firm.chief.send(Server.drafts.drop(start_draft(firm.chief, firm.cracks, "A short crack.")))
    _ = start_draft(firm.chief, firm.cracks, "Still on trial.")
    tab = firm.ann.open_tab("/defects/{firm.cracks}?tab=history")
    expect tab.texts(css(".history > li > h3"))
      == ["Dropped draft", "Wording 2", "Dropped draft", "Wording 1"]
    expect tab.texts(css(".dropped > small"))[1]
      == "Started by Chief inspector, Mar 3, 2027. It was never in the guide."
    expect tab.texts(css(".dropped .grade-minor .definition"))
      == ["A short crack.", "A faint crack."]
    expect tab.texts(css("del")) == ["dry", "hairline", "hairline"]
    expect tab.texts(css("ins")) == ["short", "dry", "faint"]
  })
}

// ## Grading

test "an example is tried under the draft once it has closed under the current wording" {
  play(() => {
    firm = new_firm()
    six = firm.draft_with_six_examples()
    closed: List<Text> = ["A", "B", "C", "D", "E"].map(text => "{text} (draft)")
    expect to_grade(firm.cy) == ["F"] + closed
    expect to_grade(firm.bo) == closed and to_grade(firm.ann) == []
    expect firm.in_guide() == (1, ["A minor", "C critical", "D serious", "E minor"])

    asked = firm.cy.send(Server.examples.under_draft(six.a)).question
    early =
      Server.grading.give(Seen.of(Question { ..asked, example_id: six.f, text: "F" }), :minor, "")
    for grader in [firm.bo, firm.cy, firm.chief] {
      expect grader.send(early) fails e
        and e.message == "This example has to close under the current wording first."
    }

    for grader in [firm.cy, firm.di] { give(grader, six.f, :minor) }
    expect firm.in_guide().1.has("F minor")
    for grader in [firm.bo, firm.cy, firm.di, firm.chief] {
      expect to_grade(grader) == closed + ["F (draft)"]
    }

    firm.cy.send(early)
  })
}

test "a draft's grades change nothing in the guide, the lists or the chief's figures" {
  play(() => {
    firm = new_firm()
    six = firm.draft_with_six_examples()
    entries = firm.chief.send(Server.guide.entries())
    summaries = firm.chief.send(Server.examples.list())
    disputes = firm.chief.send(Server.report.disputes(firm.cracks))
    firm.hold_trial(six)
    expect firm.chief.send(Server.guide.entries()) == entries
    expect firm.chief.send(Server.examples.list()) == summaries
    expect firm.chief.send(Server.report.disputes(firm.cracks)) == disputes
    expect firm.chief.send(Server.retrials.list()).is_empty()

    overview = firm.chief.send(Server.report.overview())
    expect (overview.agreed_count, overview.disputed_count, overview.open_count) == (4, 1, 1)
    expect overview.findings.map(it => (it.boundary, it.split_count, it.closed_count))
      == [(:minor_serious, 1, 5)]
  })
}

test "a round under a draft is blind, and is graded once each and never by the author" {
  play(() => {
    firm = new_firm()
    six = firm.draft_with_six_examples()
    firm.hold_trial(six)
    for outsider in [firm.ann, firm.cy, firm.chief] {
      detail = outsider.send(Server.examples.one(six.e))
      round = detail.draft else panic("E has joined the draft")
      expect round.summary.grade_count == 1 and round.summary.panel == 3
      expect round.votes.is_empty() and round.summary.grades.is_empty()
      expect detail.summary.grades == [:minor, :minor, :minor]
    }

    for (grader, id) in [(firm.bo, six.e), (firm.ann, six.e), (firm.chief, six.d)] {
      expect give_in_draft(grader, id, :minor) fails e and e.kind is :forbidden
    }

    give_in_draft(firm.cy, six.e, :minor)
    votes = firm.cy.send(Server.examples.under_draft(six.e)).votes
    expect votes.map(it => (it.grader, it.grade, it.reason))
      == [("Bo", :serious, "Too wide."), ("Cy", :minor, "")]
    expect firm.ann.send(Server.examples.under_draft(six.d)).votes.map(it => it.grade)
      == [:serious, :serious, :critical]
  })
}

test "a dropped draft's grades are never shown or counted again, even if its words return" {
  play(() => {
    firm = new_firm()
    six = firm.draft_with_six_examples()
    firm.hold_trial(six)
    late_grade = giving_in_draft(firm.cy, six.e, :serious)
    firm.chief.send(Server.drafts.drop(six.draft))
    expect firm.in_guide() == (1, ["A minor", "C critical", "D serious", "E minor"])
    expect to_grade(firm.cy) == ["F"]
    for id in [six.d, six.e] {
      expect firm.bo.send(Server.examples.one(id)).draft is none
      expect firm.bo.send(Server.examples.under_draft(id)) fails e and e.message == is_over
    }

    second = start_draft(firm.chief, firm.cracks)
    expect firm.cy.send(late_grade) fails e and e.message == is_over
    expect firm.chief.send(Server.drafts.adopt(six.draft)) fails e and e.message == is_over
    expect firm.chief.send(Server.drafts.drop(six.draft)) fails e and e.message == is_over
    for id in [six.d, six.e] {
      summary = firm.bo.send(Server.examples.under_draft(id)).summary
      expect summary.status is :to_grade and summary.grade_count == 0
    }

    // B was split under wording 1, and agreed under the first draft.
    is_adopted = each(true, false)
    if is_adopted {
      firm.chief.send(Server.drafts.adopt(second))
    } else {
      firm.chief.send(Server.drafts.drop(second))
      rewrite(firm.chief, firm.cracks, "A faint crack.")
    }

    expect firm.in_guide() == (2, [])
    firm.grade(six.b, [:minor, :minor, :minor])
    expect firm.chief.send(Server.retrials.list())[0].shifts[0].before == 1
    shown = firm.bo.send(Server.examples.one(six.b)).results else panic("B has closed")
    expect shown.rounds.map(round => (round.wording_number, round.votes.map(vote => vote.grade)))
      == [(2, [:minor, :minor, :minor]), (1, [:minor, :minor, :serious])]
  })
}

// ## Adopting

test "an adopted draft is the next wording, and its rounds go on as they stood" {
  play(() => {
    firm = new_firm()
    six = firm.draft_with_six_examples()
    firm.hold_trial(six)
    late_grade = giving_in_draft(firm.cy, six.e, :serious)
    wait(48h)
    other_chief = joined("Eve", :chief)
    other_chief.send(Server.drafts.adopt(six.draft))
    expect firm.in_guide() == (2, ["A minor", "B serious", "C serious"])
    [adopted, first] = firm.ann.send(Server.guide.history(firm.cracks)) else panic("there are two")
    expect adopted.definitions.minor == "A faint crack." and adopted.author == "Chief inspector"
    expect adopted.written - first.written >= 48h

    expect firm.bo.send(Server.examples.list())[..3].map(it => (it.text, it.status, it.grade_count))
      == [("F", :to_grade, 0), ("E", :waiting, 1), ("D", :disputed, 3)]
    expect give(firm.bo, six.e, :serious) fails e and e.kind is :forbidden
    hidden = firm.cy.send(Server.examples.one(six.e))
    expect hidden.results is none and hidden.draft is none and hidden.summary.grades.is_empty()
    expect firm.cy.send(late_grade) fails e and e.message == is_over

    card = copy firm.chief.send(Server.retrials.list())[0]
    expect (card.compared_count, card.left_out_count, card.open_count) == (4, 0, 2)
    expect card.shifts.map(it => (it.before, it.now)) == [(1, 0), (0, 1)]

    for grader in [firm.cy, firm.di] { give(grader, six.e, :serious) }
    expect firm.in_guide() == (2, ["A minor", "B serious", "C serious", "E serious"])
  })
}

test "when a last grade, an adoption and a drop race, the draft ends once and the guide agrees" {
  play(() => {
    firm = new_firm()
    id = firm.try_example(firm.cracks, "A", [:minor, :minor, :minor])
    draft = start_draft(firm.chief, firm.cracks)
    firm.grade_in_draft(id, [:serious, :serious])
    other_chief = joined("Eve", :chief)
    last_grade = giving_in_draft(firm.di, id, :serious)
    replies = simulate(only: [], () => tasks.map_index(3, i => match i {
      0 => firm.di.post_call(last_grade)
      1 => firm.chief.post_call(Server.drafts.adopt(draft))
      else => other_chief.post_call(Server.drafts.drop(draft))
    }))

    expect replies.all(reply => reply.status() is 200 | 404)
    [is_graded, is_adopted, is_dropped] =
      replies.map(reply => reply.status() == 200) else panic("three")
    expect is_adopted != is_dropped
    expect firm.in_guide()
      == if is_dropped {
        (1, ["A minor"])
      } else if is_graded {
        (2, ["A serious"])
      } else {
        (2, [])
      }
  })
}

test "a draft is adopted once, even if the server crashes or its disk fails" {
  play(() => {
    firm = new_firm()
    id = firm.try_example(firm.cracks, "A", [:minor, :minor, :minor])
    call = Server.drafts.adopt(start_draft(firm.chief, firm.cracks))
    firm.grade_in_draft(id, [:serious, :serious, :serious])
    chief = firm.chief.with_header("idempotency-key", "adoption")
    _ = simulate(() => chief.post_call(call))
    chief.send(call)
    expect firm.in_guide() == (2, ["A serious"])
  })
}
