import server/scenarios { kill, start }
import ./archive
import ./examples
import ./firm { Firm, give, giving_in_draft, new_firm, set_panel, to_grade, withdraw_as }
import ./main { play }

with scenarios

fn forecast_in(firm: Firm) -> Forecast {
  [only] = firm.chief.send(Server.forecasts.list()) else panic("Cracks has the only draft")
  expect firm.chief.send(Server.forecasts.of_defect(firm.cracks)) == only
  only
}

// Returns how many are closed, open and left out.
fn Forecast.counts(self) -> (Int, Int, Int) { (@closed_count, @open_count, @left_out_count) }

fn Forecast.splits(self) -> List<(Int, Int)> { @shifts.map(it => (it.before, it.now)) }

fn Forecast.effects(self) -> List<(Text, Effect)> { @affected.map(it => (it.text, it.effect)) }

test "only a chief is told how a draft compares, and what adopting it would do" {
  play(() => {
    firm = new_firm()
    expect firm.chief.send(Server.forecasts.of_defect(firm.cracks)) is none
    firm.hold_trial(firm.draft_with_six_examples())
    forecast = forecast_in(firm)
    expect forecast.counts() == (4, 1, 0) and forecast.splits() == [(1, 0), (0, 1)]
    expect forecast.effects() == [
      ("A", :kept(:minor)),
      ("B", :gained(:serious)),
      ("C", :moved(:critical, :serious)),
      ("D", :lost(:serious)),
      ("E", :awaiting(:minor)),
    ]

    expect firm.ann.send(Server.forecasts.list()) fails e and e.kind is :forbidden
    expect firm.ann.send(Server.forecasts.of_defect(firm.cracks)) fails e and e.kind is :forbidden
  })
}

test "changing the panel affects a draft's rounds like any others" {
  play(() => {
    firm = new_firm()
    six = firm.draft_with_six_examples()
    set_panel(firm.chief, firm.cracks, 4)
    firm.grade_in_draft(six.b, [:serious, :serious, :serious, :serious])
    firm.grade_in_draft(six.a, [:minor, :minor, :minor])
    raised = forecast_in(firm)
    expect raised.counts() == (1, 4, 1) and raised.splits() == [(0, 0), (0, 0)]
    expect raised.effects() == [
      ("A", :awaiting(:minor)),
      ("B", :gained(:serious)),
      ("C", :awaiting(:critical)),
      ("D", :awaiting(:serious)),
      ("E", :awaiting(:minor)),
    ]

    set_panel(firm.chief, firm.cracks, 3)
    lowered = forecast_in(firm)
    expect lowered.counts() == (2, 3, 1) and lowered.effects()[0] == ("A", :kept(:minor))

    set_panel(firm.chief, firm.cracks, 5)
    firm.chief.send(Server.drafts.adopt(six.draft))
    expect firm.in_guide() == (2, ["A minor", "B serious"])
  })
}

test "a withdrawn example leaves the trial, and archiving suspends it, even across a restart" {
  play(() => {
    firm = new_firm()
    six = firm.draft_with_six_examples()
    firm.hold_trial(six)
    for grader in [firm.cy, firm.di] { give(grader, six.f, :minor) }
    withdraw_as(firm.chief, six.c)
    forecast = forecast_in(firm)
    expect forecast.counts() == (3, 2, 0)
    expect not forecast.affected.any(it => it.effect is :moved(_, _))

    late_grade = giving_in_draft(firm.cy, six.e, :minor)
    firm.chief.send(Server.archive.set_archived(firm.cracks, true))
    expect to_grade(firm.cy) == [] and firm.chief.send(Server.forecasts.list()).is_empty()
    for call in [late_grade, Server.drafts.adopt(six.draft), Server.drafts.drop(six.draft)] {
      expect firm.chief.send(call) fails e and e.kind is :not_found
    }

    kill()
    start([])
    firm.chief.send(Server.archive.set_archived(firm.cracks, false))
    expect forecast_in(firm) == forecast and to_grade(firm.cy) == ["E (draft)", "F (draft)"]
    expect firm.bo.send(Server.examples.under_draft(six.e)).votes.map(it => it.reason)
      == ["Too wide."]
  })
}
