// The steps of secrecy.stet's proof. Each says that one function gives the same result in both
// States, from the stored votes up to the queries.
part of secrecy

proof fn same_rows(a: State, b: State, user: User, id: Text, serial: Int) {
  require look_alike(a, b, user.id), may_see(a, user.id, id, serial)
  claim identical(rounds.rows_under(a, id, serial), rounds.rows_under(b, id, serial))

  same_members_sorted(
    rounds.rows_under(a, id, serial),
    rounds.rows_under(b, id, serial),
    (x, y) => x.0.2 < y.0.2,
  )
}

proof fn same_grades(a: State, b: State, user: User, id: Text, serial: Int) {
  require look_alike(a, b, user.id)
  claim identical(access.vote_reader(a, user, id, serial), access.vote_reader(b, user, id, serial))
  claim if access.vote_reader(a, user, id, serial) is some(reader)
      and results.grades_under(a, reader) returns x
      and results.grades_under(b, reader) returns y {
    identical(x, y)
  }

  if access.vote_reader(a, user, id, serial) is not none { same_rows(a, b, user, id, serial) }
}

proof fn same_votes(a: State, b: State, user: User, id: Text, serial: Int) {
  require look_alike(a, b, user.id)
  claim if results.shown_votes(a, user, id, serial) returns x
      and results.shown_votes(b, user, id, serial) returns y {
    identical(x, y)
  }

  if access.vote_reader(a, user, id, serial) is not none { same_rows(a, b, user, id, serial) }
}

proof fn same_visible(a: State, b: State, user: User, id: Text, serial: Int) {
  require look_alike(a, b, user.id)
  claim if results.visible_grades(a, user, id, serial) returns x
      and results.visible_grades(b, user, id, serial) returns y {
    identical(x, y)
  }

  same_grades(a, b, user, id, serial)
}

proof fn same_results(a: State, b: State, user: User, round: CurrentRound) {
  require look_alike(a, b, user.id)
  claim if results.in_full(a, user, round) returns x and results.in_full(b, user, round) returns y {
    identical(x, y)
  }

  prove every serial: Int {
    if results.shown_votes(a, user, round.example_id, serial) returns x
        and results.shown_votes(b, user, round.example_id, serial) returns y {
      identical(x, y)
    }
  } by {
    same_votes(a, b, user, round.example_id, serial)
  }
}

// ## Examples and the queue

proof fn same_summaries(a: State, b: State, user: User) {
  require look_alike(a, b, user.id)
  claim every round: Round {
    if examples.summary_of(a, user, round) returns x
        and examples.summary_of(b, user, round) returns y {
      identical(x, y)
    }
  } by {
    same_visible(a, b, user, round.example_id, round.serial())
  }
}

proof fn same_examples(a: State, b: State, user: User) {
  require look_alike(a, b, user.id)
  claim if examples.list(user, a) returns x and examples.list(user, b) returns y { identical(x, y) }

  same_summaries(a, b, user)
}

proof fn same_examples_of(a: State, b: State, user: User, id: Text) {
  require look_alike(a, b, user.id)
  claim if examples.of_defect(user, a, id) returns x and examples.of_defect(user, b, id) returns y {
    identical(x, y)
  }

  same_summaries(a, b, user)
}

proof fn same_example(a: State, b: State, user: User, id: Text) {
  require look_alike(a, b, user.id)
  claim if examples.one(user, a, id) returns x and examples.one(user, b, id) returns y {
    identical(x, y)
  }

  same_summaries(a, b, user)
  if rounds.find(a, id) is some(round) {
    same_results(a, b, user, round)
    if rounds.under_draft(round) is some(drafted) { same_draft_detail(a, b, user, drafted) }
  }
}

proof fn same_draft_detail(a: State, b: State, user: User, round: DraftRound) {
  require look_alike(a, b, user.id)
  claim if examples.draft_detail(a, user, round) returns x
      and examples.draft_detail(b, user, round) returns y {
    identical(x, y)
  }

  same_summaries(a, b, user)
  same_votes(a, b, user, round.example_id, round.serial())
}

proof fn same_under_draft(a: State, b: State, user: User, id: Text) {
  require look_alike(a, b, user.id)
  claim if examples.under_draft(user, a, id) returns x
      and examples.under_draft(user, b, id) returns y {
    identical(x, y)
  }

  if rounds.find(a, id) is some(round) and rounds.under_draft(round) is some(drafted) {
    same_draft_detail(a, b, user, drafted)
  }
}

proof fn same_waiting(a: State, b: State, user: User) {
  require look_alike(a, b, user.id)
  claim if queue.waiting_for(a, user) returns x and queue.waiting_for(b, user) returns y {
    identical(x, y)
  }

  filter_same(
    rounds.all_latest(a),
    round => access.grading_refusal(a, user, round) is none,
    round => access.grading_refusal(b, user, round) is none,
  )
  prove every round: Round { round.vote_count(a) == round.vote_count(b) }
}

proof fn same_queue(a: State, b: State, user: User) {
  require look_alike(a, b, user.id)
  claim if queue.list(user, a) returns x and queue.list(user, b) returns y { identical(x, y) }

  same_waiting(a, b, user)
  same_summaries(a, b, user)
}

// ## The guide

proof fn same_illustration(a: State, b: State, user: User, round: CurrentRound) {
  require look_alike(a, b, user.id)
  claim if guide.as_illustration(a, user, round) returns x
      and guide.as_illustration(b, user, round) returns y {
    identical(x, y)
  }

  same_visible(a, b, user, round.example_id, round.serial())
}

proof fn same_illustrations(a: State, b: State, user: User, id: Text) {
  require look_alike(a, b, user.id)
  claim if guide.illustrations_of(a, user, id) returns x
      and guide.illustrations_of(b, user, id) returns y {
    identical(x, y)
  }

  prove every round: CurrentRound {
    if guide.as_illustration(a, user, round) returns x
        and guide.as_illustration(b, user, round) returns y {
      identical(x, y)
    }
  } by {
    same_illustration(a, b, user, round)
  }
}

proof fn same_entry(a: State, b: State, user: User, id: Text, defect: Defect) {
  require look_alike(a, b, user.id)
  claim if guide.entry_for(a, user, id, defect) returns x
      and guide.entry_for(b, user, id, defect) returns y {
    identical(x, y)
  }

  same_illustrations(a, b, user, id)
}

proof fn same_entry_by_id(a: State, b: State, user: User, id: Text) {
  require look_alike(a, b, user.id)
  claim if guide.entry(user, a, id) returns x and guide.entry(user, b, id) returns y {
    identical(x, y)
  }

  if a.defects.row(id) is some(defect) { same_entry(a, b, user, id, defect) }
}

proof fn same_entries(a: State, b: State, user: User) {
  require look_alike(a, b, user.id)
  claim if guide.entries(user, a) returns x and guide.entries(user, b) returns y { identical(x, y) }

  prove every (id, defect) in access.defects(a) {
    if guide.entry_for(a, user, id, defect) returns x
        and guide.entry_for(b, user, id, defect) returns y {
      identical(x, y)
    }
  } by {
    same_entry(a, b, user, id, defect)
  }
}

// ## The chief's figures

proof fn same_overview_of(a: State, b: State, user: User, id: Text, defect: Defect) {
  require look_alike(a, b, user.id)
  claim if report.overview_of(a, user, id, defect) returns x
      and report.overview_of(b, user, id, defect) returns y {
    identical(x, y)
  }

  prove every round: CurrentRound {
    if results.current_grades(a, user, round) returns x
        and results.current_grades(b, user, round) returns y {
      identical(x, y)
    }
  } by {
    same_visible(a, b, user, round.example_id, round.serial())
  }
}

proof fn same_overview(a: State, b: State, user: User) {
  require look_alike(a, b, user.id)
  claim if report.overview(user, a) returns x and report.overview(user, b) returns y {
    identical(x, y)
  }

  prove every (id, defect) in access.defects(a) {
    if report.overview_of(a, user, id, defect) returns x
        and report.overview_of(b, user, id, defect) returns y {
      identical(x, y)
    }
  } by {
    same_overview_of(a, b, user, id, defect)
  }
}

proof fn same_dispute(a: State, b: State, user: User, round: CurrentRound) {
  require look_alike(a, b, user.id)
  claim if report.as_dispute(a, user, round) returns x
      and report.as_dispute(b, user, round) returns y {
    identical(x, y)
  }

  same_visible(a, b, user, round.example_id, round.serial())
  same_votes(a, b, user, round.example_id, round.serial())
}

proof fn same_disputes(a: State, b: State, user: User, id: Text) {
  require look_alike(a, b, user.id)
  claim if report.disputes(user, a, id) returns x and report.disputes(user, b, id) returns y {
    identical(x, y)
  }

  if report.disputes(user, a, id) returns _ and report.disputes(user, b, id) returns _ {
    prove every round in rounds.of_defect(a, id) {
      identical(report.as_dispute(a, user, round), report.as_dispute(b, user, round))
    } by {
      same_dispute(a, b, user, round)
    }

    filter_map_same(
      rounds.of_defect(a, id),
      round => report.as_dispute(a, user, round),
      round => report.as_dispute(b, user, round),
    )
  }
}

proof fn same_comparison(a: State, b: State, user: User, round: CurrentRound) {
  require look_alike(a, b, user.id)
  claim if retrials.compare(a, user, round) returns x
      and retrials.compare(b, user, round) returns y {
    identical(x, y)
  }

  same_left_out(a, b, user, round)
  same_grades(a, b, user, round.example_id, round.serial())
  if retrials.last_tried_serial(a, round) is some(earlier) {
    same_grades(a, b, user, round.example_id, earlier)
  }
}

proof fn same_left_out(a: State, b: State, user: User, round: CurrentRound) {
  require look_alike(a, b, user.id)
  claim retrials.last_tried_serial(a, round) == retrials.last_tried_serial(b, round)
  claim retrials.has_other_count(a, round) == retrials.has_other_count(b, round)
}

proof fn same_retrial(a: State, b: State, user: User, id: Text, defect: Defect) {
  require look_alike(a, b, user.id)
  claim if retrials.retrial_of(a, user, id, defect) returns x
      and retrials.retrial_of(b, user, id, defect) returns y {
    identical(x, y)
  }

  if retrials.retrial_of(a, user, id, defect) returns _
      and retrials.retrial_of(b, user, id, defect) returns _ {
    prove identical(rounds.of_defect(a, id), rounds.of_defect(b, id))
    prove every round in rounds.of_defect(a, id) {
      identical(retrials.compare(a, user, round), retrials.compare(b, user, round))
    } by {
      same_comparison(a, b, user, round)
    }

    filter_map_same(
      rounds.of_defect(a, id),
      round => retrials.compare(a, user, round),
      round => retrials.compare(b, user, round),
    )
    prove every round in rounds.of_defect(a, id) {
      retrials.has_other_count(a, round) == retrials.has_other_count(b, round)
    } by {
      same_left_out(a, b, user, round)
    }

    count_same(
      rounds.of_defect(a, id),
      round => retrials.has_other_count(a, round),
      round => retrials.has_other_count(b, round),
    )
  }
}

proof fn same_retrials(a: State, b: State, user: User) {
  require look_alike(a, b, user.id)
  claim if retrials.list(user, a) returns x and retrials.list(user, b) returns y { identical(x, y) }

  prove every (id, defect) in retrials.latest_rewritten_first(a) {
    if retrials.retrial_of(a, user, id, defect) returns x
        and retrials.retrial_of(b, user, id, defect) returns y {
      identical(x, y)
    }
  } by {
    same_retrial(a, b, user, id, defect)
  }
}

proof fn same_retest(a: State, b: State, user: User, round: DraftRound) {
  require look_alike(a, b, user.id)
  claim if forecasts.retest_of(a, user, round) returns x
      and forecasts.retest_of(b, user, round) returns y {
    identical(x, y)
  }

  same_visible(a, b, user, round.example_id, round.defect.wording.serial)
  same_visible(a, b, user, round.example_id, round.serial())
}

proof fn same_forecast(a: State, b: State, user: User, id: Text, defect: Defect) {
  require look_alike(a, b, user.id)
  claim if forecasts.forecast_of(a, user, id, defect) returns x
      and forecasts.forecast_of(b, user, id, defect) returns y {
    identical(x, y)
  }

  prove every round: DraftRound {
    if forecasts.retest_of(a, user, round) returns x
        and forecasts.retest_of(b, user, round) returns y {
      identical(x, y)
    }
  } by {
    same_retest(a, b, user, round)
  }
}

proof fn same_forecast_by_id(a: State, b: State, user: User, id: Text) {
  require look_alike(a, b, user.id)
  claim if forecasts.of_defect(user, a, id) returns x
      and forecasts.of_defect(user, b, id) returns y {
    identical(x, y)
  }

  if a.defects.row(id) is some(defect) { same_forecast(a, b, user, id, defect) }
}

proof fn same_forecasts(a: State, b: State, user: User) {
  require look_alike(a, b, user.id)
  claim if forecasts.list(user, a) returns x and forecasts.list(user, b) returns y {
    identical(x, y)
  }

  if forecasts.list(user, a) returns _ and forecasts.list(user, b) returns _ {
    prove every (id, defect) in access.defects(a) {
      identical(
        forecasts.forecast_of(a, user, id, defect),
        forecasts.forecast_of(b, user, id, defect),
      )
    } by {
      same_forecast(a, b, user, id, defect)
    }

    filter_map_same(
      access.defects(a),
      ((id, defect)) => forecasts.forecast_of(a, user, id, defect),
      ((id, defect)) => forecasts.forecast_of(b, user, id, defect),
    )
  }
}

proof fn same_marks(a: State, b: State, user: User, round: CurrentRound) {
  require look_alike(a, b, user.id)
  claim if graders.visible_marks(a, user, round) returns x
      and graders.visible_marks(b, user, round) returns y {
    identical(x, y)
  }

  if access.vote_reader(a, user, round.example_id, round.serial()) is not none {
    same_rows(a, b, user, round.example_id, round.serial())
  }
}

proof fn same_grader_tallies(a: State, b: State, user: User) {
  require look_alike(a, b, user.id)
  claim if graders.tallies(user, a) returns x and graders.tallies(user, b) returns y {
    identical(x, y)
  }

  prove every round: CurrentRound {
    if graders.visible_marks(a, user, round) returns x
        and graders.visible_marks(b, user, round) returns y {
      identical(x, y)
    }
  } by {
    same_marks(a, b, user, round)
  }
}

// ## Mutations

proof fn same_full(a: State, b: State, user_id: Text, id: Text) {
  require look_alike(a, b, user_id)
  claim every panel: Panel {
    if rounds.full_at(a, id, panel) returns x and rounds.full_at(b, id, panel) returns y {
      identical(x, y)
    }
  } by {
    if rounds.of_defect(a, id) returns all_rounds {
      filter_same(
        all_rounds,
        round => rounds.fills(a, round.example_id, panel),
        round => rounds.fills(b, round.example_id, panel),
      )
    }
  }
}

proof fn filter_map_same<T: Exact, U: Exact + Owned>(xs: [T], f: fn(T) -> U?, g: fn(T) -> U?) {
  require every x in xs { identical(f(x), g(x)) }
  claim identical(xs.filter_map(f), xs.filter_map(g))
}
