// Shows the chief how a draft compares with the current wording, and what adopting it would do. An
// open round's grades play no part, even if she has given hers.
import server/backend { User }
import ../share/boundaries { Boundary }
import ../share/grades { Definitions, Grade, agreed_grade }
import ./access
import ./comparisons { Comparison, Shift }
import ./drafts { DraftId }
import ./results
import ./roles { Role }
import ./state { Defect, State }
import ./rounds { CurrentRound, DraftRound, Round, serial_of }

// What adopting would do to an example's place in the guide.
pub type Effect =
  | moved(from: Grade, to: Grade)
  | lost(from: Grade)
  | gained(to: Grade)
  | kept(grade: Grade)
  | awaiting(from: Grade)

pub data Affected { key example_id: Text, text: Text, effect: Effect }

// `closed_count` includes those that are left out of `shifts`. `affected` has the oldest first.
pub data Forecast {
  draft: DraftId,
  defect: Text,
  wording_number: Int,
  current: Definitions,
  drafted: Definitions,
  closed_count: Int,
  open_count: Int,
  left_out_count: Int,
  shifts: List<Shift>,
  affected: List<Affected>,
}

// Returns one for each draft that's on trial, with the oldest defect first.
export query list(user: User, db: State) -> List<Forecast> {
  claim succeeds == (user.role >= Role.chief.rank())
  claim if succeeds {
    every forecast in result { is_true_forecast(db, forecast) }
  }

  access.check_may_see_report(user)
  access.defects(db).filter_map(((id, defect)) => forecast_of(db, user, id, defect))
}

export query of_defect(user: User, db: State, defect_id: Text) -> Forecast? {
  claim if succeeds { user.role >= Role.chief.rank() }
  claim if succeeds {
    if result is some(forecast) {
      forecast.draft.defect_id == defect_id and is_true_forecast(db, forecast)
    } else {
      db.defects.row(defect_id)?.draft is none
    }
  }

  access.check_may_see_report(user)
  forecast_of(db, user, defect_id, access.defect(db, defect_id))
}

pub fn forecast_of(db: State, user: User, defect_id: Str, defect: Defect) -> Forecast? {
  claim (result is none) == (defect.draft is none)
  claim if result is some(forecast) {
    forecast.draft.defect_id == defect_id and is_true_forecast(db, forecast)
  }

  draft = try defect.draft
  joined = in_draft(db, defect_id)
  retests = retest_all(db, user, joined)
  closed_count = retests.count(retest => retest.is_closed)
  compared = comparisons_in(retests)
  affected = retests.filter_map(retest => retest.as_affected())
  prove are_true_effects(db, joined, affected)
  Forecast {
    draft: DraftId { defect_id, serial: draft.serial },
    defect: defect.name,
    wording_number: defect.wording.number,
    current: defect.wording.definitions,
    drafted: draft.definitions,
    closed_count,
    open_count: retests.size - closed_count,
    left_out_count: closed_count - compared.size,
    shifts: comparisons.shifts(compared),
    affected,
  }
}

pub fn in_draft(db: State, defect_id: Str) -> List<DraftRound> {
  claim identical(result, joined_rounds(db, defect_id))
  claim are_as_saved(db, result)

  // This moves each round, since a copy of one has its defect's whole wording.
  var joined = List<DraftRound>()
  for round in take rounds.of_defect(db, defect_id) {
    joined.push(rounds.under_draft(round) else continue)
  }

  joined
}

fn retest_all(db: State, user: User, joined: [DraftRound]) -> List<Retest> {
  claim result.size == joined.size
  claim if are_as_saved(db, joined) {
    result.count(retest => retest.is_closed) == joined.count(round => has_closed(round))
  }

  claim if are_as_saved(db, joined) {
    comparisons_in(result).size == joined.count(round => is_like_for_like(db, round))
  }

  claim if are_as_saved(db, joined) {
    every boundary: Boundary {
      is_true_shift(db, joined, boundary, comparisons.shift_at(boundary, comparisons_in(result)))
    }
  }

  claim if are_as_saved(db, joined) {
    every i in 0..joined.size {
      result[i].example_id == joined[i].example_id
        and result[i].text == joined[i].example.text
        and result[i].effect == true_effect(db, joined[i])
    }
  }

  joined.map(round => retest_of(db, user, round))
}

// What one example's round under the draft has shown. It has no comparison while it's open, or if
// it's left out.
pub type Retest {
  example_id: Text,
  text: Text,
  is_closed: Bool,
  effect: Effect?,
  comparison: Comparison?,
}

pub fn retest_of(db: State, user: User, round: DraftRound) -> Retest {
  spec is_saved = rounds.is_as_saved(db, round)
  claim result.example_id == round.example_id and result.text == round.example.text
  claim result.is_closed == has_closed(round)
  claim if is_saved { result.effect == true_effect(db, round) }
  claim if is_saved {
    (result.comparison is not none) == is_like_for_like(db, round)
  }

  claim if is_saved and result.comparison is some(comparison) {
    every boundary: Boundary {
      boundary.splits(comparison.before) == was_split(db, round, boundary)
    }
  }

  claim if is_saved and result.comparison is some(comparison) {
    every boundary: Boundary {
      boundary.splits(comparison.now) == is_split_by_draft(db, round, boundary)
    }
  }

  (id, is_closed) = (round.example_id, not round.is_open())
  before = results.visible_grades(db, user, id, round.defect.wording.serial)
  now = if is_closed { some(results.visible_grades(db, user, id, round.serial())) } else { none }
  Retest {
    example_id: id,
    text: round.example.text,
    is_closed,
    effect: effect_of(before, now),
    comparison: if take now is some(given) { comparisons.between(before, given) } else { none },
  }
}

fn comparisons_in(retests: [Retest]) -> List<Comparison> { retests.filter_map(it => it.comparison) }

fn Retest.as_affected(self) -> Affected? {
  Affected { example_id: @example_id, text: @text, effect: try @effect }
}

// `drafted` is none while the round under the draft is open.
fn effect_of(before: [Grade], drafted: List<Grade>?) -> Effect? {
  illustrated = agreed_grade(before)
  now = drafted else return :awaiting(try illustrated)
  match (illustrated, agreed_grade(now)) {
    (some(from), some(to)) => if from == to { :kept(from) } else { :moved(from, to) }
    (some(from), none) => :lost(from)
    (none, some(to)) => :gained(to)
    (none, none) => none
  }
}

// ## What the figures mean, in terms of the saved rows

spec fn is_true_forecast(db: State, forecast: Forecast) -> Bool {
  joined = joined_rounds(db, forecast.draft.defect_id)
  forecast.closed_count == joined.count(round => has_closed(round))
    and forecast.open_count == joined.size - forecast.closed_count
    and forecast.left_out_count
      == forecast.closed_count - joined.count(round => is_like_for_like(db, round))
    and forecast.shifts.size == 2
    and is_true_shift(db, joined, :minor_serious, forecast.shifts[0])
    and is_true_shift(db, joined, :serious_critical, forecast.shifts[1])
    and are_true_effects(db, joined, forecast.affected)
}

// Both counts are of the same examples.
spec fn is_true_shift(db: State, joined: [DraftRound], boundary: Boundary, shift: Shift) -> Bool {
  shift.boundary == boundary
    and shift.before == joined.count(it => is_like_for_like(db, it) and was_split(db, it, boundary))
    and shift.now
      == joined.count(it => is_like_for_like(db, it) and is_split_by_draft(db, it, boundary))
}

spec fn are_true_effects(db: State, joined: [DraftRound], affected: [Affected]) -> Bool {
  (every shown in affected {
    any round in joined { describes(db, shown, round) }
  })
    and every round in joined {
      true_effect(db, round) is none or any shown in affected { describes(db, shown, round) }
    }
}

spec fn describes(db: State, shown: Affected, round: DraftRound) -> Bool {
  shown.example_id == round.example_id
    and shown.text == round.example.text
    and true_effect(db, round) == some(shown.effect)
}

spec fn true_effect(db: State, round: DraftRound) -> Effect? {
  in_guide = agreed_under(db, round.example_id, round.defect.wording.serial)
  if has_closed(round) and agreed_under(db, round.example_id, serial_of(round)) is some(to) {
    from = in_guide else return :gained(to)
    return if from == to { :kept(to) } else { :moved(from, to) }
  }

  if has_closed(round) { :lost(try in_guide) } else { :awaiting(try in_guide) }
}

spec fn agreed_under(db: State, example_id: Text, serial: Int) -> Grade? {
  if db.votes.count_in(:under((example_id, serial))) < 3 { return none }
  if results.are_all_for(db, example_id, serial, :minor) { return :minor }
  if results.are_all_for(db, example_id, serial, :serious) { return :serious }
  if results.are_all_for(db, example_id, serial, :critical) { :critical } else { none }
}

spec fn are_as_saved(db: State, joined: [DraftRound]) -> Bool {
  every round in joined { rounds.is_as_saved(db, round) }
}

// Each example that has closed under the current wording has a round under the draft.
spec fn joined_rounds(db: State, defect_id: Text) -> [DraftRound] {
  rounds.of_defect(db, defect_id).filter_map(round => as_joined(round))
}

spec fn as_joined(round: CurrentRound) -> DraftRound? {
  if round.defect.draft is none or not rounds.is_closed(round) { return none }
  Round { ..round, under: :draft }
}

spec fn has_closed(round: DraftRound) -> Bool { round.example.closed_under >= serial_of(round) }

spec fn is_like_for_like(db: State, round: DraftRound) -> Bool {
  has_closed(round)
    and db.votes.count_in(:under((round.example_id, serial_of(round))))
      == db.votes.count_in(:under((round.example_id, round.defect.wording.serial)))
}

spec fn was_split(db: State, round: DraftRound, boundary: Boundary) -> Bool {
  results.is_split(db, round.example_id, round.defect.wording.serial, boundary)
}

spec fn is_split_by_draft(db: State, round: DraftRound, boundary: Boundary) -> Bool {
  results.is_split(db, round.example_id, serial_of(round), boundary)
}
