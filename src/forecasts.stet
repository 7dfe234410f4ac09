// Shows the chief how a draft compares with the current wording, and what adopting it would do. An
// open round's grades play no part, even if she has given hers.
import server/backend { User }
import ../share/boundaries { Boundary }
import ../share/grades { Definitions, Grade, agreed_grade }
import ./access
import ./drafts { DraftId }
import ./results
import ./retrials { Shift }
import ./state { Defect, State }
import ./trials { Trial }

// What adopting would do to an example's place in the guide.
pub type Effect =
  | moved(from: Grade, to: Grade)
  | lost(from: Grade)
  | gained(to: Grade)
  | kept(grade: Grade)
  | awaiting(from: Grade)

pub data Affected { key example_id: Text, text: Text, effect: Effect }

// `closed_count` includes those that are left out of `shifts`. `affected` has the oldest first.
pub data Forecast {
  draft: DraftId,
  defect: Text,
  wording_number: Int,
  current: Definitions,
  drafted: Definitions,
  closed_count: Int,
  open_count: Int,
  left_out_count: Int,
  shifts: List<Shift>,
  affected: List<Affected>,
}

// Returns one for each draft that's on trial, with the oldest defect first.
export query list(user: User, db: State) -> List<Forecast> {
  access.check_may_see_report(user)
  access.defects(db).filter_map(((id, defect)) => forecast_of(db, user, id, defect))
}

export query of_defect(user: User, db: State, defect_id: Text) -> Forecast? {
  access.check_may_see_report(user)
  forecast_of(db, user, defect_id, access.defect(db, defect_id))
}

pub fn forecast_of(db: State, user: User, defect_id: Str, defect: Defect) -> Forecast? {
  draft = try defect.draft
  retests = in_draft(db, defect_id).map(trial => retest_of(db, user, trial))
  closed_count = retests.count(retest => retest.now is not none)
  Forecast {
    draft: DraftId { defect_id, serial: draft.serial },
    defect: defect.name,
    wording_number: defect.wording.number,
    current: defect.wording.definitions,
    drafted: draft.definitions,
    closed_count,
    open_count: retests.size - closed_count,
    left_out_count: closed_count - retests.count(retest => retest.is_compared()),
    shifts: Boundary.all.map(boundary => shift_at(boundary, retests)),
    affected: retests.filter_map(retest => retest.as_affected()),
  }
}

pub fn in_draft(db: State, defect_id: Str) -> List<Trial> {
  trials.of_defect(db, defect_id).filter(trial => trial.has_joined_draft())
}

// One example's grades under the current wording, and under the draft once that round has closed.
pub type Retest { example_id: Text, text: Text, before: List<Grade>, now: List<Grade>? }

pub fn retest_of(db: State, user: User, trial: Trial) -> Retest {
  drafted = trial.latest()
  Retest {
    example_id: trial.id,
    text: trial.example.text,
    before: results.visible_grades(db, user, trial),
    now: if drafted.is_open() { none } else { results.visible_grades(db, user, drafted) },
  }
}

// Fewer graders split less often, whatever the wording.
fn Retest.is_compared(self) -> Bool { @now?.size == @before.size }

fn shift_at(boundary: Boundary, retests: [Retest]) -> Shift {
  Shift {
    boundary,
    before: retests.count(it => it.is_compared() and boundary.splits(it.before)),
    now: retests.count(it => it.is_compared() and it.now is some(now) and boundary.splits(now)),
  }
}

fn Retest.as_affected(self) -> Affected? {
  Affected { example_id: @example_id, text: @text, effect: try @effect() }
}

fn Retest.effect(self) -> Effect? {
  illustrated = agreed_grade(@before)
  now = @now else return :awaiting(try illustrated)
  match (illustrated, agreed_grade(now)) {
    (some(from), some(to)) => if from == to { :kept(from) } else { :moved(from, to) }
    (some(from), none) => :lost(from)
    (none, some(to)) => :gained(to)
    (none, none) => none
  }
}
