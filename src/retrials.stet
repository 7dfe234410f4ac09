// Whether a rewrite has helped. Each example is compared with itself, so a wording doesn't look
// better just because the easy examples have closed first, or easier ones have been written since.
import server/backend { User }
import ../share/boundaries { Boundary }
import ../share/grades { Grade }
import ./access
import ./results
import ./state { Defect, State }
import ./trials { Trial }

// How many of the compared examples a boundary split before, and how many it splits now.
pub data Shift { key boundary: Boundary, before: Int, now: Int }

pub data Retrial {
  key defect_id: Text,
  defect: Text,
  wording_number: Int,
  compared_count: Int,
  open_count: Int,
  shifts: List<Shift>,
}

// One example's grades under an earlier wording, and under the current one.
data Comparison { before: List<Grade>, now: List<Grade> }

// Returns the defects that have been rewritten, with the latest rewrite first.
export query list(user: User, db: State) -> List<Retrial> {
  access.check_may_see_report(user)
  rewritten = access.defects(db).filter(((_, defect)) => defect.wording.number > 1)
  latest_first = rewritten.sorted_by(((_, defect)) => defect.wording.written).reversed()
  latest_first.map(((id, defect)) => retrial_of(db, user, id, defect))
}

fn retrial_of(db: State, user: User, defect_id: Str, defect: Defect) -> Retrial {
  all_trials = trials.of_defect(db, defect_id)
  comparisons = all_trials.filter_map(trial => compare(db, user, trial))
  Retrial {
    defect_id,
    defect: defect.name,
    wording_number: defect.wording.number,
    compared_count: comparisons.size,
    open_count: all_trials.count(trial => trial.is_open()),
    shifts: Boundary.all.map(boundary => Shift {
      boundary,
      before: comparisons.count(comparison => boundary.splits(comparison.before)),
      now: comparisons.count(comparison => boundary.splits(comparison.now)),
    }),
  }
}

// This skips a wording that was replaced before it had three grades, as one with a typo might be.
fn compare(db: State, user: User, trial: Trial) -> Comparison? {
  if trial.is_open() { return none }
  reader = try access.vote_reader(db, user, trial.id)
  for number in reverse 1..trial.wording_number() {
    before = results.grades_under(db, reader, number)
    if before.size >= 3 {
      return Comparison { before, now: results.grades_under(db, reader, trial.wording_number()) }
    }
  }

  none
}
