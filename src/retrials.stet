// Whether a rewrite has helped. Each example is compared with itself, so a wording doesn't look
// better just because the easy examples have closed first, or easier ones have been written since.
import server/backend { User }
import ../share/boundaries { Boundary }
import ../share/grades { Grade }
import ./access
import ./results { is_split_now }
import ./roles { Role }
import ./state { Defect, State }
import ./trials { Trial }

// How many of the compared examples a boundary split before, and how many it splits now.
pub data Shift { key boundary: Boundary, before: Int, now: Int }

pub data Retrial {
  key defect_id: Text,
  defect: Text,
  wording_number: Int,
  compared_count: Int,
  left_out_count: Int,
  open_count: Int,
  shifts: List<Shift>,
}

// One example's grades under an earlier wording, and under the current one.
pub type Comparison { before: List<Grade>, now: List<Grade> }
  // Fewer graders split less often, whatever the wording.
  claim @before.size == @now.size

// Returns the defects that have been rewritten, with the latest rewrite first.
export query list(user: User, db: State) -> List<Retrial> {
  claim succeeds == (user.role >= Role.chief.rank())
  claim if succeeds {
    every retrial in result { is_true_retrial(db, retrial) }
  }

  claim if succeeds {
    result.map(retrial => retrial.defect_id) == latest_rewritten_first(db).map(((id, _)) => id)
  }

  access.check_may_see_report(user)
  latest_rewritten_first(db).map(((id, defect)) => retrial_of(db, user, id, defect))
}

pub fn latest_rewritten_first(db: State) -> List<(Text, Defect)> {
  claim is_permutation(
    result,
    access.defects(db).filter(((_, defect)) => defect.wording.number > 1),
  )
  claim every i in 1..result.size {
    result[i - 1].1.wording.written >= result[i].1.wording.written
  }

  rewritten = access.defects(db).filter(((_, defect)) => defect.wording.number > 1)
  rewritten.sorted_by(((_, defect)) => defect.wording.written).reversed()
}

pub fn retrial_of(db: State, user: User, defect_id: Str, defect: Defect) -> Retrial {
  claim result.defect_id == defect_id
  claim if identical(db.defects.row(defect_id), some(defect))
      and defect.wording.number > 1
      and not defect.is_archived {
    is_true_retrial(db, result)
  }

  all_trials = trials.of_defect(db, defect_id)
  comparisons = compare_all(db, user, all_trials)
  Retrial {
    defect_id,
    defect: defect.name,
    wording_number: defect.wording.number,
    compared_count: comparisons.size,
    left_out_count: all_trials.count(trial => has_other_count(db, trial)),
    open_count: all_trials.count(trial => trial.is_open()),
    shifts: Boundary.all.map(boundary => Shift {
      boundary,
      before: comparisons.count(comparison => boundary.splits(comparison.before)),
      now: comparisons.count(comparison => boundary.splits(comparison.now)),
    }),
  }
}

fn compare_all(db: State, user: User, all_trials: [Trial]) -> List<Comparison> {
  spec are_saved = every trial in all_trials { trials.is_as_saved(db, trial) }
  claim if are_saved {
    result.size == all_trials.count(trial => is_compared(db, trial))
  }

  claim if are_saved {
    every boundary: Boundary {
      result.count(comparison => boundary.splits(comparison.before))
        == all_trials.count(trial => is_compared(db, trial) and was_split(db, trial, boundary))
    }
  }

  claim if are_saved {
    every boundary: Boundary {
      result.count(comparison => boundary.splits(comparison.now))
        == all_trials.count(trial => is_compared(db, trial) and is_split_now(db, trial, boundary))
    }
  }

  all_trials.filter_map(trial => compare(db, user, trial))
}

pub fn compare(db: State, user: User, trial: Trial) -> Comparison? {
  claim if trials.is_as_saved(db, trial) { (result is not none) == is_compared(db, trial) }
  claim if trials.is_as_saved(db, trial) and result is some(comparison) {
    every boundary: Boundary {
      boundary.splits(comparison.before) == was_split(db, trial, boundary)
    }
  }

  claim if trials.is_as_saved(db, trial) and result is some(comparison) {
    every boundary: Boundary {
      boundary.splits(comparison.now) == is_split_now(db, trial, boundary)
    }
  }

  if trial.is_open() or has_other_count(db, trial) { return none }
  earlier = try last_tried_serial(db, trial)
  Comparison {
    before: results.grades_under(db, try access.vote_reader(db, user, trial.id, earlier)),
    now: results.grades_under(db, try access.vote_reader(db, user, trial.id, trial.serial())),
  }
}

// Returns whether it has closed with more or fewer grades than it had when it was last tried.
pub fn has_other_count(db: State, trial: Trial) -> Bool {
  claim if not trial.is_draft { result == is_left_out(db, trial) }

  if trial.is_open() { return false }
  earlier = last_tried_serial(db, trial) else return false
  db.votes.count_under((trial.id, earlier)) != trial.vote_count(db)
}

// This skips dropped drafts, and a wording that was replaced before it had three grades, as one
// with a typo might be.
pub fn last_tried_serial(db: State, trial: Trial) -> Int? {
  spec current = trial.defect.wording.serial
  claim if result is some(serial) { 1 <= serial < current and has_three_votes(db, trial, serial) }
  claim every later in (result else 0) + 1..current { not has_three_votes(db, trial, later) }

  for serial in reverse 1..trial.serial() {
    if db.votes.count_under((trial.id, serial)) >= 3 and trial.is_earlier_wording(db, serial) {
      return serial
    }
  }

  none
}

// ## What the figures mean, in terms of the saved rows

spec fn is_true_retrial(db: State, retrial: Retrial) -> Bool {
  all_trials = trials.of_defect(db, retrial.defect_id)
  db.defects.row(retrial.defect_id) is some(defect)
    and not defect.is_archived
    and defect.wording.number > 1
    and retrial.defect == defect.name
    and retrial.wording_number == defect.wording.number
    and retrial.compared_count == all_trials.count(trial => is_compared(db, trial))
    and retrial.left_out_count == all_trials.count(trial => is_left_out(db, trial))
    and retrial.open_count == all_trials.count(trial => not trials.is_closed(trial))
    and retrial.shifts.size == 2
    and is_true_shift(db, all_trials, :minor_serious, retrial.shifts[0])
    and is_true_shift(db, all_trials, :serious_critical, retrial.shifts[1])
}

// Both counts are of the same examples.
spec fn is_true_shift(db: State, all_trials: [Trial], boundary: Boundary, shift: Shift) -> Bool {
  shift.boundary == boundary
    and shift.before
      == all_trials.count(trial => is_compared(db, trial) and was_split(db, trial, boundary))
    and shift.now
      == all_trials.count(trial => is_compared(db, trial) and is_split_now(db, trial, boundary))
}

// It has closed with as many grades as it had when it was last tried.
spec fn is_compared(db: State, trial: Trial) -> Bool {
  current = trial.defect.wording.serial
  trials.is_closed(trial) and any serial in 1..current {
    was_last_tried_under(db, trial, serial)
      and db.votes.count_in(:under((trial.id, serial)))
        == db.votes.count_in(:under((trial.id, current)))
  }
}

// It has been tried again, and isn't compared.
spec fn is_left_out(db: State, trial: Trial) -> Bool {
  trials.is_closed(trial)
    and (any serial in 1..trial.defect.wording.serial { has_three_votes(db, trial, serial) })
    and not is_compared(db, trial)
}

spec fn was_split(db: State, trial: Trial, boundary: Boundary) -> Bool {
  any serial in 1..trial.defect.wording.serial {
    was_last_tried_under(db, trial, serial) and results.is_split(db, trial.id, serial, boundary)
  }
}

// That's the last earlier wording under which it had three grades.
spec fn was_last_tried_under(db: State, trial: Trial, serial: Int) -> Bool {
  has_three_votes(db, trial, serial) and every later in serial + 1..trial.defect.wording.serial {
    not has_three_votes(db, trial, later)
  }
}

// A dropped draft's votes never count.
spec fn has_three_votes(db: State, trial: Trial, serial: Int) -> Bool {
  db.votes.count_in(:under((trial.id, serial))) >= 3
    and db.dropped_drafts.row((trial.example.defect_id, serial)) is none
}
