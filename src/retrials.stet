// Shows the chief whether a rewrite has helped. Each example's grades under the current wording are
// compared with those from when it was last tried.
import server/backend { User }
import ../share/boundaries { Boundary }
import ./access
import ./comparisons { Comparison, Shift }
import ./results { is_split_now }
import ./roles { Role }
import ./state { Defect, State }
import ./rounds { CurrentRound }

pub data Retrial {
  key defect_id: Text,
  defect: Text,
  wording_number: Int,
  compared_count: Int,
  left_out_count: Int,
  open_count: Int,
  shifts: List<Shift>,
}

// Returns the defects that have been rewritten, with the latest rewrite first.
export query list(user: User, db: State) -> List<Retrial> {
  claim succeeds == (user.role >= Role.chief.rank())
  claim if succeeds {
    every retrial in result { is_true_retrial(db, retrial) }
  }

  claim if succeeds {
    result.map(retrial => retrial.defect_id) == latest_rewritten_first(db).map(((id, _)) => id)
  }

  access.check_may_see_report(user)
  latest_rewritten_first(db).map(((id, defect)) => retrial_of(db, user, id, defect))
}

pub fn latest_rewritten_first(db: State) -> List<(Text, Defect)> {
  claim is_permutation(
    result,
    access.defects(db).filter(((_, defect)) => defect.wording.number > 1),
  )
  claim every i in 1..result.size {
    result[i - 1].1.wording.written >= result[i].1.wording.written
  }

  rewritten = access.defects(db).filter(((_, defect)) => defect.wording.number > 1)
  rewritten.sorted_by(((_, defect)) => defect.wording.written).reversed()
}

pub fn retrial_of(db: State, user: User, defect_id: Str, defect: Defect) -> Retrial {
  claim result.defect_id == defect_id
  claim if identical(db.defects.row(defect_id), some(defect))
      and defect.wording.number > 1
      and not defect.is_archived {
    is_true_retrial(db, result)
  }

  all_rounds = rounds.of_defect(db, defect_id)
  compared = compare_all(db, user, all_rounds)
  Retrial {
    defect_id,
    defect: defect.name,
    wording_number: defect.wording.number,
    compared_count: compared.size,
    left_out_count: all_rounds.count(round => has_other_count(db, round)),
    open_count: all_rounds.count(round => round.is_open()),
    shifts: comparisons.shifts(compared),
  }
}

fn compare_all(db: State, user: User, all_rounds: [CurrentRound]) -> List<Comparison> {
  spec are_saved = every round in all_rounds { rounds.is_as_saved(db, round) }
  claim if are_saved {
    result.size == all_rounds.count(round => is_compared(db, round))
  }

  claim if are_saved {
    every boundary: Boundary {
      is_true_shift(db, all_rounds, boundary, comparisons.shift_at(boundary, result))
    }
  }

  all_rounds.filter_map(round => compare(db, user, round))
}

pub fn compare(db: State, user: User, round: CurrentRound) -> Comparison? {
  claim if rounds.is_as_saved(db, round) { (result is not none) == is_compared(db, round) }
  claim if rounds.is_as_saved(db, round) and result is some(comparison) {
    every boundary: Boundary {
      boundary.splits(comparison.before) == was_split(db, round, boundary)
    }
  }

  claim if rounds.is_as_saved(db, round) and result is some(comparison) {
    every boundary: Boundary {
      boundary.splits(comparison.now) == is_split_now(db, round, boundary)
    }
  }

  if round.is_open() or has_other_count(db, round) { return none }
  earlier = try last_tried_serial(db, round)
  comparisons.between(
    results.grades_under(db, try access.vote_reader(db, user, round.example_id, earlier)),
    results.grades_under(db, try access.vote_reader(db, user, round.example_id, round.serial())),
  )
}

// Returns whether it has closed with more or fewer grades than it had when it was last tried.
pub fn has_other_count(db: State, round: CurrentRound) -> Bool {
  claim result == is_left_out(db, round)

  if round.is_open() { return false }
  earlier = last_tried_serial(db, round) else return false
  not comparisons.are_comparable(
    db.votes.count_under((round.example_id, earlier)),
    round.vote_count(db),
  )
}

// This skips dropped drafts, and a wording that was replaced before it had three grades, as one
// with a typo might be.
pub fn last_tried_serial(db: State, round: CurrentRound) -> Int? {
  spec current = round.defect.wording.serial
  claim if result is some(serial) { 1 <= serial < current and has_three_votes(db, round, serial) }
  claim every later in (result else 0) + 1..current { not has_three_votes(db, round, later) }

  for serial in reverse 1..round.serial() {
    if db.votes.count_under((round.example_id, serial)) >= 3
        and round.is_earlier_wording(db, serial) {
      return serial
    }
  }

  none
}

// ## What the figures mean, in terms of the saved rows

spec fn is_true_retrial(db: State, retrial: Retrial) -> Bool {
  all_rounds = rounds.of_defect(db, retrial.defect_id)
  db.defects.row(retrial.defect_id) is some(defect)
    and not defect.is_archived
    and defect.wording.number > 1
    and retrial.defect == defect.name
    and retrial.wording_number == defect.wording.number
    and retrial.compared_count == all_rounds.count(round => is_compared(db, round))
    and retrial.left_out_count == all_rounds.count(round => is_left_out(db, round))
    and retrial.open_count == all_rounds.count(round => not rounds.is_closed(round))
    and retrial.shifts.size == 2
    and is_true_shift(db, all_rounds, :minor_serious, retrial.shifts[0])
    and is_true_shift(db, all_rounds, :serious_critical, retrial.shifts[1])
}

// Both counts are of the same examples.
spec fn is_true_shift(
  db: State,
  all_rounds: [CurrentRound],
  boundary: Boundary,
  shift: Shift,
) -> Bool {
  shift.boundary == boundary
    and shift.before
      == all_rounds.count(round => is_compared(db, round) and was_split(db, round, boundary))
    and shift.now
      == all_rounds.count(round => is_compared(db, round) and is_split_now(db, round, boundary))
}

// It has closed with as many grades as it had when it was last tried.
spec fn is_compared(db: State, round: CurrentRound) -> Bool {
  current = round.defect.wording.serial
  rounds.is_closed(round) and any serial in 1..current {
    was_last_tried_under(db, round, serial)
      and db.votes.count_in(:under((round.example_id, serial)))
        == db.votes.count_in(:under((round.example_id, current)))
  }
}

// It has been tried again, and isn't compared.
spec fn is_left_out(db: State, round: CurrentRound) -> Bool {
  rounds.is_closed(round)
    and (any serial in 1..round.defect.wording.serial { has_three_votes(db, round, serial) })
    and not is_compared(db, round)
}

spec fn was_split(db: State, round: CurrentRound, boundary: Boundary) -> Bool {
  any serial in 1..round.defect.wording.serial {
    was_last_tried_under(db, round, serial)
      and results.is_split(db, round.example_id, serial, boundary)
  }
}

// That's the last earlier wording under which it had three grades.
spec fn was_last_tried_under(db: State, round: CurrentRound, serial: Int) -> Bool {
  has_three_votes(db, round, serial) and every later in serial + 1..round.defect.wording.serial {
    not has_three_votes(db, round, later)
  }
}

// A dropped draft's votes never count.
spec fn has_three_votes(db: State, round: CurrentRound, serial: Int) -> Bool {
  db.votes.count_in(:under((round.example_id, serial))) >= 3
    and db.dropped_drafts.row((round.example.defect_id, serial)) is none
}
