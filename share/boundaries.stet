// The two boundaries between grades.
import ./grades { Grade, agreed_grade }

pub table Boundary | below: Grade | above: Grade | label: Str {
  minor_serious    | :minor       | :serious     | "minor and serious"
  serious_critical | :serious     | :critical    | "serious and critical"
}

// Returns whether there are grades on both sides of it. Minor against critical is split by both.
pub fn Boundary.splits(self, given: [Grade]) -> Bool {
  claim if self is :minor_serious {
    result == (given.has(:minor) and (given.has(:serious) or given.has(:critical)))
  } else {
    result == (given.has(:critical) and (given.has(:minor) or given.has(:serious)))
  }

  given.any(grade => Int(grade) <= Int(@below)) and given.any(grade => Int(grade) >= Int(@above))
}

// No dispute goes uncounted, and no illustration is held against a boundary.
pub proof fn disputes_are_what_boundaries_split(given: [Grade]) {
  require given.size >= 3
  claim (agreed_grade(given) is none)
    == (Boundary.minor_serious.splits(given) or Boundary.serious_critical.splits(given))
}
