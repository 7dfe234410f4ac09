// Whether new words split fewer examples than the old ones did, for a rewrite or for a draft. Each
// example is compared with itself, so words don't look better just because the easy examples have
// closed first, or easier ones have been written since.
import ../share/boundaries { Boundary }
import ../share/grades { Grade }

// One example's grades under the old words, and under the new.
pub type Comparison { pub readonly before: List<Grade>, pub readonly now: List<Grade> }
  claim @before.size == @now.size

// Fewer graders split less often, whatever the wording.
pub fn are_comparable(count_before: Int, count_now: Int) -> Bool { count_before == count_now }

// Returns none if the example has to be left out.
pub fn between(take before: List<Grade>, take now: List<Grade>) -> Comparison? {
  if are_comparable(before.size, now.size) { Comparison { before, now } } else { none }
}

// How many of the compared examples a boundary split before, and how many it splits now.
pub data Shift { key boundary: Boundary, before: Int, now: Int }

pub fn shifts(compared: [Comparison]) -> List<Shift> {
  Boundary.all.map(boundary => shift_at(boundary, compared))
}

pub fn shift_at(boundary: Boundary, compared: [Comparison]) -> Shift {
  Shift {
    boundary,
    before: compared.count(it => boundary.splits(it.before)),
    now: compared.count(it => boundary.splits(it.now)),
  }
}
