// Small drawings of where an example stands.
import icons { Icon }
import ../../share/grades { Grade }
import ../../src/examples { Status, Summary }

pub table status_label(status: Status) -> Str {
  :to_grade     => "Needs your grade"
  :waiting      => "With colleagues"
  :illustration => "Illustration"
  :disputed     => "Disputed"
}

pub view StatusBadge(status: Status) {
  <span class="badge status-{status.name}">{status_label(status)}</span>
}

pub view DraftBadge() { <span class="badge draft">"Draft"</span> }

// The grades if she may see them, and otherwise how many there are.
pub view GradesOrProgress(summary: Summary) {
  if summary.grades.is_empty() {
    <span class="sealed"><Icon name={icons.lock}/>{progress(summary)}</span>
  } else {
    <GradeStrip given={summary.grades}/>
  }
}

pub fn progress(summary: Summary) -> Text { "{summary.grade_count} of {summary.panel} grades in" }

// A cell for each grade, with how many inspectors chose it.
pub view GradeStrip(given: List<Grade>) {
  <span class="strip" role="img" aria-label={in_words(given)} title={in_words(given)}>
    for grade in Grade.all {
      count = given.count(it => it == grade)
      <span class="grade-{grade.name}" class.chosen={count > 0}>
        if count > 0 { "{count} {grade.name}" }
      </span>
    }
  </span>
}

// Returns text such as "2 minor, 1 serious".
pub fn in_words(given: [Grade]) -> Text {
  chosen = Grade.all.filter(grade => given.has(grade))
  chosen.map(grade => "{given.count(it => it == grade)} {grade.name}").join(", ")
}
