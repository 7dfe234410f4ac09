// How grades and their definitions are drawn, wherever they appear.
import icons { Icon }
import extra/diff_view
import extra/prose_diff
import ../../share/grades { Definitions, Grade }
import ../../src/guide { Entry }

// The three definitions side by side. `below` draws whatever goes under each.
pub view WordingColumns(definitions: Definitions, below: view(Grade)) {
  <div class="wording">
    for grade in Grade.all {
      <div class="grade-{grade.name}">
        <h3>{grade.label}</h3>
        <p class="definition">{definitions.of_grade(grade)}</p>
        below(grade)
      </div>
    }
  </div>
}

// A defect's wording, with the examples that everyone graded alike.
pub view IllustratedWording(entry: Entry) {
  <WordingColumns definitions={entry.definitions}>
    view below(grade) {
      for illustration in entry.illustrations if illustration.grade == grade {
        <a class="illustration" href="/examples/{illustration.example_id}">
          <span class="example-text">{illustration.text}</span>
          <small><Icon name={icons.check_check}/>"All {illustration.grade_count} agreed"</small>
        </a>
      }
    }
  </WordingColumns>
}

// The definitions that differ, with the changed words marked.
pub view WordingChanges(before: Definitions, after: Definitions) {
  if before != after {
    <dl class="changes">
      for grade in Grade.all if before.of_grade(grade) != after.of_grade(grade) {
        <div class="grade-{grade.name}">
          <dt>{grade.label}</dt>
          <dd>
            <diff_view.Prose
              before={prose_diff.from_text(before.of_grade(grade))}
              after={prose_diff.from_text(after.of_grade(grade))}
              whole_text={true}
            />
          </dd>
        </div>
      }
    </dl>
  }
}
