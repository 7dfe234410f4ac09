// How grades and their definitions are drawn, wherever they appear.
import icons { Icon }
import ../../share/grades { Definitions, Grade }
import ../../src/guide { Entry }

// The three definitions side by side. `below` draws whatever goes under each.
pub view WordingColumns(definitions: Definitions, below: view(Grade)) {
  <div class="wording">
    for grade in Grade.all {
      <div class="grade-{grade.name}">
        <h3>{grade.label}</h3>
        <p class="definition">{definitions.of_grade(grade)}</p>
        below(grade)
      </div>
    }
  </div>
}

// A defect's wording, with the examples that everyone graded alike.
pub view IllustratedWording(entry: Entry) {
  <WordingColumns definitions={entry.definitions}>
    view below(grade) {
      for illustration in entry.illustrations if illustration.grade == grade {
        <a class="illustration" href="/examples/{illustration.example_id}">
          <span class="example-text">{illustration.text}</span>
          <small><Icon name={icons.check_check}/>"All {illustration.grade_count} agreed"</small>
        </a>
      }
    }
  </WordingColumns>
}
