// How grades and their definitions are drawn, wherever they appear.
import ../../share/grades { Definitions, Grade }

// The three definitions side by side. `below` draws whatever goes under each.
pub view WordingColumns(definitions: Definitions, below: view(Grade)) {
  <div class="wording">
    for grade in Grade.all {
      <div class="grade-{grade.name}">
        <h3>{grade.label}</h3>
        <p class="definition">{definitions.of_grade(grade)}</p>
        below(grade)
      </div>
    }
  </div>
}
