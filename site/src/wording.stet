// How grades and their definitions are drawn, wherever they appear.
import icons { Icon }
import text_search
import extra/diff_view
import extra/prose_diff
import ../../share/grades { Definitions, Grade }
import ../../share/spacing
import ../../src/guide { Entry, Illustration }

// The three definitions side by side. `below` draws whatever goes under each.
pub view WordingColumns(definitions: Definitions, below: view(Grade)) {
  <div class="wording">
    for grade in Grade.all {
      <div class="grade-{grade.name}">
        <h3>{grade.label}</h3>
        <p class="definition">{definitions.of_grade(grade)}</p>
        below(grade)
      </div>
    }
  </div>
}

// A defect's wording, with the examples that everyone graded alike.
pub view IllustratedWording(entry: Entry, search: Str = "") {
  <WordingColumns definitions={entry.definitions}>
    view below(grade) {
      <Illustrations all={entry.illustrations.filter(it => it.grade == grade)} search={search}/>
    }
  </WordingColumns>
}

// Any beyond this many are folded away, so that a well-tried guide stays quick to read on site. A
// search brings out those that it matches. On paper they're only counted.
const unfolded_count = 2

view Illustrations(all: List<Illustration>, search: Str) {
  if all.is_empty() {
    <small class="muted screen-only">"No example has been agreed yet."</small>
  }
  for i, illustration in all if i < unfolded_count {
    <IllustrationCard illustration={illustration}/>
  }
  if all.size > unfolded_count {
    later = all[unfolded_count..]
    matches = later.filter(illustration => is_match(illustration, search))
    match_ids = Set.of(matches.map(illustration => illustration.example_id))
    for illustration in matches {
      <div class="screen-only"><IllustrationCard illustration={illustration}/></div>
    }
    folded = later.filter(illustration => not match_ids.has(illustration.example_id))
    if not folded.is_empty() {
      <details class="screen-only">
        <summary>"{folded.size} more"</summary>
        for illustration in folded { <IllustrationCard illustration={illustration}/> }
      </details>
    }
    <small class="muted print-only">
      "{later.size.with_noun("more is", "more are")} in the app."
    </small>
  }
}

fn is_match(illustration: Illustration, search: Str) -> Bool {
  not search.is_empty() and as_searched(illustration.text).contains(search)
}

// Both a search and the text that it looks in are put in this form.
pub fn as_searched(text: Str) -> Text { text_search.fold(spacing.as_seen(text)) }

view IllustrationCard(illustration: Illustration) {
  <a class="illustration" href="/examples/{illustration.example_id}">
    <span class="example-text">{illustration.text}</span>
    <small><Icon name={icons.check_check}/>"All {illustration.grade_count} agreed"</small>
  </a>
}

// The definitions that differ, with the changed words marked.
pub view WordingChanges(before: Definitions, after: Definitions) {
  if before != after {
    <dl class="changes">
      for grade in Grade.all if before.of_grade(grade) != after.of_grade(grade) {
        <div class="grade-{grade.name}">
          <dt>{grade.label}</dt>
          <dd>
            <diff_view.Prose
              before={prose_diff.from_text(before.of_grade(grade))}
              after={prose_diff.from_text(after.of_grade(grade))}
              whole_text={true}
            />
          </dd>
        </div>
      }
    </dl>
  }
}
