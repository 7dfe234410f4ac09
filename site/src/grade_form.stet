// The form in which an inspector grades an example. It shows the wording and nothing else.
import calls
import icons { Icon }
import ../../share/grades { Grade }
import ../../src/grading { Question }

pub fn grading_address(example_id: Str, is_draft: Bool) -> Href {
  if is_draft { "/examples/{example_id}/draft" } else { "/examples/{example_id}" }
}

pub view GradeForm(question: Question) {
  // If the example or its wording changes while she's here, her next press is stopped.
  live decision = calls.deciding_on(question)
  live words = if question.draft_serial is none { "wording" } else { "draft" }

  <form class="grade-form full-width" on.submit={await Server.grading.give(@decision.seen, form)}>
    <fieldset name="grade">
      <legend>"Going only by this {@words}, which grade is it?"</legend>
      <div class="wording">
        for grade in Grade.all {
          <label class="choice grade-{grade.name}">
            <span class="row">
              <input
                type="radio"
                name="grade"
                value={grade.name}
                aria-label={grade.label}
                aria-describedby="definition-{grade.name}"
                required
              />
              {grade.label}
            </span>
            <span class="definition" id="definition-{grade.name}">
              {question.definitions.of_grade(grade)}
            </span>
          </label>
        }
      </div>
    </fieldset>
    <label>
      "Which words decided it? (optional)"
      <input name="reason" autocomplete="off" placeholder="Say if you had to guess at a word"/>
    </label>
    <footer>
      <span class="sealed">
        <Icon name={icons.lock}/>
        "You'll then see your colleagues' grades, and can't change yours."
      </span>
      <button class="primary">"Give my final grade"</button>
    </footer>
  </form>
}
