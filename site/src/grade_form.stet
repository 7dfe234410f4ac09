// The form in which an inspector grades an example. It shows the wording and nothing else.
import calls { Seen }
import icons { Icon }
import ../../share/grades { Grade }
import ../../src/grading { Question }

pub fn grading_address(example_id: Str, is_draft: Bool) -> Href {
  if is_draft { "/examples/{example_id}/draft" } else { "/examples/{example_id}" }
}

pub view GradeForm(question: Question) {
  var first_shown = question
  live words = if question.draft_serial is none { "wording" } else { "draft" }

  // The key ties her choice to the words. The form starts over when they change, however the page
  // hears of that, and Back or a reload only puts a choice into a form that has the same key.
  <form
    class="grade-form full-width"
    key={question}
    on.submit={
      // allow(unchecked-edit): a change clears her choice, and the alert below tells her of it.
      await Server.grading.give(Seen.of(question), form)
    }
  >
    <fieldset name="grade">
      <legend>"Going only by this {@words}, which grade is it?"</legend>
      <div class="wording">
        for grade in Grade.all {
          <label class="choice grade-{grade.name}">
            <span class="row">
              <input
                type="radio"
                name="grade"
                value={grade.name}
                aria-label={grade.label}
                aria-describedby="definition-{grade.name}"
                required
              />
              {grade.label}
            </span>
            <span class="definition" id="definition-{grade.name}">
              {question.definitions.of_grade(grade)}
            </span>
          </label>
        }
      </div>
    </fieldset>
    <label>
      "Which words decided it? (optional)"
      <input name="reason" autocomplete="off" placeholder="Say if you had to guess at a word"/>
    </label>
    if question != @first_shown {
      <p class="alert primary" role="alert">
        "The example or its {@words} has changed since you opened it. Read it again, and then choose a grade."
      </p>
    }
    <footer>
      <span class="sealed">
        <Icon name={icons.lock}/>
        "You'll then see your colleagues' grades, and can't change yours."
      </span>
      <button class="primary">"Give my final grade"</button>
    </footer>
  </form>
}
