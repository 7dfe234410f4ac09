// Where the chief rewrites a defect's definitions, and sends its examples back to be tried.
import editing { Draft }
import router
import widgets/toasts
import ../../share/grades { Definition, Grade }
import ../../src/examples
import ../../src/guide { Entry }
import ../../src/report
import ../../src/rewrites
import ./dispute_list { DisputeList }
import ./layout { Shell }
import ./wording { WordingChanges }

view RewriteScreen(id: Text) at "/defects/{id}/rewrite" in Shell {
  live disputes = await Server.report.disputes(id)
  live entry = await Server.guide.entry(id)
  live summaries = await Server.examples.of_defect(id)

  <title>"Rewrite {@entry.name}"</title>
  <header>
    <hgroup>
      <h1>"Rewrite {@entry.name}"</h1>
      <p>"This will be wording {@entry.wording_number + 1}."</p>
    </hgroup>
  </header>
  <RewriteForm entry={@entry} example_count={@summaries.size}/>
  <DisputeList disputes={@disputes}/>
}

view RewriteForm(entry: Entry, example_count: Int) {
  var draft = Draft.of(entry.definitions)

  <form
    class="full-width"
    edits={edit @draft}
    key={entry.id}
    on.submit={
      await Server.rewrites.publish(entry.id, form)
      toasts.show("The new wording is in the guide.", kind: :success)
      router.push("/defects/{entry.id}")
    }
  >
    <div class="wording">
      <DefinitionField grade={:minor} text={edit @draft.minor}/>
      <DefinitionField grade={:serious} text={edit @draft.serious}/>
      <DefinitionField grade={:critical} text={edit @draft.critical}/>
    </div>
    if @draft.value() is some(typed) {
      <WordingChanges before={entry.definitions} after={typed}/>
    }
    <footer>
      <span class="muted consequence">{consequence(example_count, entry.illustrations.size)}</span>
      <button type="button" on.click={router.push("/defects/{entry.id}")}>"Cancel"</button>
      <button class="primary">"Publish and try again"</button>
    </footer>
  </form>
}

view DefinitionField(grade: Grade, edit text: Draft<Definition>) {
  <div class="grade-{grade.name}">
    <label>{grade.label} <textarea value={edit @text} required></textarea></label>
  </div>
}

fn consequence(example_count: Int, illustration_count: Int) -> Text {
  if example_count == 0 { return "There are no examples to try it on yet." }
  regraded = "{example_count.with_noun("example", "examples")} will go back for grading"
  if illustration_count == 0 { return "{regraded}." }
  "{regraded}, and {illustration_count.with_noun("illustration", "illustrations")} will leave the guide until agreed again."
}
