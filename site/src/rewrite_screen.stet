// Where the chief rewrites a defect's definitions, to be tried as a draft or published at once.
import calls { Edit }
import editing { Draft }
import router
import widgets/dialog
import widgets/toasts
import ../../share/grades { Definition, Definitions, Grade }
import ../../src/drafts
import ../../src/examples
import ../../src/guide { Entry }
import ../../src/report
import ../../src/rewrites
import ./dispute_list { DisputeList }
import ./layout { Shell }
import ./wording { WordingChanges }

view RewriteScreen(id: Text) at "/defects/{id}/rewrite" in Shell {
  live disputes = await Server.report.disputes(id)
  live on_trial = await Server.drafts.on_trial(id)
  live entry = await Server.guide.entry(id)
  live summaries = await Server.examples.of_defect(id)

  <title>"Rewrite {@entry.name}"</title>
  <header>
    <hgroup>
      <h1>"Rewrite {@entry.name}"</h1>
      <p>"This will be wording {@entry.wording_number + 1}."</p>
    </hgroup>
  </header>
  if @on_trial is not none {
    <p class="alert primary" role="status">
      <span>
        <strong>"A draft is already on trial. "</strong>
        <a href="/defects/{id}">"Adopt it or drop it"</a>
        " before you rewrite this again."
      </span>
    </p>
  }
  <RewriteForm entry={@entry} example_count={@summaries.size}/>
  <DisputeList disputes={@disputes}/>
}

type Choice = draft | publish

view RewriteForm(entry: Entry, example_count: Int) {
  var draft = Draft.of(entry.definitions)

  // The screen may be behind, so this asks the server what's at stake.
  fn confirm_publishing() -> Bool {
    summaries = await Server.examples.of_defect(entry.id)
    if summaries.is_empty() { return true }
    illustration_count = summaries.count(summary => summary.status is :illustration)
    await dialog.confirm(
      "Publish this wording at once?",
      detail: "{regrading(summaries.size)}, and {leaving(illustration_count)}. This can't be undone.",
      accept: "Publish it",
      is_destructive: true,
    )
  }

  fn send(change: Edit<Definitions>, choice: Choice) {
    match choice {
      :draft => {
        _ = await Server.drafts.start(entry.id, change)
        toasts.show("The draft is on trial.", kind: :success)
      }
      :publish => {
        if not await confirm_publishing() { return }
        _ = await Server.rewrites.publish(entry.id, change)
        toasts.show("The new wording is in the guide.", kind: :success)
      }
    }

    router.push("/defects/{entry.id}")
  }

  <form class="full-width" edits={edit @draft} key={entry.id} on.submit={await send(form)}>
    <div class="wording">
      <DefinitionField grade={:minor} text={edit @draft.minor}/>
      <DefinitionField grade={:serious} text={edit @draft.serious}/>
      <DefinitionField grade={:critical} text={edit @draft.critical}/>
    </div>
    if @draft.value() is some(typed) {
      <WordingChanges before={entry.definitions} after={typed}/>
    }
    <dl class="choices">
      <div>
        <dt>"If you try it as a draft"</dt>
        <dd>
          "Closed examples are graded again, and the guide stays as it is until you adopt it."
        </dd>
      </div>
      <div>
        <dt>"If you publish it at once"</dt>
        <dd class="consequence">{consequence(example_count, entry.illustrations.size)}</dd>
      </div>
    </dl>
    <footer>
      <button type="button" on.click={router.push("/defects/{entry.id}")}>"Cancel"</button>
      <button name="choice" value="publish">"Publish and try again"</button>
      <button name="choice" value="draft" class="primary">"Try it as a draft"</button>
    </footer>
  </form>
}

view DefinitionField(grade: Grade, edit text: Draft<Definition>) {
  <div class="grade-{grade.name}">
    <label>{grade.label} <textarea value={edit @text} required></textarea></label>
  </div>
}

fn consequence(example_count: Int, illustration_count: Int) -> Text {
  if example_count == 0 { return "There are no examples to try it on yet." }
  if illustration_count == 0 { return "{regrading(example_count)}." }
  "{regrading(example_count)}, and {leaving(illustration_count)}."
}

fn regrading(example_count: Int) -> Text {
  "{example_count.with_noun("example", "examples")} will go back for grading"
}

fn leaving(illustration_count: Int) -> Text {
  "{illustration_count.with_noun("illustration", "illustrations")} will leave the guide until agreed again"
}
