// The chief's dialog for what can change about a defect without a new wording.
import editing { Draft }
import widgets/dialog
import ../../src/defects { Settings }
import ../../src/guide { Entry }
import ./layout { Field }

pub view SettingsDialog(entry: Entry, on.close) {
  var draft = Draft.of(Settings { name: entry.name, panel: entry.panel })

  <dialog.Dialog aria-label="Defect settings" on.close={on.close()}>
    <form
      edits={edit @draft}
      key={entry.id}
      on.submit={
        await Server.defects.configure(entry.id, form)
        on.close()
      }
    >
      <h2>"Settings"</h2>
      <Field label="Name" value={edit @draft.name} required/>
      <Field
        label="Grades needed on each example"
        type="number"
        value={edit @draft.panel}
        required
      />
      <p class="muted">"A lower number closes the examples that already have that many grades."</p>
      <footer>
        <button type="button" on.click={on.close()}>"Cancel"</button>
        <button class="primary">"Save"</button>
      </footer>
    </form>
  </dialog.Dialog>
}
