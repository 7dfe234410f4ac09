// The buttons that correct an example or withdraw it, for those who may.
import calls
import editing { Draft }
import icons { Icon }
import router
import widgets/dialog
import widgets/toasts
import ../../src/corrections
import ../../src/examples { Detail }

pub view ExampleActions(detail: Detail) {
  live decision = calls.deciding_on(detail.question)
  var is_correcting = false

  fn withdraw() {
    is_sure = await dialog.confirm(
      "Withdraw this example?",
      detail: "It will leave the guide, the lists and the figures for good.",
      accept: "Withdraw it",
      is_destructive: true,
    )

    if not is_sure { return }
    await Server.corrections.withdraw(@decision.seen)
    toasts.show("The example has been withdrawn.")
    router.replace("/defects/{detail.summary.defect_id}")
  }

  <div class="row">
    if detail.may_correct {
      <button class="ghost" on.click={@is_correcting = true}>
        <Icon name={icons.pencil}/>"Correct"
      </button>
    }
    if detail.may_withdraw {
      <button class="ghost" on.click={await withdraw()}>
        <Icon name={icons.trash_2}/>"Withdraw"
      </button>
    }
  </div>
  if @is_correcting {
    <CorrectionDialog
      id={detail.summary.id}
      text={detail.summary.text}
      on.close={@is_correcting = false}
    />
  }
}

view CorrectionDialog(id: Text, text: corrections.ExampleText, on.close) {
  var draft = Draft.of(text)

  <dialog.Dialog aria-label="Correct your example" on.close={on.close()}>
    <form
      edits={edit @draft}
      key={id}
      on.submit={
        await Server.corrections.correct(id, form)
        on.close()
      }
    >
      <h2>"Correct your example"</h2>
      // A draft of one text has no named field, so a refusal finds its place by this name.
      <fieldset name="text">
        <label>
          "Example"
          <textarea class="example-field" value={edit @draft} required autofocus></textarea>
        </label>
      </fieldset>
      <p class="muted">"You can change it until a colleague grades it."</p>
      <footer>
        <button type="button" on.click={on.close()}>"Cancel"</button>
        <button class="primary">"Save"</button>
      </footer>
    </form>
  </dialog.Dialog>
}
