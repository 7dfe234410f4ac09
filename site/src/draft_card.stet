// How one defect's draft is doing, and the chief's buttons that end its trial.
import calls
import widgets/dialog
import widgets/toasts
import ../../src/drafts
import ../../src/forecasts { Forecast }
import ./draft_effects { EffectLists, counts_in_words }
import ./verdicts { Verdicts }
import ./wording { WordingChanges }

// This is for a chief, on the defect's page. On paper that's part of the guide, so it's left out.
pub view DraftOfDefect(defect_id: Text) {
  live reply = Server.forecasts.of_defect(defect_id)

  if @reply is some(some(forecast)) {
    <div class="screen-only"><DraftCard forecast={forecast}/></div>
  }
}

pub view DraftCard(forecast: Forecast) {
  live decision = calls.deciding_on(forecast.draft)

  fn adopt() {
    (seen, number) = (@decision.seen, forecast.wording_number + 1)
    is_sure = await dialog.confirm(
      "Adopt this draft as wording {number}?",
      detail: counts_in_words(forecast.affected),
      accept: "Adopt it",
    )

    if not is_sure { return }
    await Server.drafts.adopt(seen)
    toasts.show("Wording {number} is in the guide.", kind: :success)
  }

  fn drop() {
    seen = @decision.seen
    is_sure = await dialog.confirm(
      "Drop this draft?",
      detail: "The history will keep its words. Its grades will never be shown or counted again.",
      accept: "Drop it",
      is_destructive: true,
    )

    if not is_sure { return }
    await Server.drafts.drop(seen)
    toasts.show("The draft has been dropped.")
  }

  <div class="card stack draft-card">
    <hgroup>
      <h3>
        <a href="/defects/{forecast.draft.defect_id}">
          "{forecast.defect}: a draft to replace wording {forecast.wording_number}"
        </a>
      </h3>
      <p>
        "{forecast.closed_count.with_noun("example has", "examples have")} closed under the draft, "
        "and {forecast.open_count.with_noun("is", "are")} open."
      </p>
    </hgroup>
    <div class="columns">
      <div class="stack">
        <WordingChanges before={forecast.current} after={forecast.drafted}/>
        <Verdicts
          compared_count={forecast.closed_count - forecast.left_out_count}
          left_out_count={forecast.left_out_count}
          shifts={forecast.shifts}
        />
      </div>
      <EffectLists affected={forecast.affected}/>
    </div>
    <div class="row">
      <button class="end" aria-label="Drop the draft of {forecast.defect}" on.click={await drop()}>
        "Drop the draft"
      </button>
      <button
        class="primary"
        aria-label="Adopt the draft of {forecast.defect}"
        on.click={await adopt()}
      >
        "Adopt the draft"
      </button>
    </div>
  </div>
}
