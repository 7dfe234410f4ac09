// One defect: its wording, and the examples that test it.
import icons { Icon }
import router
import widgets/tabs
import widgets/toasts
import ../../src/account
import ../../src/archive
import ../../src/drafts
import ../../src/examples { Summary }
import ../../src/guide { Entry }
import ./defect_settings { SettingsDialog }
import ./draft_card { DraftOfDefect }
import ./example_list { ExampleList }
import ./layout { Empty, Shell }
import ./panel_warning { PanelWarning }
import ./wording { IllustratedWording }
import ./wording_history { WordingHistory }

table Tab  | title: Str {
  examples | "Examples"
  history  | "History of the wording"
}

view DefectScreen(id: Text, edit tab: Tab = :examples) at "/defects/{id}" in Shell {
  live me = await Server.account.me()
  live entry = await Server.guide.entry(id)
  live summaries = await Server.examples.of_defect(id)
  live revisions = await Server.guide.history(id)
  live on_trial = await Server.drafts.on_trial(id)

  <title>{@entry.name}</title>
  <header>
    <hgroup>
      <h1>{@entry.name}</h1>
      <p>"Wording {@entry.wording_number}. Each example needs {@entry.panel} grades."</p>
    </hgroup>
    if @me.is_chief { <ChiefActions entry={@entry}/> }
  </header>
  if @me.is_chief { <PanelWarning panel={@entry.panel}/> }
  if @on_trial is not none {
    <p class="alert primary screen-only draft-notice" role="status">
      <span>
        <strong>"A draft is on trial. "</strong>
        "Go on using wording {@entry.wording_number} on site, unless the draft is adopted."
      </span>
    </p>
  }
  <IllustratedWording entry={@entry}/>
  if @me.is_chief and @on_trial is not none { <DraftOfDefect defect_id={id}/> }
  <tabs.Tabs
    id="about"
    aria-label="About this defect"
    items={Tab.all}
    selected={@tab}
    on.select={@tab = value}
  >
    view label(item) { {item.title} }
  </tabs.Tabs>
  <tabs.Panel id="about">
    match @tab {
      :examples => <Examples defect_id={id} summaries={@summaries}/>
      :history => <WordingHistory revisions={@revisions}/>
    }
  </tabs.Panel>
}

view ChiefActions(entry: Entry) {
  var is_configuring = false

  fn archive_defect() {
    await Server.archive.set_archived(entry.id, true)
    toasts.show("{entry.name} is archived. You can restore it at the end of the guide.")
    router.replace("/")
  }

  <div class="row screen-only">
    <button class="ghost" on.click={await archive_defect()}>
      <Icon name={icons.archive}/>"Archive"
    </button>
    <button class="ghost" on.click={@is_configuring = true}>
      <Icon name={icons.settings}/>"Settings"
    </button>
    <a class="button" href="/defects/{entry.id}/rewrite"><Icon name={icons.pencil}/>"Rewrite"</a>
  </div>
  if @is_configuring {
    <SettingsDialog entry={entry} on.close={@is_configuring = false}/>
  }
}

view Examples(defect_id: Text, summaries: List<Summary>) {
  <div class="columns" style.--column-width="20rem">
    <div class="wide">
      if summaries.is_empty() {
        <Empty title="No examples yet">"Write the first, and see whether the wording holds."</Empty>
      }
      <ExampleList summaries={summaries}/>
    </div>
    <div id="write" class="card stack side-card screen-only">
      <h2>"Write an example"</h2>
      <NewExampleForm defect_id={defect_id}/>
    </div>
  </div>
}

view NewExampleForm(defect_id: Text) {
  <form
    on.submit={
      _ = await Server.examples.add(defect_id, form)
      form.reset()
      toasts.show("Your example is with your colleagues.", kind: :success)
    }
  >
    <label>
      "What would the inspector find?"
      <textarea name="text" class="example-field" required></textarea>
    </label>
    <p class="muted">
      "Invent a case, and give its size, place and signs without hinting at a grade. One that's close to a boundary teaches the most."
    </p>
    <footer><button class="primary">"Send for grading"</button></footer>
  </form>
}
