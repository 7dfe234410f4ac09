// The first screen is the guide itself.
import icons { Icon }
import ../../share/grades { Grade }
import ../../src/account
import ../../src/archive { Archived }
import ../../src/defects
import ../../src/guide { Entry }
import ./layout { Empty, Shell }
import ./wording { IllustratedWording, as_searched }

view GuideScreen(edit search: Text = "") at "/" in Shell {
  live me = await Server.account.me()
  live entries = await Server.guide.entries()
  live archived = await Server.archive.list()
  live phrase = as_searched(@search)
  live is_searching = not @phrase.is_empty()

  // This is worked out when a search begins, and not at each letter.
  live texts = Map.of(@entries, it => (it.id, if @is_searching { searched_text(it) } else { "" }))
  live found = @entries.filter(entry => @texts[entry.id].contains(@phrase))

  <title>"Defect guide"</title>
  <header>
    <hgroup>
      <h1>"Defect guide"</h1>
      <p>
        "What makes each defect minor, serious or critical, with the examples that we all grade alike."
      </p>
    </hgroup>
    <div class="row screen-only">
      <input
        type="search"
        aria-label="Search the guide"
        placeholder="Search the guide"
        value={edit @search}
      />
      if @me.is_chief {
        <a class="button" href="/defects/new"><Icon name={icons.plus}/>"Add a defect"</a>
      }
    </div>
  </header>
  if @entries.is_empty() {
    <EmptyGuide may_load_sample={@me.is_chief and @archived.is_empty()}/>
  } else if @found.is_empty() {
    <Empty title="Nothing matches">"No defect mentions “{@search}”."</Empty>
  }
  for entry in @found { <GuideEntry entry={entry} search={@phrase}/> }
  if not @archived.is_empty() { <ArchiveList archived={@archived}/> }
}

// A search has no line break, so it can't match across two of the parts.
fn searched_text(entry: Entry) -> Text {
  definitions = Grade.all.map(grade => entry.definitions.of_grade(grade))
  parts = [Text(entry.name)] + definitions + entry.illustrations.map(it => it.text)
  parts.map(part => as_searched(part)).join("\n")
}

view GuideEntry(entry: Entry, search: Str) {
  <section class="entry">
    <header>
      <h2><a href="/defects/{entry.id}">{entry.name}</a></h2>
      <small class="muted">"Wording {entry.wording_number}"</small>
      <a
        class="button ghost small screen-only"
        href="/defects/{entry.id}#write"
        aria-label="Write an example of {entry.name}"
      >
        <Icon name={icons.pencil_line}/>
        "Write an example"
      </a>
    </header>
    <IllustratedWording entry={entry} search={search}/>
  </section>
}

view EmptyGuide(may_load_sample: Bool) {
  if may_load_sample {
    <div class="empty">
      <h3>"The guide is empty"</h3>
      <p>
        "Add your first defect, or try the app on a sample of three. Then "
        <a href="/people">"invite at least three inspectors"</a>
        " to grade the examples."
      </p>
      <button class="primary" on.click={await Server.defects.load_sample()}>
        "Load the sample guide"
      </button>
    </div>
  } else {
    <Empty title="The guide is empty">
      "Defects will show here as the chief inspector adds them."
    </Empty>
  }
}

view ArchiveList(archived: List<Archived>) {
  <section class="screen-only">
    <h2>"Archived"</h2>
    <ul class="list">
      for defect in archived {
        <li>
          <div>{defect.name}</div>
          <button
            aria-label="Restore {defect.name}"
            on.click={await Server.archive.set_archived(defect.id, false)}
          >
            "Restore"
          </button>
        </li>
      }
    </ul>
  </section>
}
