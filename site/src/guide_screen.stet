// The first screen is the guide itself.
import ../../share/grades { Grade }
import ../../src/guide { Entry }
import ./layout { Shell }

view GuideScreen() at "/" in Shell {
  live entries = await Server.guide.entries()

  <title>"Defect guide"</title>
  <h1>"Defect guide"</h1>
  if @entries.is_empty() { <p class="empty">"The guide is empty"</p> }
  for entry in @entries { <GuideEntry entry={entry}/> }
}

view GuideEntry(entry: Entry) {
  <section>
    <h2>{entry.name}</h2>
    for grade in Grade.all {
      <h3>{grade.label}</h3>
      <p>{entry.definitions.of_grade(grade)}</p>
    }
  </section>
}
