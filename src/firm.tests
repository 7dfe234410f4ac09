// Helpers that set up a firm for the scenes.
import calls { Edit, ExportCall, Seen }
import server/scenarios { TestClient }
import ../share/grades { Definitions, Grade, Panel }
import ./account { joined, signed_in }
import ./defects { Settings }
import ./drafts { DraftId }
import ./examples
import ./grading { Question }
import ./guide
import ./rewrites

pub const first_wording = Definitions {
  minor: "A hairline crack.",
  serious: "A crack that lets water in.",
  critical: "A crack that is still moving.",
}

// Returns the defect's id.
pub fn add_defect(chief: TestClient, name: Str, panel: Panel = 3) -> Text {
  chief.send(Server.defects.add(Settings { name, panel }, first_wording))
}

// A chief and four inspectors, whose guide has one defect. `cracks` is its id.
pub data Firm {
  chief: TestClient,
  ann: TestClient,
  bo: TestClient,
  cy: TestClient,
  di: TestClient,
  cracks: Text,
}

pub fn new_firm(panel: Panel = 3) -> Firm {
  chief = signed_in("chief")
  cracks = add_defect(chief, "Cracks", panel)
  Firm { chief, ann: joined("Ann"), bo: joined("Bo"), cy: joined("Cy"), di: joined("Di"), cracks }
}

// Returns the example's id.
pub fn add_example(author: TestClient, defect_id: Str, text: Str = "A crack over a door.") -> Text {
  author.send(Server.examples.add(defect_id, text))
}

pub fn question(reader: TestClient, id: Str) -> Question {
  reader.send(Server.examples.one(id)).question
}

// Has her read the example, and returns the call that would grade it.
pub fn giving(grader: TestClient, id: Str, grade: Grade, reason: Str = "") -> ExportCall<()> {
  Server.grading.give(Seen.of(question(grader, id)), grade, reason)
}

pub fn give(grader: TestClient, id: Str, grade: Grade, reason: Str = "") {
  grader.send(giving(grader, id, grade, reason))
}

// Has Bo, Cy, Di and then the chief give these grades, as far as there are any.
pub fn Firm.grade(self, id: Str, given: [Grade]) {
  graders = [copy @bo, copy @cy, copy @di, copy @chief]
  for i, grade in given { give(graders[i], id, grade) }
}

// Has Ann write an example and the others grade it, and returns its id.
pub fn Firm.try_example(self, defect_id: Str, text: Str, given: [Grade]) -> Text {
  id = add_example(@ann, defect_id, text)
  @grade(id, given)
  id
}

// Publishes a wording that has a new definition of minor.
pub fn rewrite(chief: TestClient, defect_id: Str, minor: Str) {
  current = chief.send(Server.guide.entry(defect_id)).definitions
  _ = chief.send(Server.rewrites.publish(defect_id, Edit.of(current, Definitions {
    ..current,
    minor,
  })))
}

// Starts a draft that has a new definition of minor, and returns it as a screen would have it.
pub fn start_draft(
  chief: TestClient,
  defect_id: Str,
  minor: Str = "A faint crack.",
) -> Seen<DraftId> {
  current = chief.send(Server.guide.entry(defect_id)).definitions
  change = Edit.of(current, Definitions { ..current, minor })
  _ = chief.send(Server.drafts.start(defect_id, change))
  Seen.of(chief.send(Server.drafts.on_trial(defect_id)) else panic("it has just been started"))
}

pub fn set_panel(chief: TestClient, defect_id: Str, panel: Panel) {
  entry = chief.send(Server.guide.entry(defect_id))
  saved = Settings { name: entry.name, panel: entry.panel }
  _ = chief.send(Server.defects.configure(defect_id, Edit.of(saved, Settings { ..saved, panel })))
}
