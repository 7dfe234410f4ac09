// Helpers that set up a firm for the scenes.
import server/scenarios { TestClient }
import ../share/grades { Definitions, Panel }
import ./defects { Settings }

pub const first_wording = Definitions {
  minor: "A hairline crack.",
  serious: "A crack that lets water in.",
  critical: "A crack that is still moving.",
}

// Returns the defect's id.
pub fn add_defect(chief: TestClient, name: Str, panel: Panel = 3) -> Text {
  chief.send(Server.defects.add(Settings { name, panel }, first_wording))
}
