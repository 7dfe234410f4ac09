// What the chief does to the guide.
import calls
import unicode
import server/backend { Staff, Tx }
import ../share/grades { Definitions, Panel }
import ./state { Defect, State, Wording }

pub type DefectName = state.DefectName

pub data Settings { name: DefectName, panel: Panel = 3 }

// Returns the new defect's id.
export mutation add(
  _chief: Staff,
  edit db: State,
  edit tx: Tx,
  settings: Settings,
  definitions: Definitions,
) -> Text {
  id = tx.new_id()
  check_name_is_free(db, id, settings.name)
  wording = Wording { number: 1, definitions, author_id: tx.user_id, written: tx.now }
  db.defects.insert(id, Defect { name: settings.name, panel: settings.panel, wording })
  id
}

fn check_name_is_free(db: State, id: Str, name: Str) {
  (holder_id, _) = db.defects.find(it => it.name, unicode.name_key(name)) else return
  if holder_id != id {
    fail calls.invalid("There's already a defect with that name.", field: "name")
  }
}
