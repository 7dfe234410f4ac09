// The guide as inspectors read it.
import unicode
import server/backend { User }
import ../share/grades { Definitions }
import ./access
import ./state { Defect, State }

// A defect, in its current wording.
pub data Entry { key id: Text, name: Text, wording_number: Int, definitions: Definitions }

// Returns the defects in the order of their names.
export query entries(_user: User, db: State) -> List<Entry> {
  all_entries = db.defects.all().map(row => entry_for(row.key(), row.value()))
  all_entries.sorted_by(it => unicode.name_key(it.name))
}

export query entry(_user: User, db: State, id: Text) -> Entry {
  entry_for(id, access.defect(db, id))
}

fn entry_for(id: Str, defect: Defect) -> Entry {
  Entry {
    id,
    name: defect.name,
    wording_number: defect.wording.number,
    definitions: defect.wording.definitions,
  }
}
