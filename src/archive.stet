// Taking a defect out of the guide, and putting it back. Its examples and their grades stay as they
// were meanwhile.
import calls
import server/backend { Staff, User }
import ./access
import ./state { State }

pub data Archived { key id: Text, name: Text }

// An inspector gets an empty list.
export query list(user: User, db: State) -> List<Archived> {
  access.archived_defects(db, user).map(((id, defect)) => Archived { id, name: defect.name })
}

export mutation set_archived(_chief: Staff, edit db: State, id: Text, is_archived: Bool) {
  is_found = db.defects.update(id, defect => { defect.is_archived = is_archived })
  if not is_found { fail calls.not_found("There's no such defect.") }
}
