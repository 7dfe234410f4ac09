// Rewriting a defect's definitions.
import calls { Edit }
import server/backend { Staff, Tx }
import ../share/grades { Definitions }
import ./access
import ./blanks
import ./reading
import ./state { Defect, State, Wording }

// The new serial is all that it takes to reopen the defect's examples.
export mutation publish(
  _chief: Staff,
  edit db: State,
  edit tx: Tx,
  id: Text,
  change: Edit<Definitions>,
) -> Definitions {
  defect = access.defect(db, id)
  wording = next_wording(defect, change, tx.user_id, tx.now)
  db.past_wordings.insert((id, defect.wording.number), defect.wording)
  db.defects.put(id, Defect { ..defect, wording })
  wording.definitions
}

// Returns what she has typed, to be published or tried as a draft.
pub fn next_wording(
  defect: Defect,
  change: Edit<Definitions>,
  author_id: Str,
  written: Moment,
) -> Wording {
  if defect.draft is not none {
    fail calls.invalid("A draft of this defect is on trial. Adopt it or drop it first.")
  }

  current = defect.wording
  definitions = change.over(current.definitions)
  blanks.check_definitions(definitions, saved: current.definitions)
  check_differs(definitions, current)
  Wording {
    number: current.number + 1,
    serial: max(current.serial, defect.last_draft) + 1,
    definitions,
    author_id,
    written,
  }
}

pub fn check_differs(definitions: Definitions, current: Wording) {
  if reading.is_same_wording(definitions, current.definitions) {
    fail calls.invalid(
      "That's the same wording. Change a definition before you have it tried again."
    )
  }
}
