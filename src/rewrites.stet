// Rewriting a defect's definitions.
import calls { Edit }
import server/backend { Staff, Tx }
import ../share/grades { Definitions }
import ./access
import ./reading
import ./state { Defect, State, Wording }

// The new serial is all that it takes to reopen the defect's examples.
export mutation publish(
  _chief: Staff,
  edit db: State,
  edit tx: Tx,
  id: Text,
  change: Edit<Definitions>,
) -> Definitions {
  defect = access.defect(db, id)
  current = defect.wording
  definitions = change.over(current.definitions)
  if reading.is_same_wording(definitions, current.definitions) {
    fail calls.invalid(
      "That's the same wording. Change a definition before you have it tried again."
    )
  }

  wording = Wording {
    number: current.number + 1,
    serial: current.serial + 1,
    definitions,
    author_id: tx.user_id,
    written: tx.now,
  }

  db.past_wordings.insert((id, current.number), current)
  db.defects.put(id, Defect { ..defect, wording })
  definitions
}
