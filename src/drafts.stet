// Trying new definitions beside the guide's, before they go into it.
import calls { Edit, Seen }
import server/backend { Staff, Tx, User }
import ../share/grades { Definitions }
import ./access
import ./rewrites
import ./state { Defect, State, Wording }

// A draft never changes, and a later one has another serial even if it has the same words.
pub data DraftId { defect_id: Text, serial: Int }

// Returns the defect's draft, if it has one.
export query on_trial(_user: User, db: State, defect_id: Text) -> DraftId? {
  DraftId { defect_id, serial: try access.defect(db, defect_id).draft?.serial }
}

export mutation start(
  _chief: Staff,
  edit db: State,
  edit tx: Tx,
  id: Text,
  change: Edit<Definitions>,
) -> Definitions {
  defect = access.defect(db, id)
  draft = rewrites.next_wording(defect, change, tx.user_id, tx.now)
  db.defects.put(id, Defect { ..defect, draft, last_draft: draft.serial })
  draft.definitions
}

// The wording has the draft's serial, so each example's round under the draft is now its round
// under the wording, whether it's closed, partly graded or not begun.
export mutation adopt(_chief: Staff, edit db: State, edit tx: Tx, seen: Seen<DraftId>) {
  DraftId { defect_id, serial } = seen.value
  defect = access.defect(db, defect_id)
  (current, draft) = (defect.wording, access.draft(defect, serial))
  rewrites.check_differs(draft.definitions, current)  // A later release may read them alike.
  wording = Wording { ..draft, number: current.number + 1, written: tx.now }
  db.past_wordings.insert((defect_id, current.number), current)
  db.defects.put(defect_id, Defect { ..defect, wording, draft: none })
}

// Its votes stay, since they're final, but nothing opens them again.
export mutation drop(_chief: Staff, edit db: State, seen: Seen<DraftId>) {
  DraftId { defect_id, serial } = seen.value
  defect = access.defect(db, defect_id)
  db.dropped_drafts.insert((defect_id, serial), access.draft(defect, serial))
  db.defects.put(defect_id, Defect { ..defect, draft: none })
}
