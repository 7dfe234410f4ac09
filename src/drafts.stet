// Trying new definitions beside the guide's, before they go into it.
import calls { Edit, Seen }
import server/backend { Staff, Tx, User }
import ../share/grades { Definitions }
import ./access
import ./guide
import ./rewrites
import ./secrecy { may_see }
import ./state { Defect, State, Wording }

// A draft never changes, and a later one has another serial even if it has the same words.
pub data DraftId { defect_id: Text, serial: Int }

// Returns the defect's draft, if it has one.
export query on_trial(_user: User, db: State, defect_id: Text) -> DraftId? {
  DraftId { defect_id, serial: try access.defect(db, defect_id).draft?.serial }
}

export mutation start(
  _chief: Staff,
  edit db: State,
  edit tx: Tx,
  id: Text,
  change: Edit<Definitions>,
) -> Definitions {
  claim guide.has_same_sources(old db, db)

  defect = access.defect(db, id)
  draft = rewrites.next_wording(defect, change, tx.user_id, tx.now)
  db.defects.put(id, Defect { ..defect, draft, last_draft: draft.serial })
  draft.definitions
}

// The wording has the draft's serial, so each example's round under the draft is now its round
// under the wording, whether it's closed, partly graded or not begun.
export mutation adopt(_chief: Staff, edit db: State, edit tx: Tx, seen: Seen<DraftId>) {
  claim if succeeds {
    saved_draft(old db, seen.value) is some(tried)
      and db.defects.row(seen.value.defect_id) is some(saved)
      and saved.draft is none
      and saved.wording == Wording { ..tried, number: saved.wording.number, written: tx.now }
  }

  claim identical(db.votes, (old db).votes) and identical(db.examples, (old db).examples)
  claim if succeeds { hides_open_rounds(old db, db, seen.value) }

  DraftId { defect_id, serial } = seen.value
  defect = access.defect(db, defect_id)
  (current, draft) = (defect.wording, access.draft(defect, serial))
  rewrites.check_differs(draft.definitions, current)  // A later release may read them alike.
  wording = Wording { ..draft, number: current.number + 1, written: tx.now }
  db.past_wordings.insert((defect_id, current.number), current)
  db.defects.put(defect_id, Defect { ..defect, wording, draft: none })
}

// Its votes stay, since they're final, but nothing opens them again.
export mutation drop(_chief: Staff, edit db: State, seen: Seen<DraftId>) {
  claim succeeds == (saved_draft(old db, seen.value) is not none)
  claim guide.has_same_sources(old db, db)
  claim reveals_nothing(old db, db)
  claim if succeeds { is_hidden_from_all(db, seen.value) }

  DraftId { defect_id, serial } = seen.value
  defect = access.defect(db, defect_id)
  db.dropped_drafts.insert((defect_id, serial), access.draft(defect, serial))
  db.defects.put(defect_id, Defect { ..defect, draft: none })
}

// This is none unless that draft is on trial, and its defect is in the guide.
spec fn saved_draft(db: State, id: DraftId) -> Wording? {
  defect = try db.defects.row(id.defect_id)
  if not defect.is_archived and defect.draft?.serial == some(id.serial) {
    defect.draft
  } else {
    none
  }
}

// Nobody may see a vote afterwards that she couldn't before.
spec fn reveals_nothing(before: State, after: State) -> Bool {
  every user_id: Text {
    every round: (Text, Int) {
      if may_see(after, user_id, round.0, round.1) { may_see(before, user_id, round.0, round.1) }
    }
  }
}

// If an example was open under that draft, only that round's graders may see any of its votes.
spec fn hides_open_rounds(before: State, after: State, id: DraftId) -> Bool {
  every user_id: Text {
    every example_id: Text {
      if before.examples.row(example_id) is some(example)
          and example.defect_id == id.defect_id
          and example.closed_under < id.serial
          and before.votes.row((example_id, id.serial, user_id)) is none {
        every serial: Int { not may_see(after, user_id, example_id, serial) }
      }
    }
  }
}

spec fn is_hidden_from_all(db: State, id: DraftId) -> Bool {
  every user_id: Text {
    every example_id: Text {
      if db.examples.row(example_id)?.defect_id == some(id.defect_id) {
        not may_see(db, user_id, example_id, id.serial)
      }
    }
  }
}
