// A trial is an example under its defect's current wording. Nothing here looks inside a vote, so
// anyone may know all of it.
import ./state { Defect, Example, State }

pub data Trial { id: Text, example: Example, defect: Defect }

// Returns none if the example is withdrawn or its defect is archived, which leaves it out of
// everything.
pub fn find(db: State, id: Str) -> Trial? {
  example = try db.examples.get(id)
  defect = try db.defects.get(example.defect_id)
  if example.is_withdrawn or defect.is_archived { none } else { Trial { id, example, defect } }
}

pub spec fn is_as_saved(db: State, trial: Trial) -> Bool {
  identical(db.examples.row(trial.id), some(trial.example))
    and identical(db.defects.row(trial.example.defect_id), some(trial.defect))
    and not trial.example.is_withdrawn
    and not trial.defect.is_archived
}

pub spec fn is_closed(trial: Trial) -> Bool {
  trial.example.closed_under == trial.defect.wording.number
}

// Returns every trial, oldest first.
pub fn all(db: State) -> List<Trial> { db.examples.all().keys().filter_map(id => find(db, id)) }

// Returns a defect's trials, oldest first.
pub fn of_defect(db: State, defect_id: Str) -> List<Trial> {
  claim every trial in result {
    is_as_saved(db, trial) and trial.example.defect_id == defect_id
  }

  claim every id: Text {
    if is_current_example(db, defect_id, id) {
      any trial in result { trial.id == id }
    }
  }

  claim result.all_distinct(trial => trial.id)

  ids = db.examples.all_with_key(it => it.defect, defect_id).keys()
  prove every id: Text {
    ids.has(id) == (db.examples.row(id)?.defect_id == some(defect_id))
  }

  prove ids.all_distinct(id => id)
  ids.filter_map(id => find(db, id))
}

// It's an example of that defect, which is in the guide, and it hasn't been withdrawn.
pub spec fn is_current_example(db: State, defect_id: Text, id: Text) -> Bool {
  db.examples.row(id) is some(example)
    and example.defect_id == defect_id
    and not example.is_withdrawn
    and db.defects.row(defect_id)?.is_archived == some(false)
}

pub fn Trial.wording_number(self) -> Int { @defect.wording.number }

pub fn Trial.is_open(self) -> Bool { @example.closed_under != @wording_number() }

pub fn Trial.vote_count(self, db: State) -> Int { db.votes.count_under((@id, @wording_number())) }

pub fn Trial.has_vote_by(self, db: State, user_id: Str) -> Bool {
  db.votes.has((@id, @wording_number(), user_id))
}

// Whether the votes agree makes no difference. If it did, an example that stayed open would tell
// everyone that they don't.
pub fn Trial.close_if_full(self, edit db: State) {
  if @is_open() and @vote_count(db) >= @defect.panel {
    db.examples.put(@id, Example { ..@example, closed_under: @wording_number() })
  }
}

pub fn close_all_full(edit db: State, defect_id: Str) {
  claim every id: Text {
    if (old db).examples.row(id)?.defect_id == some(defect_id) { not is_overdue(db, id) }
  }

  spec start = db
  ids = db.examples.all_with_key(it => it.defect, defect_id).keys()
  for done, id in ids {
    invariant every i in 0..done { not is_overdue(db, ids[i]) }
    invariant every key: Text {
      is_unchanged_or_closed(start, defect_id, key, db.examples.row(key))
    }

    if find(db, id) is some(trial) { trial.close_if_full(edit db) }
  }
}

// Its panel is full, and yet it's open.
spec fn is_overdue(db: State, id: Text) -> Bool {
  db.examples.row(id) is some(example)
    and db.defects.row(example.defect_id) is some(defect)
    and not example.is_withdrawn
    and not defect.is_archived
    and example.closed_under != defect.wording.number
    and db.votes.count_in(:under((id, defect.wording.number))) >= defect.panel
}

// This is all that the loop above does to an example, which the proofs of `State.rules` rely on.
spec fn is_unchanged_or_closed(start: State, defect_id: Text, id: Text, now: Example?) -> Bool {
  identical(now, start.examples.row(id))
    or (start.examples.row(id) is some(example)
      and start.defects.row(example.defect_id) is some(defect)
      and start.votes.count_in(:under((id, defect.wording.number))) >= defect.panel
      and example.defect_id == defect_id
      and identical(now, some(Example { ..example, closed_under: defect.wording.number })))
}
