// A trial is an example under its defect's current wording. Nothing here looks inside a vote, so
// anyone may know all of it.
import server/private_rows { Private }
import server/store
import ../share/grades { Panel }
import ./state { Defect, Example, ExampleIndexes, State, Vote }

pub type Examples = store.Table<Text, Example, store.InMemory, ExampleIndexes>

pub data Trial { id: Text, example: Example, defect: Defect }

// Returns none if the example is withdrawn or its defect is archived, which leaves it out of
// everything.
pub fn find(db: State, id: Str) -> Trial? {
  example = try db.examples.get(id)
  defect = try db.defects.get(example.defect_id)
  if example.is_withdrawn or defect.is_archived { none } else { Trial { id, example, defect } }
}

pub spec fn is_as_saved(db: State, trial: Trial) -> Bool {
  identical(db.examples.row(trial.id), some(trial.example))
    and identical(db.defects.row(trial.example.defect_id), some(trial.defect))
    and not trial.example.is_withdrawn
    and not trial.defect.is_archived
}

pub spec fn is_closed(trial: Trial) -> Bool {
  trial.example.closed_under == trial.defect.wording.serial
}

// Returns every trial, oldest first.
pub fn all(db: State) -> List<Trial> { db.examples.all().keys().filter_map(id => find(db, id)) }

// Returns a defect's trials, oldest first.
pub fn of_defect(db: State, defect_id: Str) -> List<Trial> {
  claim every trial in result {
    is_as_saved(db, trial) and trial.example.defect_id == defect_id
  }

  claim every id: Text {
    if is_current_example(db, defect_id, id) {
      any trial in result { trial.id == id }
    }
  }

  claim result.all_distinct(trial => trial.id)

  ids = db.examples.all_with_key(it => it.defect, defect_id).keys()
  prove every id: Text {
    ids.has(id) == (db.examples.row(id)?.defect_id == some(defect_id))
  }

  prove ids.all_distinct(id => id)
  ids.filter_map(id => find(db, id))
}

// It's an example of that defect, which is in the guide, and it hasn't been withdrawn.
pub spec fn is_current_example(db: State, defect_id: Text, id: Text) -> Bool {
  db.examples.row(id) is some(example)
    and example.defect_id == defect_id
    and not example.is_withdrawn
    and db.defects.row(defect_id)?.is_archived == some(false)
}

pub fn Trial.serial(self) -> Int { @defect.wording.serial }

pub fn Trial.is_open(self) -> Bool { @example.closed_under != @serial() }

pub fn Trial.vote_count(self, db: State) -> Int { db.votes.count_under((@id, @serial())) }

pub fn Trial.has_vote_by(self, db: State, user_id: Str) -> Bool {
  db.votes.has((@id, @serial(), user_id))
}

// Returns an example's votes under one wording, still sealed.
pub fn rows_under(
  db: State,
  example_id: Str,
  serial: Int,
) -> List<((Text, Int, Text), Private<Vote>)> {
  claim result.size == db.votes.count_in(:under((example_id, serial)))
  claim every row in result {
    row.0.0 == example_id
      and row.0.1 == serial
      and identical(db.votes.row((example_id, serial, row.0.2)), some(row.1))
  }

  claim every grader_id: Text {
    if db.votes.row((example_id, serial, grader_id)) is some(stored) {
      any row in result { row.0.2 == grader_id and identical(row.1, stored) }
    }
  }

  claim result.strictly_sorted((a, b) => a.0.2 < b.0.2)

  db.votes.all().under((example_id, serial)).to_list()
}

// Whether the votes agree makes no difference. If it did, an example that stayed open would tell
// everyone that they don't.
pub fn Trial.close_if_full(self, edit db: State) {
  if @is_open() and @vote_count(db) >= @defect.panel { db.examples.put(@id, @closed_example()) }
}

// Returns a defect's open examples that already have enough votes for this panel.
pub fn full_at(db: State, defect_id: Str, panel: Panel) -> List<Trial> {
  claim identical(result, of_defect(db, defect_id).filter(trial => fills(db, trial.id, panel)))
  claim every trial in result {
    is_as_saved(db, trial) and trial.example.defect_id == defect_id and fills(db, trial.id, panel)
  }

  claim every id: Text {
    if is_current_example(db, defect_id, id) and fills(db, id, panel) {
      any trial in result { trial.id == id }
    }
  }

  of_defect(db, defect_id).filter(trial => trial.is_open() and trial.vote_count(db) >= panel)
}

pub spec fn fills(db: State, id: Text, panel: Int) -> Bool {
  db.examples.row(id) is some(example)
    and db.defects.row(example.defect_id) is some(defect)
    and example.closed_under != defect.wording.serial
    and db.votes.count_in(:under((id, defect.wording.serial))) >= panel
}

// This is given no votes, so it closes the same examples whatever their grades are.
pub fn close_all(edit examples: Examples, full: [Trial]) {
  for done, trial in full {
    invariant every key: Text {
      if any it in full[..done] { it.id == key } {
        any it in full[..done] {
          it.id == key and identical(examples.row(key), some(it.closed_example()))
        }
      } else {
        identical(examples.row(key), (old examples).row(key))
      }
    }

    examples.put(trial.id, trial.closed_example())
  }
}

fn Trial.closed_example(self) -> Example { Example { ..@example, closed_under: @serial() } }
