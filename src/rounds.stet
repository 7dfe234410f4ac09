// A round is the grading of one example under its defect's current wording, or under its draft.
// Nothing here looks inside a vote, so anyone may know all of it.
import server/private_rows { Private }
import server/store
import ../share/grades { Panel }
import ./state { Defect, Example, ExampleIndexes, State, Vote, Wording }

pub type Examples = store.Table<Text, Example, store.InMemory, ExampleIndexes>

// Only `Round.latest` gives one that's under a draft.
pub data Round { example_id: Text, example: Example, defect: Defect, is_draft: Bool = false }

// Returns none if the example is withdrawn or its defect is archived, which leaves it out of
// everything.
pub fn find(db: State, id: Str) -> Round? {
  example = try db.examples.get(id)
  defect = try db.defects.get(example.defect_id)
  if example.is_withdrawn or defect.is_archived {
    none
  } else {
    Round { example_id: id, example, defect }
  }
}

// It's made of the saved rows, and is under the current wording.
pub spec fn is_as_saved(db: State, round: Round) -> Bool {
  identical(db.examples.row(round.example_id), some(round.example))
    and identical(db.defects.row(round.example.defect_id), some(round.defect))
    and not round.example.is_withdrawn
    and not round.defect.is_archived
    and not round.is_draft
}

pub spec fn is_closed(round: Round) -> Bool {
  round.example.closed_under >= round.defect.wording.serial
}

// Returns every round, oldest first.
pub fn all(db: State) -> List<Round> {
  claim every round in result { is_as_saved(db, round) }
  claim every id: Text {
    if db.examples.row(id) is some(example) and is_current_example(db, example.defect_id, id) {
      any round in result { round.example_id == id }
    }
  }

  claim result.all_distinct(round => round.example_id)

  db.examples.all().keys().filter_map(id => find(db, id))
}

// The same, with each example that has joined a draft under that draft.
pub fn all_latest(db: State) -> List<Round> {
  db.examples.all().keys().filter_map(id => some((try find(db, id)).latest()))
}

// Returns a defect's rounds, oldest first.
pub fn of_defect(db: State, defect_id: Str) -> List<Round> {
  claim every round in result {
    is_as_saved(db, round) and round.example.defect_id == defect_id
  }

  claim every id: Text {
    if is_current_example(db, defect_id, id) {
      any round in result { round.example_id == id }
    }
  }

  claim result.all_distinct(round => round.example_id)

  ids = db.examples.all_with_key(it => it.defect, defect_id).keys()
  prove every id: Text {
    ids.has(id) == (db.examples.row(id)?.defect_id == some(defect_id))
  }

  prove ids.all_distinct(id => id)
  ids.filter_map(id => find(db, id))
}

// It's an example of that defect, which is in the guide, and it hasn't been withdrawn.
pub spec fn is_current_example(db: State, defect_id: Text, id: Text) -> Bool {
  db.examples.row(id) is some(example)
    and example.defect_id == defect_id
    and not example.is_withdrawn
    and db.defects.row(defect_id)?.is_archived == some(false)
}

// An example joins its defect's draft once it has closed under the current wording.
pub fn Round.has_joined_draft(self) -> Bool {
  @defect.draft is not none and @example.closed_under >= @defect.wording.serial
}

// Returns its round under the draft if it has joined one. No other round of it can be open.
pub fn Round.latest(take self) -> Round {
  is_draft = @has_joined_draft()
  Round { ..self, is_draft }
}

pub fn Round.wording(self) -> read Wording {
  if @is_draft and @defect.draft is some(draft) { draft } else { @defect.wording }
}

pub fn Round.serial(self) -> Int { @wording().serial }

pub fn Round.is_earlier_wording(self, db: State, serial: Int) -> Bool {
  serial < @defect.wording.serial and not db.dropped_drafts.has((@example.defect_id, serial))
}

pub fn Round.is_open(self) -> Bool { @example.closed_under < @serial() }

pub fn Round.vote_count(self, db: State) -> Int { db.votes.count_under((@example_id, @serial())) }

pub fn Round.has_vote_by(self, db: State, user_id: Str) -> Bool {
  db.votes.has((@example_id, @serial(), user_id))
}

// Returns an example's votes under one wording or draft, still sealed.
pub fn rows_under(
  db: State,
  example_id: Str,
  serial: Int,
) -> List<((Text, Int, Text), Private<Vote>)> {
  claim result.size == db.votes.count_in(:under((example_id, serial)))
  claim every row in result {
    row.0.0 == example_id
      and row.0.1 == serial
      and identical(db.votes.row((example_id, serial, row.0.2)), some(row.1))
  }

  claim every grader_id: Text {
    if db.votes.row((example_id, serial, grader_id)) is some(stored) {
      any row in result { row.0.2 == grader_id and identical(row.1, stored) }
    }
  }

  claim result.strictly_sorted((a, b) => a.0.2 < b.0.2)

  db.votes.all().under((example_id, serial)).to_list()
}

// Whether the votes agree makes no difference. If it did, an example that stayed open would tell
// everyone that they don't.
pub fn Round.close_if_full(self, edit db: State) {
  if @would_close(db, @defect.panel) { db.examples.put(@example_id, @closed_example()) }
}

// Returns a defect's open rounds that already have enough votes for this panel.
pub fn full_at(db: State, defect_id: Str, panel: Panel) -> List<Round> {
  claim identical(
    result,
    of_defect(db, defect_id)
      .filter(round => fills(db, round.example_id, panel))
      .map(it => it.latest()),
  )
  claim every round in result {
    is_as_saved(db, Round { ..round, is_draft: false })
      and round.is_draft == round.has_joined_draft()
      and round.example.defect_id == defect_id
      and fills(db, round.example_id, panel)
  }

  claim every id: Text {
    if is_current_example(db, defect_id, id) and fills(db, id, panel) {
      any round in result { round.example_id == id }
    }
  }

  full = of_defect(db, defect_id).filter(round => round.latest().would_close(db, panel))
  full.map(round => round.latest())
}

fn Round.would_close(self, db: State, panel: Int) -> Bool {
  @is_open() and @vote_count(db) >= panel
}

pub spec fn fills(db: State, id: Text, panel: Int) -> Bool {
  db.examples.row(id) is some(example)
    and db.defects.row(example.defect_id) is some(defect)
    and if example.closed_under < defect.wording.serial {
      db.votes.count_in(:under((id, defect.wording.serial))) >= panel
    } else {
      defect.draft is some(draft)
        and example.closed_under < draft.serial
        and db.votes.count_in(:under((id, draft.serial))) >= panel
    }
}

// `closed` is that defect's example with its open round closed, and the round fills this panel.
pub spec fn is_closing(db: State, defect_id: Text, id: Text, closed: Example, panel: Int) -> Bool {
  example = db.examples.row(id) else return false
  defect = db.defects.row(defect_id) else return false
  serial = closed.closed_under
  example.defect_id == defect_id
    and identical(closed, Example { ..example, closed_under: serial })
    and example.closed_under < serial
    and db.votes.count_in(:under((id, serial))) >= panel
    and if example.closed_under < defect.wording.serial {
      serial == defect.wording.serial
    } else {
      defect.draft?.serial == some(serial)
    }
}

// This is given no votes, so it closes the same examples whatever their grades are.
pub fn close_all(edit examples: Examples, full: [Round]) {
  for done, round in full {
    invariant every key: Text {
      if any it in full[..done] { it.example_id == key } {
        any it in full[..done] {
          it.example_id == key and identical(examples.row(key), some(it.closed_example()))
        }
      } else {
        identical(examples.row(key), (old examples).row(key))
      }
    }

    examples.put(round.example_id, round.closed_example())
  }
}

pub fn Round.closed_example(self) -> Example { Example { ..@example, closed_under: @serial() } }
