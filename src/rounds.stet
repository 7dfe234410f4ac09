// A round is the grading of one example under its defect's current wording, or under its draft.
// Nothing here looks inside a vote, so anyone may know all of it.
import server/private_rows { Private }
import server/store
import ../share/grades { Panel }
import ./state { Defect, Example, ExampleIndexes, State, Vote, Wording }

pub type Examples = store.Table<Text, Example, store.InMemory, ExampleIndexes>

pub type Words = current_wording | draft

// A function that takes a Round works on either kind. One that needs a certain kind takes a
// CurrentRound or a DraftRound.
pub data Round { example_id: Text, example: Example, defect: Defect, under: Words }
  where under is :current_wording or has_joined_draft(example, defect)

pub type CurrentRound = Round where it.under is :current_wording
pub type DraftRound = Round where it.under is :draft

// An example joins its defect's draft once it has closed under the current wording.
fn has_joined_draft(example: Example, defect: Defect) -> Bool {
  defect.draft is not none and example.closed_under >= defect.wording.serial
}

// Returns none if the example is withdrawn or its defect is archived, which leaves it out of
// everything.
pub fn find(db: State, id: Str) -> CurrentRound? {
  example = try db.examples.get(id)
  defect = try db.defects.get(example.defect_id)
  if example.is_withdrawn or defect.is_archived { return none }
  Round { example_id: id, example, defect, under: :current_wording }
}

// It's made of the saved rows, and isn't withdrawn or archived.
pub spec fn is_as_saved(db: State, round: Round) -> Bool {
  identical(db.examples.row(round.example_id), some(round.example))
    and identical(db.defects.row(round.example.defect_id), some(round.defect))
    and not round.example.is_withdrawn
    and not round.defect.is_archived
}

// The serial that its votes are filed under.
pub spec fn serial_of(round: Round) -> Int {
  match (round.under, round.defect.draft) {
    (:draft, some(draft)) => draft.serial
    else => round.defect.wording.serial
  }
}

pub spec fn is_closed(round: CurrentRound) -> Bool {
  round.example.closed_under >= round.defect.wording.serial
}

// Returns one for each example, oldest first.
pub fn all(db: State) -> List<CurrentRound> {
  claim every round in result { is_as_saved(db, round) }
  claim every id: Text {
    if db.examples.row(id) is some(example) and is_current_example(db, example.defect_id, id) {
      any round in result { round.example_id == id }
    }
  }

  claim result.all_distinct(round => round.example_id)

  db.examples.all().keys().filter_map(id => find(db, id))
}

// The same, with each example that has joined a draft under that draft.
pub fn all_latest(db: State) -> List<Round> {
  db.examples.all().keys().filter_map(id => some(latest(try find(db, id))))
}

// Returns one for each of a defect's examples, oldest first.
pub fn of_defect(db: State, defect_id: Str) -> List<CurrentRound> {
  claim every round in result {
    is_as_saved(db, round) and round.example.defect_id == defect_id
  }

  claim every id: Text {
    if is_current_example(db, defect_id, id) {
      any round in result { round.example_id == id }
    }
  }

  claim result.all_distinct(round => round.example_id)

  ids = db.examples.all_with_key(it => it.defect, defect_id).keys()
  prove every id: Text {
    ids.has(id) == (db.examples.row(id)?.defect_id == some(defect_id))
  }

  prove ids.all_distinct(id => id)
  ids.filter_map(id => find(db, id))
}

// It's an example of that defect, which is in the guide, and it hasn't been withdrawn.
pub spec fn is_current_example(db: State, defect_id: Text, id: Text) -> Bool {
  db.examples.row(id) is some(example)
    and example.defect_id == defect_id
    and not example.is_withdrawn
    and db.defects.row(defect_id)?.is_archived == some(false)
}

// Returns the same example's round under the draft, if it has joined one.
pub fn under_draft(take round: CurrentRound) -> DraftRound? {
  if not has_joined_draft(round.example, round.defect) { return none }
  Round { ..round, under: :draft }
}

// Returns that one, or else the one that it's given. No other round of the example can be open.
pub fn latest(take round: CurrentRound) -> Round {
  under: Words = if has_joined_draft(round.example, round.defect) {
    :draft
  } else {
    :current_wording
  }

  Round { ..round, under }
}

pub fn Round.wording(self) -> read Wording {
  if @under is :draft and @defect.draft is some(draft) { draft } else { @defect.wording }
}

pub fn Round.serial(self) -> Int { @wording().serial }

pub fn Round.is_earlier_wording(self, db: State, serial: Int) -> Bool {
  serial < @defect.wording.serial and not db.dropped_drafts.has((@example.defect_id, serial))
}

pub fn Round.is_open(self) -> Bool { @example.closed_under < @serial() }

pub fn Round.vote_count(self, db: State) -> Int { db.votes.count_under((@example_id, @serial())) }

pub fn Round.has_vote_by(self, db: State, user_id: Str) -> Bool {
  db.votes.has((@example_id, @serial(), user_id))
}

// Returns an example's votes under one wording or draft, still sealed.
pub fn rows_under(
  db: State,
  example_id: Str,
  serial: Int,
) -> List<((Text, Int, Text), Private<Vote>)> {
  claim result.size == db.votes.count_in(:under((example_id, serial)))
  claim every row in result {
    row.0.0 == example_id
      and row.0.1 == serial
      and identical(db.votes.row((example_id, serial, row.0.2)), some(row.1))
  }

  claim every grader_id: Text {
    if db.votes.row((example_id, serial, grader_id)) is some(stored) {
      any row in result { row.0.2 == grader_id and identical(row.1, stored) }
    }
  }

  claim result.strictly_sorted((a, b) => a.0.2 < b.0.2)

  db.votes.all().under((example_id, serial)).to_list()
}

// Whether the votes agree makes no difference. If it did, an example that stayed open would tell
// everyone that they don't.
pub fn Round.close_if_full(self, edit db: State) {
  if @would_close(db, @defect.panel) { db.examples.put(@example_id, @closed_example()) }
}

// Returns a defect's open rounds that already have enough votes for this panel.
pub fn full_at(db: State, defect_id: Str, panel: Panel) -> List<Round> {
  claim identical(
    result,
    of_defect(db, defect_id)
      .filter(round => fills(db, round.example_id, panel))
      .map(it => latest(it)),
  )
  claim every round in result {
    is_as_saved(db, round)
      and (round.under is :draft) == has_joined_draft(round.example, round.defect)
      and round.example.defect_id == defect_id
      and fills(db, round.example_id, panel)
  }

  claim every id: Text {
    if is_current_example(db, defect_id, id) and fills(db, id, panel) {
      any round in result { round.example_id == id }
    }
  }

  full = of_defect(db, defect_id).filter(round => latest(round).would_close(db, panel))
  full.map(round => latest(round))
}

fn Round.would_close(self, db: State, panel: Int) -> Bool {
  @is_open() and @vote_count(db) >= panel
}

pub spec fn fills(db: State, id: Text, panel: Int) -> Bool {
  db.examples.row(id) is some(example)
    and db.defects.row(example.defect_id) is some(defect)
    and if example.closed_under < defect.wording.serial {
      db.votes.count_in(:under((id, defect.wording.serial))) >= panel
    } else {
      defect.draft is some(draft)
        and example.closed_under < draft.serial
        and db.votes.count_in(:under((id, draft.serial))) >= panel
    }
}

// `closed` is that defect's example with its open round closed, and the round fills this panel.
pub spec fn is_closing(db: State, defect_id: Text, id: Text, closed: Example, panel: Int) -> Bool {
  example = db.examples.row(id) else return false
  defect = db.defects.row(defect_id) else return false
  serial = closed.closed_under
  example.defect_id == defect_id
    and identical(closed, Example { ..example, closed_under: serial })
    and example.closed_under < serial
    and db.votes.count_in(:under((id, serial))) >= panel
    and if example.closed_under < defect.wording.serial {
      serial == defect.wording.serial
    } else {
      defect.draft?.serial == some(serial)
    }
}

// This is given no votes, so it closes the same examples whatever their grades are.
pub fn close_all(edit examples: Examples, full: [Round]) {
  for done, round in full {
    invariant every key: Text {
      if any it in full[..done] { it.example_id == key } {
        any it in full[..done] {
          it.example_id == key and identical(examples.row(key), some(it.closed_example()))
        }
      } else {
        identical(examples.row(key), (old examples).row(key))
      }
    }

    examples.put(round.example_id, round.closed_example())
  }
}

pub fn Round.closed_example(self) -> Example { Example { ..@example, closed_under: @serial() } }
