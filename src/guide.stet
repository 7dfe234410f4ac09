// The guide as inspectors read it.
import server/backend { User }
import ../share/grades { Definitions, Grade, Panel }
import ./access
import ./account
import ./reading
import ./results
import ./state { Defect, DefectName, Example, State }
import ./rounds { CurrentRound }

pub data Illustration { key example_id: Text, text: Text, grade: Grade, grade_count: Int }

// A defect, in its current wording.
pub data Entry {
  key id: Text,
  name: DefectName,
  panel: Panel,
  wording_number: Int,
  definitions: Definitions,
  illustrations: List<Illustration>,
}

// Returns the defects in the order of their names.
export query entries(user: User, db: State) -> List<Entry> {
  claim succeeds and every listed in result { is_true_entry(db, listed) }
  claim succeeds and every id: Text {
    if db.defects.row(id)?.is_archived == some(false) {
      any listed in result { listed.id == id }
    }
  }

  all_entries = access.defects(db).map(((id, defect)) => entry_for(db, user, id, defect))
  all_entries.sorted_by(it => reading.name_key(it.name))
}

export query entry(user: User, db: State, id: Text) -> Entry {
  claim succeeds == (db.defects.row(id)?.is_archived == some(false))
  claim if succeeds { result.id == id and is_true_entry(db, result) }

  entry_for(db, user, id, access.defect(db, id))
}

// It has the defect's current wording, and all of its illustrations and no others.
spec fn is_true_entry(db: State, shown: Entry) -> Bool {
  db.defects.row(shown.id) is some(defect)
    and not defect.is_archived
    and shown.name == defect.name
    and shown.panel == defect.panel
    and shown.wording_number == defect.wording.number
    and shown.definitions == defect.wording.definitions
    and (every it in shown.illustrations { is_true_illustration(db, shown.id, it) })
    and has_every_illustration(db, shown.id, shown.illustrations)
}

spec fn has_every_illustration(db: State, defect_id: Text, shown: [Illustration]) -> Bool {
  every example_id: Text {
    every grade: Grade {
      if illustrates(db, defect_id, example_id, grade) {
        any it in shown { it.example_id == example_id }
      }
    }
  }
}

spec fn is_true_illustration(db: State, defect_id: Text, shown: Illustration) -> Bool {
  illustrates(db, defect_id, shown.example_id, shown.grade)
    and db.examples.row(shown.example_id) is some(example)
    and shown.text == example.text
    and db.defects.row(defect_id) is some(defect)
    and shown.grade_count == db.votes.count_in(:under((shown.example_id, defect.wording.serial)))
}

spec fn illustrates(db: State, defect_id: Text, example_id: Text, grade: Grade) -> Bool {
  rounds.is_current_example(db, defect_id, example_id)
    and results.has_closed_in_agreement(db, example_id, grade)
}

// They agree on all that the guide is made from, and may differ in their drafts and those rounds.
pub spec fn has_same_sources(a: State, b: State) -> Bool {
  every id: Text { is_same_defect(a, b, id) and is_same_example(a, b, id) }
}

spec fn is_same_defect(a: State, b: State, id: Text) -> Bool {
  x = a.defects.row(id) else return b.defects.row(id) is none
  y = b.defects.row(id) else return false
  x.name == y.name
    and x.panel == y.panel
    and x.wording == y.wording
    and x.is_archived == y.is_archived
}

spec fn is_same_example(a: State, b: State, id: Text) -> Bool {
  x = a.examples.row(id) else return b.examples.row(id) is none
  y = b.examples.row(id) else return false
  serial = a.defects.row(x.defect_id)?.wording.serial else return x == y
  x == Example { ..y, closed_under: x.closed_under }
    and (x.closed_under >= serial) == (y.closed_under >= serial)
    and every grader_id: Text {
      identical(a.votes.row((id, serial, grader_id)), b.votes.row((id, serial, grader_id)))
    }
}

pub fn entry_for(db: State, user: User, id: Str, defect: Defect) -> Entry {
  claim result.id == id
  claim if identical(db.defects.row(id), some(defect)) and not defect.is_archived {
    is_true_entry(db, result)
  }

  Entry {
    id,
    name: defect.name,
    panel: defect.panel,
    wording_number: defect.wording.number,
    definitions: defect.wording.definitions,
    illustrations: illustrations_of(db, user, id),
  }
}

pub fn illustrations_of(db: State, user: User, defect_id: Str) -> List<Illustration> {
  claim every shown in result { is_true_illustration(db, defect_id, shown) }
  claim has_every_illustration(db, defect_id, result)

  // secrecy.stet's proof can follow this in two steps, but not as one `filter_map`.
  candidates = rounds.of_defect(db, defect_id).map(round => as_illustration(db, user, round))
  candidates.filter_map(candidate => candidate)
}

pub fn as_illustration(db: State, user: User, round: CurrentRound) -> Illustration? {
  claim if rounds.is_as_saved(db, round) {
    if result is some(shown) {
      shown.example_id == round.example_id
        and is_true_illustration(db, round.example.defect_id, shown)
    } else {
      every grade: Grade {
        not results.has_closed_in_agreement(db, round.example_id, grade)
      }
    }
  }

  grade = try results.illustrated_grade(db, user, round)
  Illustration {
    example_id: round.example_id,
    text: round.example.text,
    grade,
    grade_count: round.vote_count(db),
  }
}

// A dropped draft has the number that it would have got.
pub data Revision {
  key serial: Int,
  number: Int,
  is_dropped: Bool,
  definitions: Definitions,
  author: Text,
  written: Moment,
}

// Returns a defect's wordings and its dropped drafts, newest first.
export query history(_user: User, db: State, id: Text) -> List<Revision> {
  wordings = access.wordings(db, id, access.defect(db, id))
  dropped = db.dropped_drafts.all().under(id).values()
  (wordings + dropped).sorted_by(wording => -wording.serial).map(wording => Revision {
    serial: wording.serial,
    number: wording.number,
    is_dropped: db.dropped_drafts.has((id, wording.serial)),
    definitions: wording.definitions,
    author: account.name_of(db, wording.author_id),
    written: wording.written,
  })
}
