// Giving a grade.
import calls { Seen }
import server/backend { User }
import server/private_rows { Private }
import ../share/grades { Definitions, Grade }
import ./access
import ./guide
import ./state { State, Vote, Wording }
import ./rounds { Round }

pub type Reason = state.Reason

// All that an inspector reads in order to grade an example.
pub data Question {
  example_id: Text,
  text: Text,
  wording_number: Int,
  definitions: Definitions,

  // This is none unless the definitions are a draft's.
  draft_serial: Int? = none,
}

pub fn question_for(round: Round) -> Question {
  Question {
    example_id: round.example_id,
    text: round.example.text,
    wording_number: round.defect.wording.number,
    definitions: round.wording().definitions,
    draft_serial: if round.under is :draft { round.serial() } else { none },
  }
}

// A grade is final, so it mustn't be attached to words that she hasn't read. `seen` is the question
// that was on her screen.
export mutation give(
  user: User,
  edit db: State,
  seen: Seen<Question>,
  grade: Grade,
  reason: Reason = "",
) {
  spec asked = seen.value
  spec key = (asked.example_id, wording_asked(old db, asked)?.serial else 0, user.id)
  claim succeeds == may_answer(old db, user.id, asked)
  claim if succeeds {
    db.votes.row(key) == some(Private(asked.example_id, Vote { grade, reason }))
  }

  claim db.votes.differs_only_at((old db).votes, key)
  claim if asked.draft_serial is not none { guide.has_same_sources(old db, db) }

  round = access.round_to_grade(db, user, seen.value.example_id, seen.value.draft_serial)
  seen.check_unchanged(
    question_for(round),
    message: "The example or its wording has changed. Read it again before you grade it.",
  )

  vote = Private(round.example_id, Vote { grade, reason })
  db.votes.insert((round.example_id, round.serial(), user.id), vote)
  round.close_if_full(edit db)
}

// It's an open round of a colleague's example that she hasn't graded, and its words and the wording
// or draft are still the ones that she read.
spec fn may_answer(db: State, user_id: Text, asked: Question) -> Bool {
  db.examples.row(asked.example_id) is some(example)
    and db.defects.row(example.defect_id) is some(defect)
    and wording_asked(db, asked) is some(wording)
    and not example.is_withdrawn
    and not defect.is_archived
    and example.author_id != user_id
    and example.closed_under < wording.serial
    and (asked.draft_serial is none or example.closed_under >= defect.wording.serial)
    and db.votes.row((asked.example_id, wording.serial, user_id)) is none
    and asked.text == example.text
    and asked.wording_number == defect.wording.number
    and asked.definitions == wording.definitions
}

spec fn wording_asked(db: State, asked: Question) -> Wording? {
  example = try db.examples.row(asked.example_id)
  defect = try db.defects.row(example.defect_id)
  if asked.draft_serial is none { return defect.wording }
  if defect.draft?.serial == asked.draft_serial { defect.draft } else { none }
}
