// The invented examples that inspectors write.
import fields
import server/backend { Tx, User }
import ../share/grades { Grade, agreed_grade }
import ./access
import ./blanks
import ./grading { Question }
import ./results { Results, ShownVote }
import ./state { Example, State }
import ./rounds { DraftRound, Round }

pub type ExampleText = state.ExampleText

// An open example is `to_grade` for those who may grade it, and `waiting` for everyone else.
pub type Status = to_grade | waiting | illustration | disputed

// An example as a list shows it to one inspector. `grades` is empty while they're hidden from her.
pub data Summary {
  key id: Text,
  text: Text,
  defect_id: Text,
  defect: Text,
  status: Status,
  is_mine: Bool,
  grade_count: Int,
  panel: Int,
  grades: List<Grade>,

  // Whether the status and the grades are those of its round under a draft.
  is_draft: Bool,
}

pub Summary is fields.Fields

pub fn summary_of(db: State, user: User, round: Round) -> Summary {
  // Not even an open example's status tells her anything before she has graded it.
  claim if rounds.is_as_saved(db, round)
      and round.example.closed_under < rounds.serial_of(round)
      and db.votes.row((round.example_id, rounds.serial_of(round), user.id)) is none {
    result.grades.is_empty() and result.status is :to_grade | :waiting
  }

  grades = results.visible_grades(db, user, round.example_id, round.serial())
  Summary {
    id: round.example_id,
    text: round.example.text,
    defect_id: round.example.defect_id,
    defect: round.defect.name,
    status: status_of(db, user, round, grades),
    is_mine: access.is_author(user, round.example),
    grade_count: round.vote_count(db),
    panel: round.defect.panel,
    grades,
    is_draft: round.under is :draft,
  }
}

fn status_of(db: State, user: User, round: Round, given: [Grade]) -> Status {
  if access.grading_refusal(db, user, round) is none { return :to_grade }
  if round.is_open() { return :waiting }
  if agreed_grade(given) is none { :disputed } else { :illustration }
}

// Returns every example, newest first.
export query list(user: User, db: State) -> List<Summary> {
  rounds.all(db).reversed().map(round => summary_of(db, user, round))
}

// Returns a defect's examples, newest first.
export query of_defect(user: User, db: State, defect_id: Text) -> List<Summary> {
  rounds.of_defect(db, defect_id).reversed().map(round => summary_of(db, user, round))
}

// An example as its own screen shows it to one inspector.
pub data Detail {
  summary: Summary,
  question: Question,
  results: Results?,
  draft: DraftDetail?,
  may_correct: Bool,
  may_withdraw: Bool,
}

export query one(user: User, db: State, id: Text) -> Detail {
  round = access.current_round(db, id)
  Detail {
    summary: summary_of(db, user, round),
    question: grading.question_for(round),
    results: results.in_full(db, user, round),
    draft: rounds.under_draft(round).map(drafted => draft_detail(db, user, drafted)),
    may_correct: access.amendment_refusal(db, user, round, :correct) is none,
    may_withdraw: access.amendment_refusal(db, user, round, :withdraw) is none,
  }
}

// An example under a draft, with nothing of how it was graded before. `votes` is empty while
// they're hidden from her.
pub data DraftDetail { summary: Summary, question: Question, votes: List<ShownVote> }

export query under_draft(user: User, db: State, id: Text) -> DraftDetail {
  draft_detail(db, user, access.draft_round(access.current_round(db, id)))
}

pub fn draft_detail(db: State, user: User, round: DraftRound) -> DraftDetail {
  DraftDetail {
    summary: summary_of(db, user, round),
    question: grading.question_for(round),
    votes: results.shown_votes(db, user, round.example_id, round.serial()) else [],
  }
}

// Returns the new example's id.
export mutation add(
  user: User,
  edit db: State,
  edit tx: Tx,
  defect_id: Text,
  text: ExampleText,
) -> Text {
  _ = access.defect(db, defect_id)
  blanks.check_example(text)
  id = tx.new_id()
  db.examples.insert(id, Example { defect_id, author_id: user.id, text, written: tx.now })
  id
}
