// The invented examples that inspectors write.
import fields
import server/backend { Tx, User }
import ../share/grades { Grade }
import ./access
import ./blanks
import ./grading { Question }
import ./results { Results, ShownVote }
import ./state { Example, State }
import ./trials { Trial }

pub type ExampleText = state.ExampleText

// An open example is `to_grade` for those who may grade it, and `waiting` for everyone else.
pub type Status = to_grade | waiting | illustration | disputed

// An example as a list shows it to one inspector. `grades` is empty while they're hidden from her.
pub data Summary {
  key id: Text,
  text: Text,
  defect_id: Text,
  defect: Text,
  status: Status,
  is_mine: Bool,
  grade_count: Int,
  panel: Int,
  grades: List<Grade>,

  // Whether the status and the grades are those of its round under a draft.
  is_draft: Bool,
}

pub Summary is fields.Fields

pub fn summary_of(db: State, user: User, trial: Trial) -> Summary {
  // Not even an open example's status tells her anything before she has graded it.
  claim if trials.is_as_saved(db, trial)
      and trial.example.closed_under < trial.defect.wording.serial
      and db.votes.row((trial.id, trial.defect.wording.serial, user.id)) is none {
    result.grades.is_empty() and result.status is :to_grade | :waiting
  }

  Summary {
    id: trial.id,
    text: trial.example.text,
    defect_id: trial.example.defect_id,
    defect: trial.defect.name,
    status: status_of(db, user, trial),
    is_mine: access.is_author(user, trial.example),
    grade_count: trial.vote_count(db),
    panel: trial.defect.panel,
    grades: results.visible_grades(db, user, trial),
    is_draft: trial.is_draft,
  }
}

fn status_of(db: State, user: User, trial: Trial) -> Status {
  if access.grading_refusal(db, user, trial) is none { return :to_grade }
  if trial.is_open() { return :waiting }
  if results.illustrated_grade(db, user, trial) is none { :disputed } else { :illustration }
}

// Returns every example, newest first.
export query list(user: User, db: State) -> List<Summary> {
  trials.all(db).reversed().map(trial => summary_of(db, user, trial))
}

// Returns a defect's examples, newest first.
export query of_defect(user: User, db: State, defect_id: Text) -> List<Summary> {
  trials.of_defect(db, defect_id).reversed().map(trial => summary_of(db, user, trial))
}

// An example as its own screen shows it to one inspector.
pub data Detail {
  summary: Summary,
  question: Question,
  results: Results?,
  draft: DraftRound?,
  may_correct: Bool,
  may_withdraw: Bool,
}

export query one(user: User, db: State, id: Text) -> Detail {
  trial = access.trial(db, id)
  Detail {
    summary: summary_of(db, user, trial),
    question: grading.question_for(trial),
    results: results.in_full(db, user, trial),
    draft: if trial.has_joined_draft() { draft_round(db, user, trial.latest()) } else { none },
    may_correct: access.amendment_refusal(db, user, trial, :correct) is none,
    may_withdraw: access.amendment_refusal(db, user, trial, :withdraw) is none,
  }
}

// An example under a draft, with nothing of how it was graded before. `votes` is empty while
// they're hidden from her.
pub data DraftRound { summary: Summary, question: Question, votes: List<ShownVote> }

export query under_draft(user: User, db: State, id: Text) -> DraftRound {
  draft_round(db, user, access.under_draft(access.trial(db, id)))
}

pub fn draft_round(db: State, user: User, trial: Trial) -> DraftRound {
  DraftRound {
    summary: summary_of(db, user, trial),
    question: grading.question_for(trial),
    votes: results.shown_votes(db, user, trial.id, trial.serial()) else [],
  }
}

// Returns the new example's id.
export mutation add(
  user: User,
  edit db: State,
  edit tx: Tx,
  defect_id: Text,
  text: ExampleText,
) -> Text {
  _ = access.defect(db, defect_id)
  blanks.check_example(text)
  id = tx.new_id()
  db.examples.insert(id, Example { defect_id, author_id: user.id, text, written: tx.now })
  id
}
