// The invented examples that inspectors write.
import server/backend { Tx, User }
import ./access
import ./grading { Question }
import ./results { Results }
import ./state { Example, State }

pub type ExampleText = state.ExampleText

// An example as a list shows it to one inspector.
pub data Summary { key id: Text, text: Text, is_mine: Bool }

// Returns a defect's examples, newest first.
export query of_defect(user: User, db: State, defect_id: Text) -> List<Summary> {
  newest_first = db.examples.all_with_key(it => it.defect, defect_id).reversed()
  newest_first.map(row => summary(user, row.key(), row.value()))
}

fn summary(user: User, id: Str, example: Example) -> Summary {
  Summary { id, text: example.text, is_mine: access.is_author(user, example) }
}

// An example as its own screen shows it to one inspector.
pub data Detail { question: Question, results: Results? }

export query one(user: User, db: State, id: Text) -> Detail {
  trial = access.trial(db, id)
  Detail { question: grading.question_for(trial), results: results.in_full(db, user, trial) }
}

// Returns the new example's id.
export mutation add(
  user: User,
  edit db: State,
  edit tx: Tx,
  defect_id: Text,
  text: ExampleText,
) -> Text {
  _ = access.defect(db, defect_id)
  id = tx.new_id()
  db.examples.insert(id, Example { defect_id, author_id: user.id, text, written: tx.now })
  id
}
