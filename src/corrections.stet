// Correcting an example, or withdrawing it.
import calls { Edit, Seen }
import server/backend { User }
import ./access
import ./blanks
import ./grading { Question }
import ./state { Example, State }

pub type ExampleText = state.ExampleText

export mutation correct(
  user: User,
  edit db: State,
  id: Text,
  change: Edit<ExampleText>,
) -> ExampleText {
  trial = access.trial_to_amend(db, user, id, :correct)
  text = change.over(trial.example.text)
  blanks.check_example(text)
  db.examples.put(id, Example { ..trial.example, text })
  text
}

// The row stays, since its grades are final.
export mutation withdraw(user: User, edit db: State, seen: Seen<Question>) {
  trial = access.trial_to_amend(db, user, seen.value.example_id, :withdraw)
  seen.check_unchanged(grading.question_for(trial))
  db.examples.put(trial.id, Example { ..trial.example, is_withdrawn: true })
}
