// Correcting an example, or withdrawing it.
import calls { Edit, Seen }
import server/backend { User }
import ./access
import ./blanks
import ./grading { Question }
import ./state { Example, State }

pub type ExampleText = state.ExampleText

export mutation correct(
  user: User,
  edit db: State,
  id: Text,
  change: Edit<ExampleText>,
) -> ExampleText {
  round = access.round_to_amend(db, user, id, :correct)
  text = change.over(round.example.text)
  blanks.check_example(text)
  db.examples.put(id, Example { ..round.example, text })
  text
}

// The row stays, since its grades are final.
export mutation withdraw(user: User, edit db: State, seen: Seen<Question>) {
  round = access.round_to_amend(db, user, seen.value.example_id, :withdraw)
  seen.check_unchanged(grading.question_for(round))
  db.examples.put(round.example_id, Example { ..round.example, is_withdrawn: true })
}
