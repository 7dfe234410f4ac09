// Rewriting a defect's definitions.
import calls { Edit }
import unicode
import server/backend { Staff, Tx }
import ../share/grades { Definitions, Grade }
import ./access
import ./state { Defect, State, Wording }

// The new number is all that it takes to reopen the defect's examples.
export mutation publish(
  _chief: Staff,
  edit db: State,
  edit tx: Tx,
  id: Text,
  change: Edit<Definitions>,
) -> Definitions {
  defect = access.defect(db, id)
  current = defect.wording
  definitions = change.over(current.definitions)
  if have_same_words(definitions, current.definitions) {
    fail calls.invalid(
      "That's the same wording. Change a definition before you have it tried again."
    )
  }

  wording = Wording {
    number: current.number + 1,
    definitions,
    author_id: tx.user_id,
    written: tx.now,
  }

  db.past_wordings.insert((id, current.number), current)
  db.defects.put(id, Defect { ..defect, wording })
  definitions
}

fn have_same_words(a: Definitions, b: Definitions) -> Bool {
  Grade.all.all(grade => {
    (first, second) = (a.of_grade(grade), b.of_grade(grade))
    unicode.words(first) == unicode.words(second)
  })
}
