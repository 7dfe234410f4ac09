// What the chief does to the guide.
import calls { Edit }
import server/backend { Staff, Tx }
import ../share/grades { Definitions, Grade, Panel }
import ./access
import ./blanks
import ./reading
import ./sample_guide { sample_defects }
import ./state { Defect, Example, State, Wording }
import ./rounds

pub type DefectName = state.DefectName

pub data Settings { name: DefectName, panel: Panel = 3 }

// Returns the new defect's id.
export mutation add(
  _chief: Staff,
  edit db: State,
  edit tx: Tx,
  settings: Settings,
  definitions: Definitions,
) -> Text {
  insert_defect(edit db, edit tx, settings, definitions)
}

// The chief is the author of the sample's examples, so it's her inspectors who grade them.
export mutation load_sample(_chief: Staff, edit db: State, edit tx: Tx) {
  if db.defects.size() > 0 {
    fail calls.invalid("The sample can only be loaded into an empty guide.")
  }

  insert_sample(edit db, edit tx)
}

fn insert_sample(edit db: State, edit tx: Tx) {
  for sample in sample_defects {
    invariant has_only_new_examples(old db, db, tx.user_id) and has_only_new_defects(old db, db)

    defect_id = insert_defect(edit db, edit tx, Settings { name: sample.name }, sample.definitions)
    for text in sample.examples {
      invariant has_only_new_examples(old db, db, tx.user_id)

      blanks.check_example(text)
      db.examples.insert(tx.new_id(), Example {
        defect_id,
        author_id: tx.user_id,
        text,
        written: tx.now,
      })
    }
  }
}

// Each example is as it was, or else is hers, new and open.
spec fn has_only_new_examples(before: State, after: State, user_id: Text) -> Bool {
  every id: Text {
    identical(after.examples.row(id), before.examples.row(id))
      or (before.examples.row(id) is none
        and after.examples.row(id) is some(example)
        and example.author_id == user_id
        and example.closed_under == 0
        and not reading.shows_nothing(example.text))
  }
}

// Each defect is as it was, or else is new and each of its texts shows something.
spec fn has_only_new_defects(before: State, after: State) -> Bool {
  every id: Text {
    identical(after.defects.row(id), before.defects.row(id))
      or (before.defects.row(id) is none
        and after.defects.row(id) is some(defect)
        and defect.draft is none
        and not reading.shows_nothing(defect.name)
        and every grade: Grade {
          not reading.shows_nothing(defect.wording.definitions.of_grade(grade))
        })
  }
}

export mutation configure(
  _chief: Staff,
  edit db: State,
  id: Text,
  change: Edit<Settings>,
) -> Settings {
  defect = access.defect(db, id)
  settings = change.over(Settings { name: defect.name, panel: defect.panel })
  if settings.name != defect.name { check_name(db, id, settings.name) }
  if settings.panel < defect.panel {
    full = rounds.full_at(db, id, settings.panel)
    spec unclosed = db
    rounds.close_all(edit db.examples, full)
    prove every round in full {
      rounds.is_closing(unclosed, id, round.example_id, round.closed_example(), settings.panel)
    }

    prove every key: Text {
      identical(db.examples.row(key), unclosed.examples.row(key))
        or (db.examples.row(key) is some(closed)
          and rounds.is_closing(unclosed, id, key, closed, settings.panel))
    }
  }

  db.defects.put(id, Defect { ..defect, name: settings.name, panel: settings.panel })
  settings
}

fn insert_defect(
  edit db: State,
  edit tx: Tx,
  settings: Settings,
  definitions: Definitions,
) -> Text {
  id = tx.new_id()
  check_name(db, id, settings.name)
  blanks.check_definitions(definitions)
  wording = Wording { number: 1, serial: 1, definitions, author_id: tx.user_id, written: tx.now }
  db.defects.insert(id, Defect { name: settings.name, panel: settings.panel, wording })
  id
}

fn check_name(db: State, id: Str, name: Str) {
  blanks.check_defect_name(name)
  others = db.defects.all().to_list().filter(((other_id, _)) => other_id != id)
  (_, holder) =
    others.first_where(((_, other)) => reading.is_same_name(other.name, name)) else return
  kind = if holder.is_archived { "an archived defect" } else { "a defect" }
  fail calls.invalid("There's already {kind} with that name.", field: "name")
}
