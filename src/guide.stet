// The guide as inspectors read it.
import unicode
import server/backend { User }
import ../share/grades { Definitions, Grade, Panel }
import ./access
import ./account
import ./results
import ./state { Defect, DefectName, State }
import ./trials { Trial }

pub data Illustration { key example_id: Text, text: Text, grade: Grade, grade_count: Int }

// A defect, in its current wording.
pub data Entry {
  key id: Text,
  name: DefectName,
  panel: Panel,
  wording_number: Int,
  definitions: Definitions,
  illustrations: List<Illustration>,
}

// Returns the defects in the order of their names.
export query entries(user: User, db: State) -> List<Entry> {
  all_entries = access.defects(db).map(((id, defect)) => entry_for(db, user, id, defect))
  all_entries.sorted_by(it => unicode.name_key(it.name))
}

export query entry(user: User, db: State, id: Text) -> Entry {
  entry_for(db, user, id, access.defect(db, id))
}

fn entry_for(db: State, user: User, id: Str, defect: Defect) -> Entry {
  claim every shown in result.illustrations {
    results.has_closed_in_agreement(db, shown.example_id, shown.grade)
  }

  Entry {
    id,
    name: defect.name,
    panel: defect.panel,
    wording_number: defect.wording.number,
    definitions: defect.wording.definitions,
    illustrations: trials.of_defect(db, id).filter_map(trial => as_illustration(db, user, trial)),
  }
}

fn as_illustration(db: State, user: User, trial: Trial) -> Illustration? {
  grade = try results.illustrated_grade(db, user, trial)
  Illustration {
    example_id: trial.id,
    text: trial.example.text,
    grade,
    grade_count: trial.vote_count(db),
  }
}

pub data Revision { key number: Int, definitions: Definitions, author: Text, written: Moment }

// Returns a defect's wordings, newest first.
export query history(_user: User, db: State, id: Text) -> List<Revision> {
  var wordings = db.past_wordings.all().under(id).values()
  wordings.push(access.defect(db, id).wording)
  wordings.reversed().map(wording => Revision {
    number: wording.number,
    definitions: wording.definitions,
    author: account.name_of(db, wording.author_id),
    written: wording.written,
  })
}
