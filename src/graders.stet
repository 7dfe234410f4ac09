// Shows the chief who grades high or low. An open example counts only if she has graded it, since a
// tally that moved with a hidden grade would give away both the grade and who gave it.
import server/backend { User }
import server/private_rows
import ../share/grades { Grade }
import ./access
import ./roles { Role }
import ./state { State }
import ./trials { Trial }

// `higher` and `lower` are how often she was the odd one out.
pub data GraderTally {
  minor: Int = 0,
  serious: Int = 0,
  critical: Int = 0,
  higher: Int = 0,
  lower: Int = 0,
}

// Returns them by user id. Someone who has no grades to count isn't there.
export query tallies(user: User, db: State) -> Map<Text, GraderTally> {
  claim succeeds == (user.role >= Role.chief.rank())
  claim if succeeds {
    every grader_id: Text {
      every column: Column {
        figure(result, grader_id, column)
          == trials.all(db).count(trial => is_counted(db, user.id, trial, grader_id, column))
      }
    }
  }

  claim if succeeds {
    every _, tally in result { tally.minor + tally.serious + tally.critical > 0 }
  }

  // Nobody is charged with more grades than there are examples that she has graded.
  claim if succeeds {
    every grader_id, tally in result {
      tally.minor + tally.serious + tally.critical
        <= trials.all(db).count(trial => saved_grade(db, trial, grader_id) is not none)
    }
  }

  access.check_may_see_report(user)
  all_trials = trials.all(db)
  by_grader = add_up(all_trials.map(trial => visible_marks(db, user, trial)))
  prove every grader_id: Text {
    every column: Column {
      figure(by_grader, grader_id, column)
        == all_trials.count(trial => is_counted(db, user.id, trial, grader_id, column))
    }
  }

  prove every grader_id, tally in by_grader {
    tally.minor + tally.serious + tally.critical
      <= all_trials.count(trial => saved_grade(db, trial, grader_id) is not none)
  } by {
    counted_once_at_most(db, user.id, all_trials, grader_id)
    prove tally.minor == figure(by_grader, grader_id, :given(:minor))
    prove tally.serious == figure(by_grader, grader_id, :given(:serious))
    prove tally.critical == figure(by_grader, grader_id, :given(:critical))
  }

  by_grader
}

pub data Mark { grader_id: Text, grade: Grade }

// Returns who gave which grade, or an empty list while that's hidden from her.
pub fn visible_marks(db: State, user: User, trial: Trial) -> List<Mark> {
  claim if trials.is_as_saved(db, trial) {
    every grader_id: Text {
      every column: Column {
        marked_count(result, grader_id, column)
          == Int(is_counted(db, user.id, trial, grader_id, column))
      }
    }
  }

  reader = access.vote_reader(db, user, trial.id, trial.serial()) else return []
  marks = reader.votes(db, (grader_id, vote) => Mark { grader_id, grade: vote.grade })
  prove marks.all_distinct(mark => mark.grader_id)
  prove if not trial.is_draft {
    every mark in marks { saved_grade(db, trial, mark.grader_id) == some(mark.grade) }
  }

  prove if not trial.is_draft {
    every grader_id: Text {
      if saved_grade(db, trial, grader_id) is not none {
        any mark in marks { mark.grader_id == grader_id }
      }
    }
  }

  prove every grader_id: Text {
    every column: Column { marked_count(marks, grader_id, column) <= 1 }
  }

  marks
}

fn add_up(rounds: [List<Mark>]) -> Map<Text, GraderTally> {
  claim every grader_id: Text {
    every column: Column {
      figure(result, grader_id, column)
        == rounds.sum(round => marked_count(round, grader_id, column))
    }
  }

  claim every _, tally in result { tally.minor + tally.serious + tally.critical > 0 }

  var by_grader = Map<Text, GraderTally>()
  for done, round in rounds {
    invariant every grader_id: Text {
      every column: Column {
        figure(by_grader, grader_id, column)
          == rounds[..done].sum(it => marked_count(it, grader_id, column))
      }
    }

    spec before = by_grader
    for at, mark in round {
      invariant every grader_id: Text {
        every column: Column {
          figure(by_grader, grader_id, column)
            == figure(before, grader_id, column)
              + round[..at].count(it => is_marked(round, it, grader_id, column))
        }
      }

      by_grader.get_or_insert(mark.grader_id, GraderTally {})
        .add(mark.grade, grade_of_the_rest(round, mark.grader_id))
    }
  }

  by_grader
}

// Returns the grade that all the other graders gave, if there are at least two.
fn grade_of_the_rest(round: [Mark], grader_id: Str) -> Grade? {
  if round.size < 3 { return none }
  Grade.all.first_where(grade => round.all(it => it.grader_id == grader_id or it.grade == grade))
}

fn GraderTally.add(edit self, grade: Grade, of_the_rest: Grade?) {
  match grade {
    :minor => @minor += 1
    :serious => @serious += 1
    :critical => @critical += 1
  }

  theirs = of_the_rest else return
  if Int(grade) > Int(theirs) { @higher += 1 }
  if Int(grade) < Int(theirs) { @lower += 1 }
}

// ## What the figures mean, in terms of the saved rows

type Column = given(Grade) | higher | lower

spec fn figure(by_grader: Map<Text, GraderTally>, grader_id: Text, column: Column) -> Int {
  tally = by_grader.get(grader_id) else return 0
  match column {
    :given(:minor) => tally.minor
    :given(:serious) => tally.serious
    :given(:critical) => tally.critical
    :higher => tally.higher
    :lower => tally.lower
  }
}

// Whether this example adds one to that figure of hers, for the chief who is looking.
spec fn is_counted(
  db: State,
  chief_id: Text,
  trial: Trial,
  grader_id: Text,
  column: Column,
) -> Bool {
  hers = saved_grade(db, trial, grader_id) else return false
  (trials.is_closed(trial) or saved_grade(db, trial, chief_id) is not none) and match column {
    :given(grade) => hers == grade
    :higher => any theirs: Grade {
      Int(hers) > Int(theirs) and all_others_gave(db, trial, grader_id, theirs)
    }
    :lower => any theirs: Grade {
      Int(hers) < Int(theirs) and all_others_gave(db, trial, grader_id, theirs)
    }
  }
}

// Her grade under the current wording.
spec fn saved_grade(db: State, trial: Trial, grader_id: Text) -> Grade? {
  stored = try db.votes.row((trial.id, trial.defect.wording.serial, grader_id))
  stored.read(private_rows.read_as(trial.id))?.grade
}

// It has at least two grades besides hers, and each of those is `grade`.
spec fn all_others_gave(db: State, trial: Trial, grader_id: Text, grade: Grade) -> Bool {
  db.votes.count_in(:under((trial.id, trial.defect.wording.serial))) >= 3 and every other_id: Text {
    if other_id != grader_id and saved_grade(db, trial, other_id) is some(theirs) {
      theirs == grade
    }
  }
}

// What `add_up` makes of one round.
spec fn marked_count(round: [Mark], grader_id: Text, column: Column) -> Int {
  round.count(mark => is_marked(round, mark, grader_id, column))
}

spec fn is_marked(round: [Mark], mark: Mark, grader_id: Text, column: Column) -> Bool {
  mark.grader_id == grader_id and match column {
    :given(grade) => mark.grade == grade
    :higher => grade_of_the_rest(round, grader_id) is some(theirs) and Int(mark.grade) > Int(theirs)
    :lower => grade_of_the_rest(round, grader_id) is some(theirs) and Int(mark.grade) < Int(theirs)
  }
}

proof fn counted_once_at_most(db: State, chief_id: Text, all_trials: [Trial], grader_id: Text) {
  claim all_trials.count(trial => is_counted(db, chief_id, trial, grader_id, :given(:minor)))
      + all_trials.count(trial => is_counted(db, chief_id, trial, grader_id, :given(:serious)))
      + all_trials.count(trial => is_counted(db, chief_id, trial, grader_id, :given(:critical)))
    <= all_trials.count(trial => saved_grade(db, trial, grader_id) is not none)
}
