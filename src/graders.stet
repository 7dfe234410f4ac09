// Shows the chief who grades high or low. An open example counts only if she has graded it, since a
// tally that moved with a hidden grade would give away both the grade and who gave it.
import server/backend { User }
import server/private_rows
import ../share/grades { Grade }
import ./access
import ./roles { Role }
import ./state { State }
import ./rounds { CurrentRound }

// `higher` and `lower` are how often she was the odd one out.
pub data GraderTally {
  minor: Int = 0,
  serious: Int = 0,
  critical: Int = 0,
  higher: Int = 0,
  lower: Int = 0,
}

// Returns them by user id. Someone who has no grades to count isn't there.
export query tallies(user: User, db: State) -> Map<Text, GraderTally> {
  claim succeeds == (user.role >= Role.chief.rank())
  claim if succeeds {
    every grader_id: Text {
      every column: Column {
        figure(result, grader_id, column)
          == rounds.all(db).count(round => is_counted(db, user.id, round, grader_id, column))
      }
    }
  }

  claim if succeeds {
    every _, tally in result { tally.minor + tally.serious + tally.critical > 0 }
  }

  // Nobody is charged with more grades than there are examples that she has graded.
  claim if succeeds {
    every grader_id, tally in result {
      tally.minor + tally.serious + tally.critical
        <= rounds.all(db).count(round => saved_grade(db, round, grader_id) is not none)
    }
  }

  access.check_may_see_report(user)
  all_rounds = rounds.all(db)
  by_grader = add_up(all_rounds.map(round => visible_marks(db, user, round)))
  prove every grader_id: Text {
    every column: Column {
      figure(by_grader, grader_id, column)
        == all_rounds.count(round => is_counted(db, user.id, round, grader_id, column))
    }
  }

  prove every grader_id, tally in by_grader {
    tally.minor + tally.serious + tally.critical
      <= all_rounds.count(round => saved_grade(db, round, grader_id) is not none)
  } by {
    counted_once_at_most(db, user.id, all_rounds, grader_id)
    prove tally.minor == figure(by_grader, grader_id, :given(:minor))
    prove tally.serious == figure(by_grader, grader_id, :given(:serious))
    prove tally.critical == figure(by_grader, grader_id, :given(:critical))
  }

  by_grader
}

pub data Mark { grader_id: Text, grade: Grade }

// Returns who gave which grade, or an empty list while that's hidden from her.
pub fn visible_marks(db: State, user: User, round: CurrentRound) -> List<Mark> {
  claim if rounds.is_as_saved(db, round) {
    every grader_id: Text {
      every column: Column {
        marked_count(result, grader_id, column)
          == Int(is_counted(db, user.id, round, grader_id, column))
      }
    }
  }

  reader = access.vote_reader(db, user, round.example_id, round.serial()) else return []
  marks = reader.votes(db, (grader_id, vote) => Mark { grader_id, grade: vote.grade })
  prove marks.size == db.votes.count_in(:under((round.example_id, round.defect.wording.serial)))
  prove marks.all_distinct(mark => mark.grader_id)
  prove every mark in marks { saved_grade(db, round, mark.grader_id) == some(mark.grade) }
  prove every grader_id: Text {
    if saved_grade(db, round, grader_id) is not none {
      any mark in marks { mark.grader_id == grader_id }
    }
  }

  prove every grader_id: Text {
    every column: Column { marked_count(marks, grader_id, column) <= 1 }
  }

  prove every grader_id: Text {
    every grade: Grade {
      (grade_of_the_rest(marks, grader_id) == some(grade))
        == all_others_gave(db, round, grader_id, grade)
    }
  }

  marks
}

fn add_up(by_round: [List<Mark>]) -> Map<Text, GraderTally> {
  claim every grader_id: Text {
    every column: Column {
      figure(result, grader_id, column)
        == by_round.sum(marks => marked_count(marks, grader_id, column))
    }
  }

  claim every _, tally in result { tally.minor + tally.serious + tally.critical > 0 }

  var by_grader = Map<Text, GraderTally>()
  for done, marks in by_round {
    invariant every grader_id: Text {
      every column: Column {
        figure(by_grader, grader_id, column)
          == by_round[..done].sum(it => marked_count(it, grader_id, column))
      }
    }

    spec before = by_grader
    for at, mark in marks {
      invariant every grader_id: Text {
        every column: Column {
          figure(by_grader, grader_id, column)
            == figure(before, grader_id, column)
              + marks[..at].count(it => is_marked(marks, it, grader_id, column))
        }
      }

      by_grader.get_or_insert(mark.grader_id, GraderTally {})
        .add(mark.grade, grade_of_the_rest(marks, mark.grader_id))
    }
  }

  by_grader
}

// Returns the grade that all the other graders gave, if there are at least two.
fn grade_of_the_rest(marks: [Mark], grader_id: Str) -> Grade? {
  if marks.size < 3 { return none }
  Grade.all.first_where(grade => marks.all(it => it.grader_id == grader_id or it.grade == grade))
}

fn GraderTally.add(edit self, grade: Grade, of_the_rest: Grade?) {
  match grade {
    :minor => @minor += 1
    :serious => @serious += 1
    :critical => @critical += 1
  }

  theirs = of_the_rest else return
  if Int(grade) > Int(theirs) { @higher += 1 }
  if Int(grade) < Int(theirs) { @lower += 1 }
}

// ## What the figures mean, in terms of the saved rows

type Column = given(Grade) | higher | lower

spec fn figure(by_grader: Map<Text, GraderTally>, grader_id: Text, column: Column) -> Int {
  tally = by_grader.get(grader_id) else return 0
  match column {
    :given(:minor) => tally.minor
    :given(:serious) => tally.serious
    :given(:critical) => tally.critical
    :higher => tally.higher
    :lower => tally.lower
  }
}

// Whether this example adds one to that figure of hers, for the chief who is looking.
spec fn is_counted(
  db: State,
  chief_id: Text,
  round: CurrentRound,
  grader_id: Text,
  column: Column,
) -> Bool {
  hers = saved_grade(db, round, grader_id) else return false
  (rounds.is_closed(round) or saved_grade(db, round, chief_id) is not none) and match column {
    :given(grade) => hers == grade
    :higher => any theirs: Grade {
      Int(hers) > Int(theirs) and all_others_gave(db, round, grader_id, theirs)
    }
    :lower => any theirs: Grade {
      Int(hers) < Int(theirs) and all_others_gave(db, round, grader_id, theirs)
    }
  }
}

// Her grade under the current wording.
spec fn saved_grade(db: State, round: CurrentRound, grader_id: Text) -> Grade? {
  stored = try db.votes.row((round.example_id, round.defect.wording.serial, grader_id))
  stored.read(private_rows.read_as(round.example_id))?.grade
}

// It has at least two grades besides hers, and each of those is `grade`.
spec fn all_others_gave(db: State, round: CurrentRound, grader_id: Text, grade: Grade) -> Bool {
  db.votes.count_in(:under((round.example_id, round.defect.wording.serial))) >= 3
    and every other_id: Text {
      if other_id != grader_id and saved_grade(db, round, other_id) is some(theirs) {
        theirs == grade
      }
    }
}

// What `add_up` makes of one round.
spec fn marked_count(marks: [Mark], grader_id: Text, column: Column) -> Int {
  marks.count(mark => is_marked(marks, mark, grader_id, column))
}

spec fn is_marked(marks: [Mark], mark: Mark, grader_id: Text, column: Column) -> Bool {
  mark.grader_id == grader_id and match column {
    :given(grade) => mark.grade == grade
    :higher => grade_of_the_rest(marks, grader_id) is some(theirs) and Int(mark.grade) > Int(theirs)
    :lower => grade_of_the_rest(marks, grader_id) is some(theirs) and Int(mark.grade) < Int(theirs)
  }
}

proof fn counted_once_at_most(
  db: State,
  chief_id: Text,
  all_rounds: [CurrentRound],
  grader_id: Text,
) {
  claim all_rounds.count(round => is_counted(db, chief_id, round, grader_id, :given(:minor)))
      + all_rounds.count(round => is_counted(db, chief_id, round, grader_id, :given(:serious)))
      + all_rounds.count(round => is_counted(db, chief_id, round, grader_id, :given(:critical)))
    <= all_rounds.count(round => saved_grade(db, round, grader_id) is not none)
}
