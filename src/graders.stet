// Shows the chief who grades high or low. An open example counts only if she has graded it, since a
// tally that moved with a hidden grade would give away both the grade and who gave it.
import server/backend { User }
import ../share/grades { Grade }
import ./access
import ./state { State }
import ./trials { Trial }

// `higher` and `lower` are how often she was the odd one out.
pub data GraderTally {
  minor: Int = 0,
  serious: Int = 0,
  critical: Int = 0,
  higher: Int = 0,
  lower: Int = 0,
}

// Returns them by user id. Someone who has no grades to count isn't there.
export query tallies(user: User, db: State) -> Map<Text, GraderTally> {
  access.check_may_see_report(user)
  add_up(trials.all(db).map(trial => visible_marks(db, user, trial)))
}

pub data Mark { grader_id: Text, grade: Grade }

// Returns who gave which grade, or an empty list while that's hidden from her.
pub fn visible_marks(db: State, user: User, trial: Trial) -> List<Mark> {
  reader = access.vote_reader(db, user, trial.id, trial.serial()) else return []
  reader.votes(db, (grader_id, vote) => Mark { grader_id, grade: vote.grade })
}

fn add_up(rounds: [List<Mark>]) -> Map<Text, GraderTally> {
  var by_grader = Map<Text, GraderTally>()
  for round in rounds {
    for mark in round {
      by_grader.get_or_insert(mark.grader_id, GraderTally {})
        .add(mark.grade, grade_of_the_rest(round, mark.grader_id))
    }
  }

  by_grader
}

// Returns the grade that all the other graders gave, if there are at least two.
fn grade_of_the_rest(round: [Mark], grader_id: Str) -> Grade? {
  if round.size < 3 { return none }
  Grade.all.first_where(grade => round.all(it => it.grader_id == grader_id or it.grade == grade))
}

fn GraderTally.add(edit self, grade: Grade, of_the_rest: Grade?) {
  match grade {
    :minor => @minor += 1
    :serious => @serious += 1
    :critical => @critical += 1
  }

  theirs = of_the_rest else return
  if Int(grade) > Int(theirs) { @higher += 1 }
  if Int(grade) < Int(theirs) { @lower += 1 }
}
