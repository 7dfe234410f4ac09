// Shows the chief which boundaries cause disagreement. Only closed examples count, since a total
// that moved with an open example's grades would give them away.
import server/backend { User }
import ../share/boundaries { Boundary }
import ../share/grades { Definitions, Grade, agreed_grade }
import ./access
import ./results { ShownVote }
import ./state { Defect, State }
import ./trials { Trial }

// One boundary of one defect. It splits `split_count` of the defect's `closed_count` examples.
pub data Finding {
  defect_id: Text,
  defect: Text,
  definitions: Definitions,
  boundary: Boundary,
  split_count: Size,
  closed_count: Size,
}

// `findings` has the boundaries that split any example, worst first.
pub data Overview {
  open_count: Int,
  agreed_count: Int,
  disputed_count: Int,
  findings: List<Finding>,
}

export query overview(user: User, db: State) -> Overview {
  access.check_may_see_report(user)
  var findings = List<Finding>(), open_count = 0, agreed_count = 0, disputed_count = 0
  for (defect_id, defect) in access.defects(db) {
    all_trials = trials.of_defect(db, defect_id)
    closed = all_trials.filter(trial => not trial.is_open())
    outcomes = closed.map(trial => results.visible_grades(db, user, trial))
    open_count += all_trials.size - closed.size
    agreed_count += outcomes.count(given => agreed_grade(given) is not none)
    disputed_count += outcomes.count(given => agreed_grade(given) is none)
    findings.append(findings_for(defect_id, defect, outcomes))
  }

  Overview { open_count, agreed_count, disputed_count, findings: worst_first(findings) }
}

// `outcomes` has the grades of each closed example.
fn findings_for(defect_id: Str, defect: Defect, outcomes: [List<Grade>]) -> List<Finding> {
  findings = Boundary.all.map(boundary => Finding {
    defect_id,
    defect: defect.name,
    definitions: defect.wording.definitions,
    boundary,
    split_count: outcomes.count(given => boundary.splits(given)),
    closed_count: outcomes.size,
  })

  findings.filter(finding => finding.split_count > 0)
}

// Of two that split as many examples, the one with fewer closed splits the larger share.
fn worst_first(findings: [Finding]) -> List<Finding> {
  claim is_permutation(result, findings)
  claim every finding in findings { finding.split_count <= result[0].split_count }

  findings.sorted_by(finding => (-finding.split_count, finding.closed_count))
}

// A closed example whose graders disagreed.
pub data Dispute { key example_id: Text, text: Text, votes: List<ShownVote> }

export query disputes(user: User, db: State, defect_id: Text) -> List<Dispute> {
  access.check_may_see_report(user)
  trials.of_defect(db, defect_id).filter_map(trial => as_dispute(db, user, trial))
}

fn as_dispute(db: State, user: User, trial: Trial) -> Dispute? {
  if trial.is_open() or results.illustrated_grade(db, user, trial) is not none { return none }
  reader = try access.vote_reader(db, user, trial.id)
  votes = results.shown_votes(db, user, reader, trial.wording_number())
  Dispute { example_id: trial.id, text: trial.example.text, votes }
}
