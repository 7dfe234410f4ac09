// Shows the chief which boundaries cause disagreement. Only closed examples count, since a total
// that moved with an open example's grades would give them away.
import server/backend { User }
import ../share/boundaries { Boundary }
import ../share/grades { Definitions, Grade, agreed_grade }
import ./access
import ./results { ShownVote, is_agreed, is_split_now }
import ./roles { Role }
import ./state { Defect, State }
import ./rounds { CurrentRound, is_closed }

// One boundary of one defect. It splits `split_count` of the defect's `closed_count` examples.
pub data Finding {
  defect_id: Text,
  defect: Text,
  definitions: Definitions,
  boundary: Boundary,
  split_count: Size,
  closed_count: Size,
}

// `findings` has the boundaries that split any example, worst first.
pub data Overview {
  open_count: Int,
  agreed_count: Int,
  disputed_count: Int,
  findings: List<Finding>,
}

export query overview(user: User, db: State) -> Overview {
  claim succeeds == (user.role >= Role.chief.rank())
  claim if succeeds {
    result.open_count == access.defects(db).sum(((id, _)) => open_total(db, id))
      and result.agreed_count == access.defects(db).sum(((id, _)) => agreed_total(db, id))
      and result.disputed_count == access.defects(db).sum(((id, _)) => disputed_total(db, id))
  }

  claim if succeeds {
    every finding in result.findings { is_true_finding(db, finding) }
  }

  claim if succeeds {
    every (id, _) in access.defects(db) { has_findings_of(db, id, result.findings) }
  }

  claim if succeeds { is_ranked(result.findings) }

  access.check_may_see_report(user)
  by_defect = access.defects(db).map(((id, defect)) => overview_of(db, user, id, defect))
  findings = by_defect.flat_map(figures => figures.findings)
  prove every (id, defect) in access.defects(db) { identical(db.defects.row(id), some(defect)) }
  prove every figures in by_defect {
    every finding in figures.findings { is_true_finding(db, finding) }
  }

  prove every finding in findings { is_true_finding(db, finding) }
  prove every i in 0..by_defect.size {
    has_findings_of(db, access.defects(db)[i].0, by_defect[i].findings)
  }

  prove every figures in by_defect {
    every finding in figures.findings { findings.has(finding) }
  }

  prove every (id, _) in access.defects(db) { has_findings_of(db, id, findings) }
  Overview {
    open_count: by_defect.sum(figures => figures.open_count),
    agreed_count: by_defect.sum(figures => figures.agreed_count),
    disputed_count: by_defect.sum(figures => figures.disputed_count),
    findings: worst_first(findings),
  }
}

// Returns the figures for one defect.
pub fn overview_of(db: State, user: User, defect_id: Str, defect: Defect) -> Overview {
  claim result.open_count == open_total(db, defect_id)
  claim result.agreed_count == agreed_total(db, defect_id)
  claim result.disputed_count == disputed_total(db, defect_id)
  claim if identical(db.defects.row(defect_id), some(defect)) {
    every finding in result.findings { is_true_finding(db, finding) }
  }

  claim has_findings_of(db, defect_id, result.findings)

  all_rounds = rounds.of_defect(db, defect_id)
  closed = all_rounds.filter(round => not round.is_open())
  prove identical(closed, closed_rounds(db, defect_id))
  prove every round in closed { rounds.is_as_saved(db, round) and is_closed(round) }
  outcomes = outcomes_of(db, user, closed)
  agreed_count = outcomes.count(given => agreed_grade(given) is not none)
  Overview {
    open_count: all_rounds.size - closed.size,
    agreed_count,
    disputed_count: closed.size - agreed_count,
    findings: findings_for(defect_id, defect, outcomes),
  }
}

// Returns the grades of each closed example.
fn outcomes_of(db: State, user: User, closed: [CurrentRound]) -> List<List<Grade>> {
  spec are_closed = every round in closed { rounds.is_as_saved(db, round) and is_closed(round) }
  claim result.size == closed.size
  claim if are_closed {
    result.count(given => agreed_grade(given) is not none)
      == closed.count(round => is_agreed(db, round))
  }

  claim if are_closed {
    every boundary: Boundary {
      result.count(given => boundary.splits(given))
        == closed.count(round => is_split_now(db, round, boundary))
    }
  }

  closed.map(round => results.current_grades(db, user, round))
}

fn findings_for(defect_id: Str, defect: Defect, outcomes: [List<Grade>]) -> List<Finding> {
  findings = Boundary.all.map(boundary => Finding {
    defect_id,
    defect: defect.name,
    definitions: defect.wording.definitions,
    boundary,
    split_count: outcomes.count(given => boundary.splits(given)),
    closed_count: outcomes.size,
  })

  findings.filter(finding => finding.split_count > 0)
}

// Of two that split as many examples, the one with fewer closed splits the larger share.
fn worst_first(findings: [Finding]) -> List<Finding> {
  claim is_permutation(result, findings)
  claim every finding in findings { finding.split_count <= result[0].split_count }
  claim is_ranked(result)

  findings.sorted_by(finding => (-finding.split_count, finding.closed_count))
}

// A closed example whose graders disagreed.
pub data Dispute { key example_id: Text, text: Text, votes: List<ShownVote> }

export query disputes(user: User, db: State, defect_id: Text) -> List<Dispute> {
  access.check_may_see_report(user)
  rounds.of_defect(db, defect_id).filter_map(round => as_dispute(db, user, round))
}

pub fn as_dispute(db: State, user: User, round: CurrentRound) -> Dispute? {
  if round.is_open() or results.illustrated_grade(db, user, round) is not none { return none }
  votes = try results.shown_votes(db, user, round.example_id, round.serial())
  Dispute { example_id: round.example_id, text: round.example.text, votes }
}

// ## What the figures mean, in terms of the saved rows

spec fn open_total(db: State, defect_id: Text) -> Int {
  rounds.of_defect(db, defect_id).count(round => not is_closed(round))
}

spec fn closed_rounds(db: State, defect_id: Text) -> [CurrentRound] {
  rounds.of_defect(db, defect_id).filter(round => is_closed(round))
}

spec fn agreed_total(db: State, defect_id: Text) -> Int {
  closed_rounds(db, defect_id).count(round => is_agreed(db, round))
}

spec fn disputed_total(db: State, defect_id: Text) -> Int {
  closed_rounds(db, defect_id).size - agreed_total(db, defect_id)
}

spec fn split_total(db: State, defect_id: Text, boundary: Boundary) -> Int {
  closed_rounds(db, defect_id).count(round => is_split_now(db, round, boundary))
}

spec fn is_true_finding(db: State, finding: Finding) -> Bool {
  db.defects.row(finding.defect_id) is some(defect)
    and finding.defect == defect.name
    and finding.definitions == defect.wording.definitions
    and finding.split_count == split_total(db, finding.defect_id, finding.boundary)
    and finding.split_count > 0
    and finding.closed_count == closed_rounds(db, finding.defect_id).size
}

spec fn has_findings_of(db: State, defect_id: Text, findings: [Finding]) -> Bool {
  every boundary: Boundary {
    if split_total(db, defect_id, boundary) > 0 {
      any finding in findings {
        finding.defect_id == defect_id and finding.boundary == boundary
      }
    }
  }
}

// More splits come first, and between equal counts, the larger share.
spec fn is_ranked(findings: [Finding]) -> Bool {
  every later in 0..findings.size {
    every earlier in 0..later { not is_worse(findings[later], findings[earlier]) }
  }
}

spec fn is_worse(a: Finding, b: Finding) -> Bool {
  a.split_count > b.split_count
    or (a.split_count == b.split_count
      and a.split_count * b.closed_count > b.split_count * a.closed_count)
}
