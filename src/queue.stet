// The examples that are waiting for an inspector's grade.
import server/backend { User }
import ./access
import ./examples { Summary }
import ./state { State }
import ./trials { Trial }

// Those that are nearest to closing come first, and then the oldest.
pub fn waiting_for(db: State, user: User) -> List<Trial> {
  gradable = trials.all_latest(db).filter(trial => access.grading_refusal(db, user, trial) is none)

  // The votes are counted before the sort, which lets secrecy.stet's proof follow it.
  shortfalls = gradable.map(trial => trial.defect.panel - trial.vote_count(db))
  by_shortfall(gradable, shortfalls)
}

// This moves each trial, since a copy of one has its defect's whole wording.
fn by_shortfall(take gradable: List<Trial>, shortfalls: [Int]) -> List<Trial> {
  var pairs = List<(Int, Trial)>(), ordered = List<Trial>()
  for i, trial in take gradable { pairs.push((shortfalls[i], trial)) }
  pairs.sort_by(((shortfall, _)) => shortfall)
  for (_, trial) in take pairs { ordered.push(trial) }
  ordered
}

export query list(user: User, db: State) -> List<Summary> {
  waiting_for(db, user).map(trial => examples.summary_of(db, user, trial))
}

pub data Backlog { count: Int, next_id: Text?, is_next_draft: Bool }

export query backlog(user: User, db: State) -> Backlog {
  waiting = waiting_for(db, user)
  Backlog {
    count: waiting.size,
    next_id: waiting.first()?.id,
    is_next_draft: waiting.first()?.is_draft == true,
  }
}
