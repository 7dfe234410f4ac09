// The examples that are waiting for an inspector's grade.
import server/backend { User }
import ./access
import ./examples { Summary }
import ./state { State }
import ./trials { Trial }

// Those that are nearest to closing come first, and then the oldest.
pub fn waiting_for(db: State, user: User) -> List<Trial> {
  gradable = trials.all(db).filter(trial => access.grading_refusal(db, user, trial) is none)

  // The votes are counted before the sort, which lets secrecy.stet's proof follow it.
  with_shortfalls = gradable.map(trial => (trial.defect.panel - trial.vote_count(db), copy trial))
  with_shortfalls.sorted_by(((shortfall, _)) => shortfall).map(((_, trial)) => trial)
}

export query list(user: User, db: State) -> List<Summary> {
  waiting_for(db, user).map(trial => examples.summary_of(db, user, trial))
}

pub data Backlog { count: Int, next_id: Text? }

export query backlog(user: User, db: State) -> Backlog {
  waiting = waiting_for(db, user)
  Backlog { count: waiting.size, next_id: waiting.first()?.id }
}
