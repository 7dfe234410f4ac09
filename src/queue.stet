// The examples that are waiting for an inspector's grade.
import server/backend { User }
import ./access
import ./examples { Summary }
import ./state { State }
import ./rounds { Round }

// Those that are nearest to closing come first, and then the oldest.
pub fn waiting_for(db: State, user: User) -> List<Round> {
  gradable = rounds.all_latest(db).filter(round => access.grading_refusal(db, user, round) is none)

  // The votes are counted before the sort, which lets secrecy.stet's proof follow it.
  shortfalls = gradable.map(round => round.defect.panel - round.vote_count(db))
  by_shortfall(gradable, shortfalls)
}

// This moves each round, since a copy of one has its defect's whole wording.
fn by_shortfall(take gradable: List<Round>, shortfalls: [Int]) -> List<Round> {
  var pairs = List<(Int, Round)>(), ordered = List<Round>()
  for i, round in take gradable { pairs.push((shortfalls[i], round)) }
  pairs.sort_by(((shortfall, _)) => shortfall)
  for (_, round) in take pairs { ordered.push(round) }
  ordered
}

export query list(user: User, db: State) -> List<Summary> {
  waiting_for(db, user).map(round => examples.summary_of(db, user, round))
}

pub data Backlog { count: Int, next_id: Text?, is_next_draft: Bool }

export query backlog(user: User, db: State) -> Backlog {
  waiting = waiting_for(db, user)
  Backlog {
    count: waiting.size,
    next_id: waiting.first()?.example_id,
    is_next_draft: waiting.first()?.under == some(:draft),
  }
}
