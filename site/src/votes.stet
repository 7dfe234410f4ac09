// Who gave which grade, and why.
import avatar { Avatar }
import ../../share/reader { reader_name }
import ../../src/results { ShownVote }

pub view VoteList(votes: List<ShownVote>) {
  if not votes.is_empty() {
    <ul class="votes">
      for vote in votes {
        <li>
          <Avatar name={vote.grader} aria-hidden="true"/>
          <div>
            <strong>{grader_name(vote)}</strong>
            if not vote.reason.is_blank() { <p>{vote.reason}</p> }
          </div>
        </li>
      }
    </ul>
  }
}

// A line for each vote, from the mildest grade to the most severe.
pub view VoteLines(votes: List<ShownVote>) {
  <ul class="vote-lines">
    for vote in votes.sorted_by(it => Int(it.grade)) {
      <li class="grade-{vote.grade.name}">
        <strong>{vote.grade.label}</strong>
        <span>
          {grader_name(vote)}
          if not vote.reason.is_blank() { <span class="muted">": {vote.reason}"</span> }
        </span>
      </li>
    }
  </ul>
}

fn grader_name(vote: ShownVote) -> Text {
  if vote.is_mine { reader_name } else { vote.grader }
}
