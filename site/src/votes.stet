// Who gave which grade, and why.
import avatar { Avatar }
import ../../src/results { ShownVote }

pub view VoteList(votes: List<ShownVote>) {
  if not votes.is_empty() {
    <ul class="votes">
      for vote in votes {
        <li>
          <Avatar name={vote.grader} aria-hidden="true"/>
          <div>
            <strong>
              if vote.is_mine { "You" } else { {vote.grader} }
            </strong>
            if not vote.reason.is_blank() { <p>{vote.reason}</p> }
          </div>
        </li>
      }
    </ul>
  }
}
