// A defect's disputed examples, under the boundaries that split them, with what the graders said.
import ../../share/boundaries { Boundary }
import ../../src/report { Dispute }
import ./votes { VoteLines }

pub view DisputeList(disputes: List<Dispute>) {
  <div class="columns">
    for boundary in Boundary.all {
      split = disputes.filter(dispute => boundary.splits(dispute.votes.map(vote => vote.grade)))
      <section class="disputes {boundary.name}">
        <h2>"Split between {boundary.label}"</h2>
        if split.is_empty() { <p class="muted">"No closed example is split here."</p> }
        for dispute in split {
          <div class="card stack">
            <p class="example-text">{dispute.text}</p>
            <VoteLines votes={dispute.votes}/>
          </div>
        }
      </section>
    }
  </div>
}
