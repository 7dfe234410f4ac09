// One example under a draft. It has only the draft's definitions and grades.
import ../../src/examples
import ../../src/queue
import ./example_screen { NextStep, Outcome }
import ./example_status { DraftBadge, progress }
import ./grade_form { GradeForm }
import ./layout { Shell }

view DraftRoundScreen(id: Text) at "/examples/{id}/draft" in Shell {
  live round = await Server.examples.under_draft(id)
  live backlog = await Server.queue.backlog()
  live summary = @round.summary

  <title>"An example of {@summary.defect}, under a draft"</title>
  <header>
    <hgroup>
      <h1>{@summary.defect}</h1>
      <p>"An invented example, under a draft that isn't in the guide"</p>
    </hgroup>
  </header>
  <figure class="case">
    <blockquote class="example-text">{@summary.text}</blockquote>
    <figcaption class="row">
      <DraftBadge/>
      if @summary.status is :to_grade | :waiting { <span>{progress(@summary)}</span> }
    </figcaption>
  </figure>
  if @summary.status is :to_grade {
    <GradeForm question={@round.question}/>
  } else {
    <Outcome summary={@summary} definitions={@round.question.definitions} votes={@round.votes}/>
    <NextStep backlog={@backlog}/>
  }
}
