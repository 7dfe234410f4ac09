// One example. An inspector grades it here, and then sees how her colleagues did.
import icons { Icon }
import ../../src/examples { Detail, Summary }
import ../../src/queue { Backlog }
import ./example_actions { ExampleActions }
import ./grade_form { GradeForm }
import ./layout { Shell }
import ./tally { StatusBadge, in_words, progress }
import ./votes { VoteLines, VoteList }
import ./wording { WordingColumns }

view ExampleScreen(id: Text) at "/examples/{id}" in Shell {
  live detail = await Server.examples.one(id)
  live backlog = await Server.queue.backlog()
  live summary = @detail.summary

  <title>"An example of {@summary.defect}"</title>
  <header>
    <hgroup>
      <h1>{@summary.defect}</h1>
      <p>
        "An invented example, under "
        <a href="/defects/{@summary.defect_id}">"wording {@detail.question.wording_number}"</a>
      </p>
    </hgroup>
    <ExampleActions detail={@detail}/>
  </header>
  <figure class="case">
    <blockquote class="example-text">{@summary.text}</blockquote>
    <figcaption class="row">
      <StatusBadge status={@summary.status}/>
      if @summary.status is :to_grade | :waiting { <span>{progress(@summary)}</span> }
      if @summary.is_mine {
        <span>"Written by you"</span>
      } else if @detail.results is some(results) {
        <span>"Written by {results.author}"</span>
      }
    </figcaption>
  </figure>
  if @summary.status is :to_grade {
    <GradeForm question={@detail.question}/>
  } else {
    <Outcome detail={@detail}/>
    <NextStep backlog={@backlog}/>
  }
  if @detail.results is some(results) {
    for round in results.rounds if round.wording_number != @detail.question.wording_number {
      <section class="earlier-round">
        <h2>"Under wording {round.wording_number}"</h2>
        <VoteLines votes={round.votes}/>
      </section>
    }
  }
}

view NextStep(backlog: Backlog) {
  <div class="row">
    if backlog.next_id is some(next_id) {
      <a class="button primary" href="/examples/{next_id}">
        "Next example" <Icon name={icons.arrow_right}/>
      </a>
      <span class="muted">"{backlog.count.with_noun("more is", "more are")} waiting for you."</span>
    } else {
      <a class="button" href="/">"Back to the guide"</a>
      <span class="muted">"Nothing else is waiting for you."</span>
    }
  </div>
}

view Outcome(detail: Detail) {
  live votes = detail.results?.rounds.first()?.votes else []

  <p class="outcome" role="status">{outcome_text(detail.summary)}</p>
  <WordingColumns definitions={detail.question.definitions}>
    view below(grade) {
      <VoteList votes={@votes.filter(vote => vote.grade == grade)}/>
    }
  </WordingColumns>
}

fn outcome_text(summary: Summary) -> Text {
  first = summary.grades.first()
    else return "You'll see the grades once {summary.panel} colleagues have given theirs."
  match summary.status {
    :illustration =>
      "All {summary.grade_count} graded this {first.name}, so it's an illustration in the guide."
    :disputed => "The same words led to different grades: {in_words(summary.grades)}."
    else => {
      missing = (summary.panel - summary.grade_count).with_noun("more grade", "more grades")
      "Your grade is in. This needs {missing}, so keep what you see here to yourself."
    }
  }
}
