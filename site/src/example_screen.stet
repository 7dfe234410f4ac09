// One example. An inspector grades it here, and then sees how her colleagues did.
import icons { Icon }
import ../../share/grades { Definitions }
import ../../src/examples { DraftDetail, Summary }
import ../../src/queue { Backlog }
import ../../src/results { ShownVote }
import ./example_actions { ExampleActions }
import ./example_status { StatusBadge, in_words, progress }
import ./grade_form { GradeForm, grading_address }
import ./layout { Shell }
import ./votes { VoteLines, VoteList }
import ./wording { WordingColumns }

view ExampleScreen(id: Text) at "/examples/{id}" in Shell {
  live detail = await Server.examples.one(id)
  live backlog = await Server.queue.backlog()
  live summary = @detail.summary

  <title>"An example of {@summary.defect}"</title>
  <header>
    <hgroup>
      <h1>{@summary.defect}</h1>
      <p>
        "An invented example, under "
        <a href="/defects/{@summary.defect_id}">"wording {@detail.question.wording_number}"</a>
      </p>
    </hgroup>
    <ExampleActions detail={@detail}/>
  </header>
  <figure class="case">
    <blockquote class="example-text">{@summary.text}</blockquote>
    <figcaption class="row">
      <StatusBadge status={@summary.status}/>
      if @summary.status is :to_grade | :waiting { <span>{progress(@summary)}</span> }
      if @summary.is_mine {
        <span>"Written by you"</span>
      } else if @detail.results is some(results) {
        <span>"Written by {results.author}"</span>
      }
    </figcaption>
  </figure>
  if @summary.status is :to_grade {
    <GradeForm question={@detail.question}/>
  } else {
    <Outcome
      summary={@summary}
      definitions={@detail.question.definitions}
      votes={@detail.results?.rounds.first()?.votes else []}
    />
    <NextStep backlog={@backlog}/>
  }
  if @detail.draft is some(round) { <UnderDraft round={round}/> }
  if @detail.results is some(results) {
    for round in results.rounds if round.wording_number != @detail.question.wording_number {
      <section class="earlier-round">
        <h2>"Under wording {round.wording_number}"</h2>
        <VoteLines votes={round.votes}/>
      </section>
    }
  }
}

// She grades it on another screen, which doesn't show how it was graded before.
view UnderDraft(round: DraftDetail) {
  <section class="draft-round">
    <h2>"Under the draft that's on trial"</h2>
    <div class="row">
      if round.summary.status is :to_grade | :waiting {
        <span>"{round.summary.grade_count} of {round.summary.panel} draft grades in"</span>
      } else {
        <span>"Closed with {round.summary.grade_count} draft grades"</span>
      }
      if round.summary.status is :to_grade {
        <a class="button" href={grading_address(round.summary.id, true)}>
          "Grade it under the draft"
        </a>
      }
    </div>
    if not round.votes.is_empty() { <VoteLines votes={round.votes}/> }
  </section>
}

pub view NextStep(backlog: Backlog) {
  <div class="row">
    if backlog.next_id is some(next_id) {
      <a class="button primary" href={grading_address(next_id, backlog.is_next_draft)}>
        "Next example" <Icon name={icons.arrow_right}/>
      </a>
      <span class="muted">"{backlog.count.with_noun("more is", "more are")} waiting for you."</span>
    } else {
      <a class="button" href="/">"Back to the guide"</a>
      <span class="muted">"Nothing else is waiting for you."</span>
    }
  </div>
}

pub view Outcome(summary: Summary, definitions: Definitions, votes: List<ShownVote>) {
  <p class="outcome" role="status">{outcome_text(summary)}</p>
  <WordingColumns definitions={definitions}>
    view below(grade) {
      <VoteList votes={votes.filter(vote => vote.grade == grade)}/>
    }
  </WordingColumns>
}

fn outcome_text(summary: Summary) -> Text {
  first = summary.grades.first()
    else return "You'll see the grades once {summary.panel} colleagues have given theirs."
  match summary.status {
    :illustration if summary.is_draft =>
      "All {summary.grade_count} graded this {first.name} under the draft."
    :illustration =>
      "All {summary.grade_count} graded this {first.name}, so it's an illustration in the guide."
    :disputed => "The same words led to different grades: {in_words(summary.grades)}."
    else => {
      missing = (summary.panel - summary.grade_count).with_noun("more grade", "more grades")
      "Your grade is in. This needs {missing}, so keep what you see here to yourself."
    }
  }
}
