// The examples that are waiting for this inspector's grade.
import icons { Icon }
import ../../src/queue
import ./example_status { DraftBadge, GradesOrProgress }
import ./grade_form { grading_address }
import ./layout { Empty, Shell }

view QueueScreen() at "/grade" in Shell {
  live waiting = await Server.queue.list()

  <title>"To grade"</title>
  <header>
    <hgroup>
      <h1>"To grade"</h1>
      <p>"A chief sees a tally of each person's grades. Go by the wording, and don't confer."</p>
    </hgroup>
    if @waiting.first() is some(first) {
      <a class="button primary" href={grading_address(first.id, first.is_draft)}>
        "Start grading" <Icon name={icons.arrow_right}/>
      </a>
    }
  </header>
  if @waiting.is_empty() {
    <Empty title="Nothing is waiting for you">
      "Have you met a case that was hard to grade? "
      <a href="/">"Pick its defect"</a>
      " and invent one like it."
    </Empty>
  }
  <ul class="examples">
    for summary in @waiting {
      <li>
        <a class="example-text" href={grading_address(summary.id, summary.is_draft)}>
          {summary.text}
        </a>
        <div class="row">
          <small class="muted">{summary.defect}</small>
          if summary.is_draft { <DraftBadge/> }
          <span class="end"><GradesOrProgress summary={summary}/></span>
        </div>
      </li>
    }
  </ul>
}
