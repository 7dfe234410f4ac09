// Shows the chief where the wording is failing, and what to rewrite next.
import icons { Icon }
import ../../src/forecasts
import ../../src/report { Finding, Overview }
import ../../src/retrials
import ./draft_card { DraftCard }
import ./layout { Empty, Shell }
import ./retrial_card { RetrialCard }

view BoundariesScreen() at "/boundaries" in Shell {
  live overview = await Server.report.overview()
  live most_closed = @overview.findings.map(finding => finding.closed_count).max() else 1
  live rewritten = await Server.retrials.list()
  live on_trial = await Server.forecasts.list()

  <title>"Boundaries"</title>
  <header>
    <hgroup>
      <h1>"Where we disagree"</h1>
      <p>"An example counts here once it has closed under its current wording."</p>
    </hgroup>
  </header>
  <dl class="stats">
    <div><dt>"Graded alike"</dt><dd>"{@overview.agreed_count}"</dd></div>
    <div><dt>"Disputed"</dt><dd>"{@overview.disputed_count}"</dd></div>
    <div><dt>"Still open"</dt><dd>"{@overview.open_count}"</dd></div>
  </dl>
  if @overview.findings.first() is some(worst) {
    <WorstBoundary
      worst={worst}
      level_count={@overview.findings.count(it => is_level(it, worst)) - 1}
    />
    <section>
      <h2>"Boundaries by the examples that they split"</h2>
      <ol class="ranking">
        for finding in @overview.findings key (finding.defect_id, finding.boundary) {
          <RankingRow finding={finding} scale={@most_closed}/>
        }
      </ol>
    </section>
  } else if @overview.agreed_count > 0 {
    <Empty title="No boundary is in dispute">"Ask for examples that are closer to the line."</Empty>
  } else {
    <Empty title="No example has closed yet">
      "Disagreements will show here as the grades come in."
    </Empty>
  }
  if not @on_trial.is_empty() {
    <section>
      <h2>"Drafts on trial"</h2>
      for forecast in @on_trial key forecast.draft.defect_id { <DraftCard forecast={forecast}/> }
    </section>
  }
  if not @rewritten.is_empty() {
    <section>
      <h2>"Have the rewrites helped?"</h2>
      <div class="retrials">
        for retrial in @rewritten { <RetrialCard retrial={retrial}/> }
      </div>
    </section>
  }
}

fn is_level(a: Finding, b: Finding) -> Bool {
  a.split_count == b.split_count and a.closed_count == b.closed_count
}

view WorstBoundary(worst: Finding, level_count: Int) {
  live boundary = worst.boundary

  <div class="card worst">
    <hgroup>
      <p class="eyebrow">"Causes the most disagreement"</p>
      <h2>"{worst.defect}: between {@boundary.label}"</h2>
      <p class="evidence">
        "Inspectors came down on both sides in {worst.split_count} of {worst.closed_count.with_noun("closed example", "closed examples")}."
        if level_count > 0 {
          " It's level with {level_count.with_noun("other boundary", "other boundaries")}."
        }
      </p>
    </hgroup>
    <div class="wording pair">
      for grade in [@boundary.below, @boundary.above] {
        <div class="grade-{grade.name}">
          <h3>{grade.label}</h3>
          <p class="definition">{worst.definitions.of_grade(grade)}</p>
        </div>
      }
    </div>
    <a class="button primary" href="/defects/{worst.defect_id}/rewrite">
      <Icon name={icons.pencil}/>
      "See why, and rewrite it"
    </a>
  </div>
}

// The track is the defect's closed examples, and the bar is those that are split. `scale` is the
// count that fills the row.
view RankingRow(finding: Finding, scale: Int) {
  <li>
    <div>
      <a href="/defects/{finding.defect_id}/rewrite">{finding.defect}</a>
      <small class="muted">"Between {finding.boundary.label}"</small>
    </div>
    <div class="track" style.width="{finding.closed_count * 100 / scale}%" aria-hidden="true">
      <div class="bar" style.width="{finding.split_count * 100 / finding.closed_count}%"></div>
    </div>
    <span class="number">"{finding.split_count} of {finding.closed_count}"</span>
  </li>
}
