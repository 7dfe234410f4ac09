// How examples are listed.
import ../../src/examples { Summary }
import ./example_status { StatusBadge, GradesOrProgress }

pub view ExampleList(summaries: List<Summary>) {
  <ul class="examples">
    for summary in summaries {
      <li>
        <a class="example-text" href="/examples/{summary.id}">{summary.text}</a>
        <div class="row">
          <StatusBadge status={summary.status}/>
          if summary.is_mine { <small class="muted">"Yours"</small> }
          <span class="end"><GradesOrProgress summary={summary}/></span>
        </div>
      </li>
    }
  </ul>
}
