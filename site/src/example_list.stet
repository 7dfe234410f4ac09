// How examples are listed.
import ../../src/examples { Summary }

pub view ExampleList(summaries: List<Summary>) {
  <ul class="list examples">
    for summary in summaries {
      <li>
        <div>
          <span class="example-text">{summary.text}</span>
          if summary.is_mine { <small>"Yours"</small> }
        </div>
      </li>
    }
  </ul>
}
