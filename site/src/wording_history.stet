// A defect's wordings, newest first, each with what it changed.
import locale
import ../../src/guide { Revision }
import ./wording { WordingChanges, WordingColumns }

pub view WordingHistory(revisions: List<Revision>) {
  <ol class="history">
    for i, revision in revisions {
      <li>
        <h3>"Wording {revision.number}"</h3>
        <small class="muted">"{revision.author}, {locale.moment_date(revision.written)}"</small>
        if revisions.get(i + 1) is some(previous) {
          <WordingChanges before={previous.definitions} after={revision.definitions}/>
        } else {
          <WordingColumns definitions={revision.definitions}/>
        }
      </li>
    }
  </ol>
}
