// A defect's wordings and dropped drafts, newest first, each with what it changed.
import locale
import ../../src/guide { Revision }
import ./wording { WordingChanges, WordingColumns }

pub view WordingHistory(revisions: List<Revision>) {
  <ol class="history">
    for revision in revisions {
      byline = "{revision.author}, {locale.moment_date(revision.written)}"
      previous = revisions.first_where(it => not it.is_dropped and it.number == revision.number - 1)
      <li class.dropped={revision.is_dropped}>
        if revision.is_dropped {
          <h3>"Dropped draft"</h3>
          <small class="muted">"Started by {byline}. It was never in the guide."</small>
        } else {
          <h3>"Wording {revision.number}"</h3>
          <small class="muted">{byline}</small>
        }
        if previous is some(replaced) {
          <WordingChanges before={replaced.definitions} after={revision.definitions}/>
        }
        if previous is none or revision.is_dropped {
          <WordingColumns definitions={revision.definitions}/>
        }
      </li>
    }
  </ol>
}
