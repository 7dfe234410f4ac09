// How one defect's rewrite is doing.
import ../../src/retrials { Retrial }
import ./verdicts { Verdicts }

pub view RetrialCard(retrial: Retrial) {
  live retried_count = retrial.compared_count + retrial.left_out_count

  <div class="card stack retrial">
    <hgroup>
      <h3>
        <a href="/defects/{retrial.defect_id}?tab=history">
          "{retrial.defect}, wording {retrial.wording_number}"
        </a>
      </h3>
      <p>
        "{@retried_count.with_noun("example has", "examples have")} been tried again"
        if retrial.open_count > 0 {
          ", and {retrial.open_count.with_noun("is", "are")} still open"
        }
        "."
      </p>
    </hgroup>
    <Verdicts
      compared_count={retrial.compared_count}
      left_out_count={retrial.left_out_count}
      shifts={retrial.shifts}
    />
  </div>
}
