// How one defect's rewrite is doing.
import ../../src/retrials { Retrial, Shift }

pub view RetrialCard(retrial: Retrial) {
  live retried_count = retrial.compared_count + retrial.left_out_count

  <div class="card stack retrial">
    <hgroup>
      <h3>
        <a href="/defects/{retrial.defect_id}?tab=history">
          "{retrial.defect}, wording {retrial.wording_number}"
        </a>
      </h3>
      <p>
        "{@retried_count.with_noun("example has", "examples have")} been tried again"
        if retrial.open_count > 0 {
          ", and {retrial.open_count.with_noun("is", "are")} still open"
        }
        "."
      </p>
    </hgroup>
    <Verdicts
      compared_count={retrial.compared_count}
      left_out_count={retrial.left_out_count}
      shifts={retrial.shifts}
    />
  </div>
}

pub view Verdicts(compared_count: Int, left_out_count: Int, shifts: List<Shift>) {
  if left_out_count > 0 {
    <p class="muted">
      "{compared_count.with_noun("was", "were")} compared. "
      "{left_out_count.with_noun("was", "were")} left out, "
      "since the numbers of grades before and now differ."
    </p>
  }
  if compared_count > 0 {
    <ul class="list">
      for shift in shifts { <ShiftRow shift={shift}/> }
    </ul>
  }
}

view ShiftRow(shift: Shift) {
  <li>
    <div>
      "Between {shift.boundary.label}"
      <small>"{shift.before} split before, {shift.now} now"</small>
    </div>
    if shift.now < shift.before {
      <span class="badge status-illustration">"Clearer"</span>
    } else if shift.now > shift.before {
      <span class="badge status-disputed">"Less clear"</span>
    } else {
      <span class="badge">"No change"</span>
    }
  </li>
}
