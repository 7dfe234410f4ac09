// Whether a rewrite or a draft has made each boundary clearer.
import ../../src/comparisons { Shift }

pub view Verdicts(compared_count: Int, left_out_count: Int, shifts: List<Shift>) {
  if left_out_count > 0 {
    <p class="muted">
      "{compared_count.with_noun("was", "were")} compared. "
      "{left_out_count.with_noun("was", "were")} left out, "
      "since the numbers of grades before and now differ."
    </p>
  }
  if compared_count > 0 {
    <ul class="list">
      for shift in shifts { <ShiftRow shift={shift}/> }
    </ul>
  }
}

view ShiftRow(shift: Shift) {
  <li>
    <div>
      "Between {shift.boundary.label}"
      <small>"{shift.before} split before, {shift.now} now"</small>
    </div>
    if shift.now < shift.before {
      <span class="badge status-illustration">"Clearer"</span>
    } else if shift.now > shift.before {
      <span class="badge status-disputed">"Less clear"</span>
    } else {
      <span class="badge">"No change"</span>
    }
  </li>
}
