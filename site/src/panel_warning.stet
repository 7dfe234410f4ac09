// Tells a chief that the firm is too small for a defect's panel.
import ../../share/grades { Panel }
import ../../src/people

pub view PanelWarning(panel: Panel) {
  live everyone = Server.people.list()

  if @everyone is some(everyone) {
    present = everyone.count(person => not person.is_invited and not person.is_disabled)
    needed = panel + 1  // Nobody grades her own example.
    if present < needed {
      <p class="alert primary screen-only" role="status">
        <span>
          <strong>"There are too few people. "</strong>
          "An example of this defect takes {needed} people to close, counting its author, "
          "and the firm has {present}. Those who are disabled or haven't joined yet don't count."
        </span>
      </p>
    }
  }
}
