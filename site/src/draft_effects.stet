// What adopting a draft would do to a defect's illustrations.
import ../../share/grades { Grade }
import ../../src/forecasts { Affected, Effect }

table Group | title: Str {
  moved     | "Moved to another grade"
  lost      | "Lost to a dispute"
  gained    | "Gained"
  kept      | "Kept"
  awaiting  | "Awaiting grades, and out of the guide until agreed"
}

table group_of(effect: Effect) -> Group {
  :moved(_, _) => :moved
  :lost(_)     => :lost
  :gained(_)   => :gained
  :kept(_)     => :kept
  :awaiting(_) => :awaiting
}

fn Group.size_in(self, affected: [Affected]) -> Int {
  affected.count(it => group_of(it.effect) == self)
}

pub fn counts_in_words(affected: [Affected]) -> Text {
  counts = Group.all.map(group => "{group.size_in(affected)} {group.title.lower_ascii()}")
  "Illustrations: {counts.join("; ")}."
}

pub view EffectLists(affected: List<Affected>) {
  <div class="effects">
    <h4>"What adopting would do to the illustrations"</h4>
    for group in Group.all {
      size = group.size_in(affected)
      <div class="effect-{group.name}" class.stands-out={group is :moved and size > 0}>
        <h5 class.muted={size == 0}>"{group.title}: {size}"</h5>
        if size > 0 {
          <ul>
            for example in affected if group_of(example.effect) == group {
              <AffectedRow example={example}/>
            }
          </ul>
        }
      </div>
    }
  </div>
}

view AffectedRow(example: Affected) {
  <li>
    <a class="example-text" href="/examples/{example.example_id}">{example.text}</a>
    <small>
      match example.effect {
        :moved(from, to) => {
          "from " <GradeName grade={from}/> " to " <GradeName grade={to}/>
        }
        :lost(grade) | :awaiting(grade) => { "in the guide as " <GradeName grade={grade}/> }
        :gained(grade) | :kept(grade) => { "as " <GradeName grade={grade}/> }
      }
    </small>
  </li>
}

view GradeName(grade: Grade) { <strong class="grade-{grade.name}">{grade.name}</strong> }
