// These tests break each rule in `State.rules` on purpose. The mutations never do, so nothing else
// would notice if a rule were weakened or removed.

fn wording(number: Int, minor: Str = "Hairline") -> Wording {
  definitions = Definitions { minor, serious: "Open", critical: "Moving" }
  Wording { number, definitions, author_id: "chief", written: Moment.epoch() }
}

fn example_by(author_id: Str) -> Example {
  Example { defect_id: "cracks", author_id, text: "A crack.", written: Moment.epoch() }
}

fn sample_state() -> State {
  var sample = State {}
  sample.defects.insert("cracks", Defect { name: "Cracks", panel: 3, wording: wording(1) })
  sample
}

// Returns the name of the rule that refuses this edit of the sample, if one does.
fn broken_rule(user_id: Str, make_edit: fn(edit State)) -> Text? {
  before = sample_state()
  role = if user_id == "chief" { Role.chief } else { Role.inspector }
  var after = copy before, tx = saved_state.fake_tx(user_id, Moment.epoch(), role.rank())
  make_edit(edit after)
  saved_state.run_rules(before, after, edit tx)
  tx.broken_rule.map(error => "{error.text()}")
}

test "only the chief can set someone else's name" {
  expect broken_rule(each("ann", "chief"), db => db.names.put("ann", "Ann")) is none
  expect broken_rule("bo", db => db.names.put("ann", "Ann"))
    == "only the chief can set someone else's name"
}

test "only the chief changes the guide" {
  rule = "only the chief changes the guide"
  defect = Defect { name: "Damp", panel: 3, wording: wording(1) }
  id = each("cracks", "damp")
  expect broken_rule("chief", db => db.defects.put(id, defect)) is none
  expect broken_rule("ann", db => db.defects.put(id, defect)) == rule
}

test "nobody writes an example in someone else's name" {
  expect broken_rule("ann", db => db.examples.put("new", example_by("ann"))) is none
  expect broken_rule(each("bo", "chief"), db => db.examples.put("new", example_by("ann")))
    == "nobody writes an example in someone else's name"
}
