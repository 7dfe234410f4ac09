// These tests break each rule in `State.rules` on purpose. The mutations never do, so nothing else
// would notice if a rule were weakened or removed.

fn wording(number: Int, minor: Str = "Hairline") -> Wording {
  definitions = Definitions { minor, serious: "Open", critical: "Moving" }
  Wording { number, serial: number, definitions, author_id: "chief", written: Moment.epoch() }
}

fn example_by(author_id: Str) -> Example {
  Example { defect_id: "cracks", author_id, text: "A crack.", written: Moment.epoch() }
}

fn put_vote(
  edit db: State,
  example_id: Str,
  grader_id: Str,
  serial: Int = 2,
  grade: Grade = :minor,
) {
  db.votes.put((example_id, serial, grader_id), Private(example_id, Vote { grade, reason: "" }))
}

fn set_closed_under(edit db: State, id: Str, serial: Int) {
  _ = db.examples.update(id, example => { example.closed_under = serial })
}

fn set_panel(edit db: State, panel: Panel) {
  _ = db.defects.update("cracks", defect => { defect.panel = panel })
}

// Cracks is in its second wording. Ann has written three examples: "fresh" has no grades, "open"
// has Bo's and Cy's, and "closed" has Di's too. A fourth is "withdrawn".
fn sample_state() -> State {
  var sample = State {}
  sample.defects.insert("cracks", Defect { name: "Cracks", panel: 3, wording: wording(2) })
  sample.past_wordings.insert(("cracks", 1), wording(1))
  for id in ["fresh", "open", "closed"] { sample.examples.insert(id, example_by("ann")) }
  for grader_id in ["bo", "cy"] { put_vote(edit sample, "open", grader_id) }
  for grader_id in ["bo", "cy", "di"] { put_vote(edit sample, "closed", grader_id) }
  set_closed_under(edit sample, "closed", 2)
  sample.examples.insert("withdrawn", Example { ..example_by("ann"), is_withdrawn: true })
  sample
}

// Here "open" has a third grade, which is Di's, and needs more.
fn sample_with_panel(panel: Panel) -> State {
  var sample = sample_state()
  set_panel(edit sample, panel)
  put_vote(edit sample, "open", "di")
  sample
}

// Returns the name of the rule that refuses this edit of the sample, if one does.
fn broken_rule(user_id: Str, make_edit: fn(edit State)) -> Text? {
  broken_rule_from(sample_state(), user_id, make_edit)
}

fn broken_rule_from(before: State, user_id: Str, make_edit: fn(edit State)) -> Text? {
  role = if user_id == "chief" { Role.chief } else { Role.inspector }
  var after = copy before, tx = saved_state.fake_tx(user_id, Moment.epoch(), role.rank())
  make_edit(edit after)
  saved_state.run_rules(before, after, edit tx)
  tx.broken_rule.map(error => "{error.text()}")
}

test "only the chief can set someone else's name" {
  expect broken_rule(each("ann", "chief"), db => db.names.put("ann", "Ann")) is none
  expect broken_rule("bo", db => db.names.put("ann", "Ann"))
    == "only the chief can set someone else's name"
}

test "nobody is given a name that reads like someone else's, or like the reader's own" {
  rule = "nobody is given a name that reads like someone else's, or like the reader's own"
  var named = sample_state()
  for (id, name) in [("bo", "Bo"), ("cy", "Cy"), ("twin", "Cy"), ("di", "You")] {
    named.names.put(id, name)
  }

  for (id, name) in [("bo", " cY"), ("new", "B\u{ad}o"), ("cy", "Bo")] {
    expect broken_rule_from(named, "chief", db => db.names.put(id, name)) == rule
  }

  expect broken_rule("bo", db => db.names.put("bo", "YOU")) == rule
  expect broken_rule("chief", db => {
    for id in ["eve", "fay"] { db.names.put(id, "Eve") }
  }) == rule

  for (id, name) in [
    ("bo", "BO"), ("new", "Eve"), ("twin", "CY"), ("twin", "Cy B"), ("di", "you"),
  ] {
    expect broken_rule_from(named, "chief", db => db.names.put(id, name)) is none
  }

  expect broken_rule_from(named, "chief", db => db.names.remove("twin")) is none
}

test "no name, definition or example is given blank text" {
  (rule, blank) = ("no name, definition or example is given blank text", " \u{ad}")
  expect broken_rule("bo", db => db.names.put("bo", blank)) == rule
  expect broken_rule("ann", db => db.examples.put("new", Example {
    ..example_by("ann"),
    text: blank,
  })) == rule

  expect broken_rule("chief", db => edit_cracks(edit db, it => { it.name = blank })) == rule
  expect broken_rule("chief", db => reword(edit db, 3, minor: blank)) == rule
  expect broken_rule("chief", db => start_draft(edit db, draft(minor: blank))) == rule

  var saved_blank = sample_after_drop()
  start_draft(edit saved_blank, draft(minor: blank))
  expect broken_rule_from(saved_blank, "chief", db => publish(edit db, draft(minor: blank))) is none
}

// What a change does to the sender of an invitation that's left open.
type Slip = nothing | disabled | demoted | forgotten | misattributed

test "an invitation lasts only while its last sender is a chief who isn't disabled" {
  rule = "an invitation lasts only while its last sender is a chief who isn't disabled"
  var tx = saved_state.fake_tx("chief", Moment.epoch(), Role.chief.rank())
  xa = members.add_account(edit tx, "xa@example.com", members.no_password(), database).id
  yo = members.add_account(edit tx, "yo@example.com", members.no_password(), database).id
  members.set_role(edit tx, xa, Role.chief.rank(), members.allowed_by_app(), database)
  var before = sample_state()
  before.inviters.put(yo, xa)
  var after = copy before
  slip = each(Slip.nothing, :disabled, :demoted, :forgotten, :misattributed)
  match slip {
    :nothing => {}
    :disabled => members.disable(edit tx, xa, members.allowed_by_app(), database)
    :demoted =>
      members.set_role(edit tx, xa, Role.inspector.rank(), members.allowed_by_app(), database)
    :forgotten => after.inviters.remove(yo)
    :misattributed => after.inviters.put("zed", xa)
  }

  saved_state.run_rules(before, after, edit tx)
  broken = tx.broken_rule.map(error => "{error.text()}")
  expect if slip is :nothing { broken is none } else { broken == rule }
}

test "only the chief changes the guide" {
  rule = "only the chief changes the guide"
  (id, number) = each(("cracks", 2), ("damp", 1))
  defect = Defect { name: "Damp", panel: 3, wording: wording(number) }
  expect broken_rule("chief", db => db.defects.put(id, defect)) is none
  expect broken_rule("ann", db => db.defects.put(id, defect)) == rule
}

test "nobody writes an example in someone else's name" {
  expect broken_rule("ann", db => db.examples.put("new", example_by("ann"))) is none
  expect broken_rule(each("bo", "chief"), db => db.examples.put("new", example_by("ann")))
    == "nobody writes an example in someone else's name"
}

test "a grade is final" {
  (rule, user_id) = ("a grade is final", each("bo", "chief"))
  expect broken_rule(user_id, db => put_vote(edit db, "open", "bo", grade: :serious)) == rule
  expect broken_rule(user_id, db => db.votes.remove(("open", 2, "bo"))) == rule
}

test "a grade is one's own, on a colleague's open example, under the current wording or draft" {
  rule = "a grade is one's own, on a colleague's open example, under the current wording or draft"
  expect broken_rule("di", db => put_vote(edit db, "fresh", "di")) is none
  expect broken_rule("chief", db => put_vote(edit db, "open", "di")) == rule
  expect broken_rule("ann", db => put_vote(edit db, "open", "ann")) == rule
  expect broken_rule("eve", db => put_vote(edit db, each("closed", "withdrawn", "missing"), "eve"))
    == rule
  expect broken_rule("di", db => put_vote(edit db, "open", "di", serial: each(1, 3))) == rule

  // Whoever may see the closed example's grades could read this one.
  misfiled = Private("closed", Vote { grade: :minor, reason: "" })
  expect broken_rule("di", db => db.votes.put(("open", 2, "di"), misfiled)) == rule

  var archived = sample_state()
  _ = archived.defects.update("cracks", defect => { defect.is_archived = true })
  expect broken_rule_from(archived, "di", db => put_vote(edit db, "fresh", "di")) == rule
}

test "an example closes only with a full panel, and only a new wording opens it again" {
  rule = "an example closes only with a full panel, and only a new wording opens it again"
  expect broken_rule("chief", db => set_closed_under(edit db, "open", 2)) == rule
  expect broken_rule("chief", db => set_closed_under(edit db, "closed", each(0, 1, 3))) == rule
  expect broken_rule("di", db => {
    put_vote(edit db, "open", "di")
    set_closed_under(edit db, "open", 2)
  }) is none

  expect broken_rule_from(sample_with_panel(5), "eve", db => {
    put_vote(edit db, "open", "eve")
    set_closed_under(edit db, "open", 2)
  }) == rule

  expect broken_rule_from(sample_with_panel(5), "chief", db => {
    set_panel(edit db, 4)
    set_closed_under(edit db, "open", 2)
  }) == rule
}

test "only its last grader, or a chief who lowers its panel, closes an example" {
  rule = "only its last grader, or a chief who lowers its panel, closes an example"
  expect broken_rule_from(sample_with_panel(4), "chief", db => {
    set_panel(edit db, 3)
    set_closed_under(edit db, "open", 2)
  }) is none

  // No mutation leaves an example like this one, which is full and still open.
  user_id = each("ann", "di", "eve", "chief")
  expect broken_rule_from(sample_with_panel(3), user_id, db => set_closed_under(edit db, "open", 2))
    == rule
  expect broken_rule_from(sample_with_panel(3), "eve", db => {
    put_vote(edit db, "fresh", "eve")
    set_closed_under(edit db, "open", 2)
  }) == rule
}

test "an example closes as soon as its panel is full" {
  rule = "an example closes as soon as its panel is full"
  expect broken_rule("di", db => put_vote(edit db, "open", "di")) == rule
  expect broken_rule_from(sample_with_panel(5), "chief", db => set_panel(edit db, 3)) == rule
  expect broken_rule_from(sample_with_panel(5), "chief", db => set_panel(edit db, 4)) is none
  expect broken_rule_from(sample_with_panel(5), "eve", db => put_vote(edit db, "open", "eve"))
    is none
}

test "a changed wording gets the next number, and the earlier ones are kept" {
  rule = "a changed wording gets the next number, and the earlier ones are kept"
  expect broken_rule("chief", db => reword(edit db, 3)) is none
  expect broken_rule("chief", db => reword(edit db, each(1, 2, 4))) == rule
  expect broken_rule("chief", db => {
    reword(edit db, 3)
    db.past_wordings.remove(("cracks", each(1, 2)))
  }) == rule

  expect broken_rule("chief", db => db.defects.remove("cracks")) == rule
  expect broken_rule("chief", db => db.past_wordings.put(("cracks", 1), wording(1, "Faint")))
    == rule

  // None of these has been replaced.
  key = each(("cracks", 0), ("cracks", 2), ("damp", 1))
  expect broken_rule("chief", db => db.past_wordings.put(key, wording(key.1))) == rule
}

fn reword(edit db: State, number: Int, minor: Str = "Narrow") {
  db.past_wordings.put(("cracks", 2), wording(2))
  _ = db.defects.update("cracks", defect => { defect.wording = wording(number, minor: minor) })
}

test "a new wording doesn't read the same as the one that it replaces" {
  minor = each("Hairline", " Hairline\n", "Hair\u{ad}line")
  expect broken_rule("chief", db => reword(edit db, 3, minor: minor))
    == "a new wording doesn't read the same as the one that it replaces"
}

test "no two defects have the same name" {
  twin = Defect { name: each("Cracks", " CRACKS", "Cra\u{ad}cks"), panel: 3, wording: wording(1) }
  expect broken_rule("chief", db => db.defects.put("twin", twin))
    == "no two defects have the same name"

  var clashing = sample_state()
  clashing.defects.put("twin", twin)
  expect broken_rule_from(clashing, "chief", db => set_panel(edit db, 4)) is none
}

test "only its author changes an example, before it's graded, though the chief may withdraw it" {
  rule = "only its author changes an example, before it's graded, though the chief may withdraw it"
  corrected = Example { ..example_by("ann"), text: "A gap." }
  withdrawn = Example { ..example_by("ann"), is_withdrawn: true }
  expect broken_rule("ann", db => db.examples.put("fresh", corrected)) is none
  expect broken_rule("ann", db => db.examples.put("fresh", withdrawn)) is none
  expect broken_rule("chief", db => db.examples.put("open", withdrawn)) is none

  for (user_id, id, example) in [
    ("ann", "open", copy corrected),
    ("ann", "open", copy withdrawn),
    ("bo", "fresh", copy withdrawn),
    ("chief", "fresh", copy corrected),
    ("bo", "fresh", example_by("bo")),
    ("chief", "withdrawn", example_by("ann")),
    ("ann", "open", Example { ..example_by("ann"), defect_id: "damp" }),
  ] {
    expect broken_rule(user_id, db => db.examples.put(id, example)) == rule
  }

  expect broken_rule("chief", db => db.examples.remove("open")) == rule
}

// ## Drafts

fn draft(serial: Int = 4, minor: Str = "Faint") -> Wording {
  Wording { ..wording(3, minor: minor), serial }
}

fn edit_cracks(edit db: State, change: fn(edit Defect)) { _ = db.defects.update("cracks", change) }

fn start_draft(edit db: State, started: Wording) {
  edit_cracks(edit db, defect => {
    defect.draft = started
    defect.last_draft = started.serial
  })
}

// Here Cracks has had a draft, with serial 3, and it was dropped.
fn sample_after_drop() -> State {
  var sample = sample_state()
  sample.dropped_drafts.insert(("cracks", 3), draft(serial: 3))
  edit_cracks(edit sample, defect => { defect.last_draft = 3 })
  sample
}

// Here a second draft is on trial, with serial 4.
fn sample_with_draft() -> State {
  var sample = sample_after_drop()
  start_draft(edit sample, draft())
  sample
}

fn publish(edit db: State, published: Wording) {
  db.past_wordings.put(("cracks", 2), wording(2))
  edit_cracks(edit db, defect => {
    defect.draft = none
    defect.wording = published
  })
}

test "a draft has new words, and stays as it is until it's adopted or the history has it as dropped" {
  rule =
    "a draft has new words, and stays as it is until it's adopted or the history has it as dropped"
  expect broken_rule("chief", db => start_draft(edit db, draft())) is none
  expect broken_rule("ann", db => start_draft(edit db, draft()))
    == "only the chief changes the guide"
  expect broken_rule("chief", db => start_draft(edit db, draft(minor: " Hairline"))) == rule

  drafting = sample_with_draft()
  expect broken_rule_from(drafting, "chief", db => publish(edit db, draft())) is none
  for other in [draft(minor: "Dry"), draft(serial: 5)] {
    expect broken_rule_from(drafting, "chief", db => start_draft(edit db, other)) == rule
    expect broken_rule_from(drafting, "chief", db => publish(edit db, other)) == rule
  }

  expect broken_rule_from(drafting, "chief", db => reword(edit db, 3)) == rule
  expect broken_rule_from(drafting, "chief", db => db.dropped_drafts.remove(("cracks", 3))) == rule
  for (is_ended, is_listed) in [(true, true), (true, false), (false, true)] {
    broken = broken_rule_from(drafting, "chief", db => {
      if is_ended {
        edit_cracks(edit db, defect => { defect.draft = none })
      }

      if is_listed { db.dropped_drafts.put(("cracks", 4), draft()) }
    })

    expect if is_ended and is_listed { broken is none } else { broken == rule }
  }
}

test "new words get a new serial, so that no earlier grade counts for them" {
  rule = "new words get a new serial, so that no earlier grade counts for them"
  (sample, used) = (sample_after_drop(), draft(serial: each(1, 2, 3)))
  expect broken_rule_from(sample, "chief", db => start_draft(edit db, draft())) is none
  expect broken_rule_from(sample, "chief", db => publish(edit db, draft())) is none
  expect broken_rule_from(sample, "chief", db => start_draft(edit db, draft(serial: 3))) == rule
  expect broken_rule_from(sample, "chief", db => publish(edit db, used)) == rule
  for before in [copy sample, sample_with_draft()] {
    expect broken_rule_from(before, "chief", db => edit_cracks(edit db, it => {
      it.last_draft = 0
    })) == rule
  }
}

test "only an example that has closed is graded under a draft, and only under the one on trial" {
  rule = "a grade is one's own, on a colleague's open example, under the current wording or draft"
  drafting = sample_with_draft()
  expect broken_rule_from(drafting, "bo", db => put_vote(edit db, "closed", "bo", serial: 4))
    is none
  (grader, id, serial) =
    each(("bo", "open", 4), ("ann", "closed", 4), ("bo", "closed", 3), ("eve", "closed", 2))
  expect broken_rule_from(drafting, grader, db => put_vote(edit db, id, grader, serial: serial))
    == rule
}

test "a round under a draft closes just when its panel is full" {
  too_soon = "an example closes only with a full panel, and only a new wording opens it again"
  too_late = "an example closes as soon as its panel is full"
  var sample = sample_with_draft()
  for grader in ["bo", "cy"] { put_vote(edit sample, "closed", grader, serial: 4) }
  expect broken_rule_from(sample, "chief", db => set_closed_under(edit db, "closed", 4)) == too_soon
  expect broken_rule_from(sample, "di", db => put_vote(edit db, "closed", "di", serial: 4))
    == too_late

  set_panel(edit sample, 4)
  put_vote(edit sample, "closed", "di", serial: 4)
  expect broken_rule_from(sample, "chief", db => set_panel(edit db, 3)) == too_late
  expect broken_rule_from(sample, "chief", db => {
    set_panel(edit db, 3)
    set_closed_under(edit db, "closed", 4)
  }) is none

  set_closed_under(edit sample, "closed", 4)
  expect broken_rule_from(sample, "chief", db => set_closed_under(edit db, "closed", 2)) == too_soon
}
