// The rules that every change has to follow, whichever mutation made it. `State.rules` names each
// of them. They go by the saved rows, and use none of the code that they judge. The exception is
// reading.stet, which says what reads the same and has its own tests.
part of state

// A respelling makes no new clash, so it's allowed even to someone whose saved name has one.
fn are_new_user_names_free(before: State, after: State) -> Bool {
  after.names.all_changes(before.names, (id, old_name, new_name) => {
    name = new_name else return true
    if old_name is some(previous) and reading.is_same_name(previous, name) { return true }
    not reading.is_same_name(reader_name, name)
      and after.names.all()
        .to_list()
        .all(((other_id, other)) => { other_id == id or not reading.is_same_name(other, name) })
  })
}

// Only new text is tested, so whatever was saved blank still works.
fn are_new_texts_readable(before: State, after: State) -> Bool {
  after.names.all_new_values(before.names, name => name, name => not reading.shows_nothing(name))
    and after.examples.all_new_values(
      before.examples,
      it => it.text,
      it => not reading.shows_nothing(it),
    )
    and after.defects.all_new_values(
      before.defects,
      it => it.name,
      it => not reading.shows_nothing(it),
    )
    and after.defects.all_changes(before.defects, (_, old_defect, new_defect) => {
      current = new_defect else return true
      are_new_definitions_readable(current.wording, old_defect)
        and if current.draft is some(draft) {
          are_new_definitions_readable(draft, old_defect)
        } else {
          true
        }
    })
}

fn are_new_definitions_readable(wording: Wording, previous: Defect?) -> Bool {
  Grade.all.all(grade => {
    text = wording.definitions.of_grade(grade)
    if not reading.shows_nothing(text) { return true }
    defect = previous else return false
    text == defect.wording.definitions.of_grade(grade)
      or (defect.draft is some(draft) and text == draft.definitions.of_grade(grade))
  })
}

// A sender is recorded as herself, and isn't forgotten while the invitation could be accepted.
fn are_inviters_true(before: State, after: State, accounts: members.Members, user_id: Str) -> Bool {
  after.inviters.all_changes(before.inviters, (id, _, new_inviter) => {
    inviter_id = new_inviter else return accounts.get(id)?.invited != true
    inviter_id == user_id
  })
}

fn is_serving_chief(accounts: members.Members, id: Str) -> Bool {
  accounts.get(id) is some(member) and member.role >= Role.chief.rank() and not member.disabled
}

// Only new names are tested, so a defect can still be changed if it was saved with a name that
// clashes.
fn are_new_defect_names_free(before: State, after: State) -> Bool {
  after.defects.all_new_values(
    before.defects,
    defect => defect.name,
    name => {
      after.defects.all().values().count(defect => reading.is_same_name(defect.name, name)) == 1
    },
  )
}

fn are_wordings_in_order(before: State, after: State) -> Bool {
  after.defects.all_changes(before.defects, (id, old_defect, new_defect) => {
    current = new_defect?.wording else return false
    previous = old_defect?.wording else return current.number == 1
    current == previous
      or (current.number == previous.number + 1
        and after.past_wordings.get((id, previous.number)) == previous)
  })
}

// A new number takes the illustrations away, and lets everyone grade each example again.
fn are_new_wordings_different(before: State, after: State) -> Bool {
  after.defects.all_changes(before.defects, (_, old_defect, new_defect) => {
    previous = old_defect?.wording else return true
    current = new_defect?.wording else return true
    current.number == previous.number
      or not reading.is_same_wording(current.definitions, previous.definitions)
  })
}

// The history has only the wordings that were really in the guide.
fn is_history_true(before: State, after: State) -> Bool {
  after.past_wordings.all_changes(before.past_wordings, (key, old_wording, new_wording) => {
    (defect_id, number) = key
    replaced = before.defects.get(defect_id)?.wording else return false
    old_wording is none
      and new_wording == replaced
      and number == replaced.number
      and after.defects.get(defect_id)?.wording != replaced
  })
}

fn are_drafts_in_order(before: State, after: State) -> Bool {
  after.defects.all_changes(before.defects, (id, old_defect, new_defect) => {
    current = new_defect else return true
    previous = old_defect else return current.draft is none
    match (previous.draft, current.draft) {
      (none, none) => true
      (none, some(started)) =>
        not reading.is_same_wording(started.definitions, current.wording.definitions)
      (some(draft), some(kept)) => kept == draft and current.wording == previous.wording
      (some(draft), none) => if current.wording == previous.wording {
        after.dropped_drafts.get((id, draft.serial)) == draft
      } else {
        current.wording.serial == draft.serial and current.wording.definitions == draft.definitions
      }
    }
  })
}

// A dropped draft stays dropped, and nothing else is listed as one.
fn are_dropped_drafts_true(before: State, after: State) -> Bool {
  after.dropped_drafts.all_changes(before.dropped_drafts, (key, old_draft, new_draft) => {
    (defect_id, serial) = key
    previous = before.defects.get(defect_id) else return false
    current = after.defects.get(defect_id) else return false
    draft = previous.draft else return false
    old_draft is none
      and new_draft == draft
      and serial == draft.serial
      and current.draft is none
      and current.wording == previous.wording
  })
}

// Votes go by serial, so this is what makes a grade count only for the words that its grader read.
fn are_serials_new(before: State, after: State) -> Bool {
  after.defects.all_changes(before.defects, (_, old_defect, new_defect) => {
    previous = old_defect else return true
    current = new_defect else return true
    if previous.draft is not none { return current.last_draft == previous.last_draft }

    highest = max(previous.wording.serial, previous.last_draft)
    is_reworded = current.wording != previous.wording
    if current.draft is some(started) {
      not is_reworded and started.serial > highest and current.last_draft == started.serial
    } else {
      current.last_draft == previous.last_draft
        and (not is_reworded or current.wording.serial > highest)
    }
  })
}

fn are_amendments_allowed(before: State, after: State, user_id: Str, is_chief: Bool) -> Bool {
  after.examples.all_changes(before.examples, (id, old_example, new_example) => {
    previous = old_example else return true
    current = new_example else return false
    is_own_and_ungraded = previous.author_id == user_id and after.votes.count_under(id) == 0
    may_withdraw = is_own_and_ungraded or is_chief
    current.defect_id == previous.defect_id
      and current.author_id == previous.author_id
      and (current.text == previous.text or is_own_and_ungraded)
      and (current.is_withdrawn == previous.is_withdrawn or (current.is_withdrawn and may_withdraw))
  })
}

// An example is graded under the current wording until it closes, and then under any draft.
fn open_serial(defect: Defect, closed_under: Int) -> Int? {
  if closed_under < defect.wording.serial { return defect.wording.serial }
  serial = try defect.draft?.serial
  if closed_under < serial { serial } else { none }
}

fn are_new_votes_fair(before: State, after: State, user_id: Str) -> Bool {
  after.votes.all_changes(before.votes, (key, _, vote) => {
    (example_id, serial, grader_id) = key
    example = before.examples.get(example_id) else return false
    defect = before.defects.get(example.defect_id) else return false
    grader_id == user_id
      and example.author_id != user_id
      and not example.is_withdrawn
      and not defect.is_archived
      and open_serial(defect, example.closed_under) == serial
      and vote?.owner == example_id
  })
}

// Since `closed_under` can only become the serial of its open round, an example can't be reopened
// for people who have seen its grades, or close under a draft before it has under the wording.
fn are_closings_in_order(before: State, after: State) -> Bool {
  after.examples.all_changes(before.examples, (id, old_example, new_example) => {
    example = new_example else return true
    serial = example.closed_under
    closed_before = old_example?.closed_under else 0
    if serial == closed_before { return true }
    defect = after.defects.get(example.defect_id) else return false
    vote_count = after.votes.count_under((id, serial))
    open_serial(defect, closed_before) == serial and vote_count >= defect.panel and vote_count >= 3
  })
}

// Closing an example shows its grades to everyone.
fn are_closers_entitled(before: State, after: State, user_id: Str, is_chief: Bool) -> Bool {
  after.examples.all_changes(before.examples, (id, old_example, new_example) => {
    example = new_example else return true
    if example.closed_under == (old_example?.closed_under else 0) { return true }
    own_key = (Text(id), example.closed_under, Text(user_id))
    has_just_graded = after.votes.has(own_key) and not before.votes.has(own_key)
    has_just_graded or (is_chief and is_panel_lowered(before, after, example.defect_id))
  })
}

fn is_panel_lowered(before: State, after: State, defect_id: Str) -> Bool {
  previous = before.defects.get(defect_id) else return false
  current = after.defects.get(defect_id) else return false
  current.panel < previous.panel
}

// An example that could stay open with a full panel might do so only when its grades differ, and so
// give them away.
fn are_full_panels_closed(before: State, after: State) -> Bool {
  after.votes.all_changes(before.votes, (key, _, _) => not is_full_and_open(after, key.0, key.1))
    and after.defects.all_changes(before.defects, (defect_id, _, _) => {
      if not is_panel_lowered(before, after, defect_id) { return true }
      ids = after.examples.all_with_key(it => it.defect, defect_id).keys()
      ids.all(id => not is_left_open(before, after, id))
    })
}

// The round that was open before this change is full, and still open.
fn is_left_open(before: State, after: State, id: Str) -> Bool {
  example = before.examples.get(id) else return false
  defect = after.defects.get(example.defect_id) else return false
  serial = open_serial(defect, example.closed_under) else return false
  is_full_and_open(after, id, serial)
}

fn is_full_and_open(db: State, id: Str, serial: Int) -> Bool {
  example = db.examples.get(id) else return false
  defect = db.defects.get(example.defect_id) else return false
  not example.is_withdrawn
    and example.closed_under < serial
    and db.votes.count_under((id, serial)) >= defect.panel
}
