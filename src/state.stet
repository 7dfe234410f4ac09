// What the server saves, and the rules that it follows. Rows are held in memory, and each change is
// synced to a log on disk before the reply is sent.
part rules

import server/members
import server/private_rows { Private }
import server/saved_state
import server/store
import ../share/grades { Definitions, Grade, Panel }
import ../share/reader { reader_name }
import ./reading
import ./roles { Role }

// A form shows the message that follows each `where`, and blanks.stet takes its own from there.
pub type UserName = Text
  where not it.is_blank() and it.char_count() <= 100, "Enter a name of up to 100 characters."

pub type DefectName = Text
  where not it.is_blank() and it.char_count() <= 80, "Name the defect in up to 80 characters."

pub type ExampleText = Text
  where not it.is_blank() and it.char_count() <= 500,
    "Describe the example in up to 500 characters."

pub type Reason = Text where it.char_count() <= 300, "Keep your reason to 300 characters."

// One version of a defect's definitions, in the guide or as a draft.
pub data Wording {
  // What people call it. The first is number 1, and a draft has the one that it would get.
  number: Int,

  // What its grades are filed under. A defect never gives the same serial to other words.
  serial: Int,
  definitions: Definitions,
  author_id: Text,
  written: Moment,
}

pub Wording is store.Row {
  version = 2
  fn upgrade(take old: WordingV1) -> Wording {
    Wording {
      number: old.number,
      serial: old.number,
      definitions: old.definitions,
      author_id: old.author_id,
      written: old.written,
    }
  }
}

// A wording from before there were drafts, when grades were filed under its number.
data WordingV1 { number: Int, definitions: Definitions, author_id: Text, written: Moment }

pub WordingV1 is store.Row

pub data Defect {
  name: DefectName,
  panel: Panel,
  wording: Wording,
  is_archived: Bool = false,

  // The draft that's on trial. It keeps its serial if it's adopted, so its grades go with it.
  draft: Wording? = none,

  // The serial of the latest draft, whatever became of it, or 0.
  last_draft: Int = 0,
} where if draft is some(on_trial) { on_trial.serial > wording.serial } else { true }

pub data Example {
  defect_id: Text,
  author_id: Text,
  text: ExampleText,
  written: Moment,
  is_withdrawn: Bool = false,

  // The serial of the last wording or draft under which its grading closed, or 0. It's open under
  // any higher serial, so a rewrite reopens a defect's examples without touching them. Closing
  // under a draft raises it, and the example stays closed under the current wording.
  closed_under: Int = 0,
}

pub data ExampleIndexes { defect: store.Index<Text> }

pub ExampleIndexes is store.Indexes<Text, Example> {
  fn add_keys(edit self, _id: Text, example: Example) { @defect.add(example.defect_id) }
}

// The grade that one inspector gave one example under one wording.
pub data Vote { grade: Grade, reason: Reason }

pub type State {
  // By user id. Show these to others, and not email addresses.
  pub names: store.Table<Text, UserName> = store.Table(),

  // The id of the chief who last sent each unaccepted invitation, by its user id. Those that were
  // sent before this was recorded have no row.
  pub inviters: store.Table<Text, Text> = store.Table(),

  // These two are by id.
  pub defects: store.Table<Text, Defect> = store.Table(),
  pub examples: store.Table<Text, Example, store.InMemory, ExampleIndexes> = store.Table(),

  // The wordings that have been replaced, by defect and number.
  pub past_wordings: store.Table<(Text, Int), Wording> = store.Table(),

  // By defect and serial.
  pub dropped_drafts: store.Table<(Text, Int), Wording> = store.Table(),

  // By example, serial and grader, so nobody can have two. A vote's owner is its example.
  pub votes: store.Table<(Text, Int, Text), Private<Vote>> = store.Table(),
}

pub State is store.Tables

pub const database = saved_state.Database<State>.new()

// Users sign in with an email address that they've shown is theirs. Their session is in a cookie.
pub const store_options: saved_state.Options = saved_state.Options {
  members: members.Options {
    token_transport: :cookie,
    names: :confirmed_emails,
    // This lets a chief who leaves be removed by another.
    top_role: Role.chief.rank(),
  },
}

pub State is saved_state.Stored {
  keeps_members = true
  keeps_jobs = true
  staff_role = Role.chief.rank()  // The lowest rank for an export that takes `Staff`.

  // This runs after every change, whichever mutation, job or sign-up made it. If a rule is broken,
  // nothing is saved. Each `proved require` has `stet prove` show that no mutation can break one.
  fn rules(before: State, after: State, edit tx: saved_state.Tx) {
    State { names, inviters, defects, examples, past_wordings, dropped_drafts, votes } = after
    is_chief = tx.role >= Role.chief.rank()

    only_own_name = names.all_changes(before.names, (member_id, _, _) => member_id == tx.user_id)
    tx.guard_rule("only the chief can set someone else's name", only_own_name or is_chief)

    kept_names = tx.keeps_rule(
      "nobody is given a name that reads like someone else's, or like the reader's own",
      are_new_user_names_free(before, after),
    )
    proved require kept_names

    kept_texts = tx.keeps_rule(
      "no name, definition or example is given blank text",
      are_new_texts_readable(before, after),
    )
    proved require kept_texts

    tx.guard_rule(
      "an invitation lasts only while its last sender is a chief who isn't disabled",
      are_inviters_true(before, after, tx.members, tx.user_id)
        and inviters.all().values().all(id => is_serving_chief(tx.members, id)),
    )

    guide_is_unchanged = defects.all_changes(before.defects, (_, _, _) => false)
      and past_wordings.all_changes(before.past_wordings, (_, _, _) => false)
      and dropped_drafts.all_changes(before.dropped_drafts, (_, _, _) => false)
    kept_guide = tx.keeps_rule("only the chief changes the guide", guide_is_unchanged or is_chief)
    proved require kept_guide

    tx.guard_rule("no two defects have the same name", are_new_defect_names_free(before, after))

    kept_wordings = tx.keeps_rule(
      "a changed wording gets the next number, and the earlier ones are kept",
      are_wordings_in_order(before, after) and is_history_true(before, after),
    )
    proved require kept_wordings

    kept_rewrites = tx.keeps_rule(
      "a new wording doesn't read the same as the one that it replaces",
      are_new_wordings_different(before, after),
    )
    proved require kept_rewrites

    kept_drafts = tx.keeps_rule(
      "a draft has new words, and stays as it is until it's adopted or the history has it as dropped",
      are_drafts_in_order(before, after) and are_dropped_drafts_true(before, after),
    )
    proved require kept_drafts

    kept_serials = tx.keeps_rule(
      "new words get a new serial, so that no earlier grade counts for them",
      are_serials_new(before, after),
    )
    proved require kept_serials

    is_own_example =
      examples.all_new_values(before.examples, example => example.author_id, id => id == tx.user_id)
    kept_authors = tx.keeps_rule("nobody writes an example in someone else's name", is_own_example)
    proved require kept_authors

    kept_examples = tx.keeps_rule(
      "only its author changes an example, before it's graded, though the chief may withdraw it",
      are_amendments_allowed(before, after, tx.user_id, is_chief),
    )
    proved require kept_examples

    kept_final = tx.keeps_rule("a grade is final", votes.all_old_rows(before.votes, _ => false))
    proved require kept_final

    kept_fair_votes = tx.keeps_rule(
      "a grade is one's own, on a colleague's open example, under the current wording or draft",
      are_new_votes_fair(before, after, tx.user_id),
    )
    proved require kept_fair_votes

    kept_closings = tx.keeps_rule(
      "an example closes only with a full panel, and only a new wording opens it again",
      are_closings_in_order(before, after),
    )
    proved require kept_closings

    kept_closers = tx.keeps_rule(
      "only its last grader, or a chief who lowers its panel, closes an example",
      are_closers_entitled(before, after, tx.user_id, is_chief),
    )
    proved require kept_closers

    kept_prompt = tx.keeps_rule(
      "an example closes as soon as its panel is full",
      are_full_panels_closed(before, after),
    )
    proved require kept_prompt
  }
}
