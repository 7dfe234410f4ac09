// Proves that no reply depends on the grades that are hidden from its reader, by comparing two
// States that differ only in those. Nothing calls this code.
//
// Each export has a case that's named for its file and name, and whose arm calls it. That's in
// Query for a query, in ChiefMutation for a mutation that takes `Staff`, and otherwise in Mutation.
// secrecy.tests fails for any route that has no case, unless it's listed there as an exception.
part secrecy_lemmas

import calls { Edit, Seen }
import server/backend { Staff, Tx, User }
import server/private_rows { Private }
import ../share/grades { Definitions, Grade, Panel }
import ./access
import ./account
import ./archive
import ./corrections
import ./defects { Settings }
import ./drafts { DraftId }
import ./examples
import ./forecasts
import ./graders
import ./grading { Question }
import ./guide
import ./people
import ./queue
import ./report
import ./results
import ./retrials
import ./rewrites
import ./roles { Role }
import ./state { Defect, ExampleText, Reason, State, UserName, Vote }
import ./rounds { CurrentRound, DraftRound, Round }

// Whether she may see an example's votes under that serial. An earlier wording's go with the
// current one's, and a dropped draft's are never seen. This doesn't call access.stet, or a mistake
// there would change the rule along with the code.
pub spec fn may_see(db: State, user_id: Text, example_id: Text, serial: Int) -> Bool {
  example = db.examples.row(example_id) else return false
  defect = db.defects.row(example.defect_id) else return false
  is_earlier =
    serial < defect.wording.serial and db.dropped_drafts.row((example.defect_id, serial)) is none
  deciding = if is_earlier { defect.wording.serial } else { serial }
  is_in_draft =
    defect.draft?.serial == some(deciding) and example.closed_under >= defect.wording.serial
  not example.is_withdrawn
    and not defect.is_archived
    and (deciding == defect.wording.serial or is_in_draft)
    and (example.closed_under >= deciding
      or db.votes.row((example_id, deciding, user_id)) is not none)
}

// They have the same people, guide and examples, and each example has as many votes in both, and
// hers in both or in neither. The grades, the reasons and the other graders may all differ.
spec fn share_public_facts(a: State, b: State, user_id: Text) -> Bool {
  identical(a.names, b.names)
    and identical(a.inviters, b.inviters)
    and identical(a.defects, b.defects)
    and identical(a.examples, b.examples)
    and identical(a.past_wordings, b.past_wordings)
    and identical(a.dropped_drafts, b.dropped_drafts)
    and (every id: Text { a.votes.count_in(:under(id)) == b.votes.count_in(:under(id)) })
    and (every round: (Text, Int) {
      a.votes.count_in(:under(round)) == b.votes.count_in(:under(round))
    })
    and (every id: Text {
      every serial: Int {
        (a.votes.row((id, serial, user_id)) is none) == (b.votes.row((id, serial, user_id)) is none)
      }
    })
}

// They differ only in votes that are hidden from her.
spec fn look_alike(a: State, b: State, user_id: Text) -> Bool {
  share_public_facts(a, b, user_id) and every key: (Text, Int, Text) {
    if may_see(a, user_id, key.0, key.1) { identical(a.votes.row(key), b.votes.row(key)) }
  }
}

// If `look_alike` asked for too much, the proofs below would say nothing. So this shows that it's
// still true after any one hidden vote is replaced.
pub fn with_other_vote(db: State, user: User, key: (Text, Int, Text), other: Vote) -> State {
  claim if not may_see(db, user.id, key.0, key.1) { look_alike(db, result, user.id) }
  claim if db.votes.row(key) is not none { result.votes.row(key) == some(Private(key.0, other)) }

  var changed = copy db
  if db.votes.has(key) { changed.votes.put(key, Private(key.0, other)) }
  changed
}

type Outcome<T, E> = replied(T) | refused(E)

fn outcome<T, E>(f: fn() -> T fails E) -> Outcome<T, E> {
  :replied(f() catch refusal { return :refused(refusal) })
}

// All that an export may be sent. Pass a different one of these for each of its parameters, and
// never a constant, or the proof covers only some of its calls.
pub data Arguments {
  id: Text,
  text: ExampleText,
  text_change: Edit<ExampleText>,
  seen: Seen<Question>,
  seen_draft: Seen<DraftId>,
  grade: Grade,
  reason: Reason,
  settings: Settings,
  settings_change: Edit<Settings>,
  definitions: Definitions,
  definitions_change: Edit<Definitions>,
  name_change: Edit<UserName>,
  role: Role,
  is_on: Bool,
}

// ## Queries

pub type Query =
  | account_me
  | archive_list
  | drafts_on_trial
  | examples_list
  | examples_of_defect
  | examples_one
  | examples_under_draft
  | forecasts_list
  | forecasts_of_defect
  | graders_tallies
  | guide_entries
  | guide_entry
  | guide_history
  | queue_list
  | queue_backlog
  | report_overview
  | report_disputes
  | retrials_list

// She gets the same reply from both, or the same refusal.
pub fn hidden_votes_change_no_reply(
  a: State,
  b: State,
  user: User,
  asked: Query,
  given: Arguments,
) -> ProofOnly<Bool> fails nothing {
  proved require look_alike(a, b, user.id)
  claim result

  match asked {
    :account_me => are_alike(a, b, db => account.me(user, db))
    :archive_list => are_alike(a, b, db => archive.list(user, db))
    :drafts_on_trial => are_alike(a, b, db => drafts.on_trial(user, db, given.id))
    :examples_list => {
      proof same_examples(a, b, user)
      are_alike(a, b, db => examples.list(user, db))
    }
    :examples_of_defect => {
      proof same_examples_of(a, b, user, given.id)
      are_alike(a, b, db => examples.of_defect(user, db, given.id))
    }
    :examples_one => {
      proof same_example(a, b, user, given.id)
      are_alike(a, b, db => examples.one(user, db, given.id))
    }
    :examples_under_draft => {
      proof same_under_draft(a, b, user, given.id)
      are_alike(a, b, db => examples.under_draft(user, db, given.id))
    }
    :forecasts_list => {
      proof same_forecasts(a, b, user)
      are_alike(a, b, db => forecasts.list(user, db))
    }
    :forecasts_of_defect => {
      proof same_forecast_by_id(a, b, user, given.id)
      are_alike(a, b, db => forecasts.of_defect(user, db, given.id))
    }
    :graders_tallies => {
      proof same_grader_tallies(a, b, user)
      are_alike(a, b, db => graders.tallies(user, db))
    }
    :guide_entries => {
      proof same_entries(a, b, user)
      are_alike(a, b, db => guide.entries(user, db))
    }
    :guide_entry => {
      proof same_entry_by_id(a, b, user, given.id)
      are_alike(a, b, db => guide.entry(user, db, given.id))
    }
    :guide_history => are_alike(a, b, db => guide.history(user, db, given.id))
    :queue_list => {
      proof same_queue(a, b, user)
      are_alike(a, b, db => queue.list(user, db))
    }
    :queue_backlog => {
      proof same_waiting(a, b, user)
      are_alike(a, b, db => queue.backlog(user, db))
    }
    :report_overview => {
      proof same_overview(a, b, user)
      are_alike(a, b, db => report.overview(user, db))
    }
    :report_disputes => {
      proof same_disputes(a, b, user, given.id)
      are_alike(a, b, db => report.disputes(user, db, given.id))
    }
    :retrials_list => {
      proof same_retrials(a, b, user)
      are_alike(a, b, db => retrials.list(user, db))
    }
  }
}

fn are_alike<T, E>(a: State, b: State, ask: fn(State) -> T fails E) -> ProofOnly<Bool> {
  (first, second) = (outcome(() => ask(a)), outcome(() => ask(b)))
  proof_only(identical(first, second))
}

// ## Mutations

// Those that take `User`.
pub type Mutation =
  | account_rename
  | examples_add
  | grading_give
  | corrections_correct
  | corrections_withdraw

// Those that take `Staff`.
pub type ChiefMutation =
  | defects_add
  | defects_load_sample
  | defects_configure
  | rewrites_publish
  | archive_set_archived
  | drafts_start
  | drafts_adopt
  | drafts_drop
  | people_withdraw
  | people_set_role
  | people_set_disabled

// Two States, who compares them, and the transaction that changes each.
pub data Twins { a: State, b: State, user_id: Text, tx: Tx }

pub fn hidden_votes_change_no_write(
  twins: Twins,
  user: User,
  sent: Mutation,
  given: Arguments,
) -> ProofOnly<Bool> fails nothing {
  proved require look_alike(twins.a, twins.b, user.id) and twins.user_id == user.id
  claim result

  match sent {
    :account_rename => twins.act_alike((db, _) => account.rename(user, edit db, given.name_change))
    :examples_add =>
      twins.act_alike((db, tx) => examples.add(user, edit db, edit tx, given.id, given.text))
    :grading_give =>
      twins.act_alike((db, _) => grading.give(user, edit db, given.seen, given.grade, given.reason))
    :corrections_correct =>
      twins.act_alike((db, _) => corrections.correct(user, edit db, given.id, given.text_change))
    :corrections_withdraw =>
      twins.act_alike((db, _) => corrections.withdraw(user, edit db, given.seen))
  }
}

// None of these looks inside a vote, so this holds for anyone who compares the two, and not just
// for the chief.
pub fn hidden_votes_change_no_chief_write(
  twins: Twins,
  chief: Staff,
  sent: ChiefMutation,
  given: Arguments,
) -> ProofOnly<Bool> fails nothing {
  proved require look_alike(twins.a, twins.b, twins.user_id)
  claim result

  match sent {
    :defects_add => twins.act_alike(
      (db, tx) => defects.add(chief, edit db, edit tx, given.settings, given.definitions)
    )
    :defects_load_sample => {
      if twins.a.defects.size() == 0 { return proof_only(true) }  // There are no votes to hide yet.
      twins.act_alike((db, tx) => defects.load_sample(chief, edit db, edit tx))
    }
    :defects_configure => {
      proof same_full(twins.a, twins.b, twins.user_id, given.id)
      twins.act_alike((db, _) => defects.configure(chief, edit db, given.id, given.settings_change))
    }
    :rewrites_publish => twins.act_alike(
      (db, tx) => rewrites.publish(chief, edit db, edit tx, given.id, given.definitions_change)
    )
    :archive_set_archived =>
      twins.act_alike((db, _) => archive.set_archived(chief, edit db, given.id, given.is_on))
    :drafts_start => twins.act_alike(
      (db, tx) => drafts.start(chief, edit db, edit tx, given.id, given.definitions_change)
    )
    :drafts_adopt =>
      twins.act_alike((db, tx) => drafts.adopt(chief, edit db, edit tx, given.seen_draft))
    :drafts_drop => twins.act_alike((db, _) => drafts.drop(chief, edit db, given.seen_draft))
    :people_withdraw =>
      twins.act_alike((db, tx) => people.withdraw(chief, edit db, edit tx, given.id))
    :people_set_role =>
      twins.act_alike((db, tx) => people.set_role(chief, edit db, edit tx, given.id, given.role))
    :people_set_disabled => twins.act_alike(
      (db, tx) => people.set_disabled(chief, edit db, edit tx, given.id, given.is_on)
    )
  }
}

// She gets the same reply or refusal from both, and the accounts change alike. They go on looking
// alike to her, unless she may now see a vote that differs, so her later calls tell her nothing
// either.
fn Twins.act_alike<T, E>(self, write: fn(edit State, edit Tx) -> T fails E) -> ProofOnly<Bool> {
  (first, next_a, tx_a) = after_write(copy @a, copy @tx, write)
  (second, next_b, tx_b) = after_write(copy @b, copy @tx, write)
  proof_only(
    identical(first, second)
      and identical(tx_a, tx_b)
      and share_public_facts(next_a, next_b, @user_id)
      and every key: (Text, Int, Text) {
        if identical(@a.votes.row(key), @b.votes.row(key)) {
          identical(next_a.votes.row(key), next_b.votes.row(key))
        }
      }
  )
}

fn after_write<T, E>(
  take db: State,
  take tx: Tx,
  write: fn(edit State, edit Tx) -> T fails E,
) -> (Outcome<T, E>, State, Tx) {
  reply = outcome(() => write(edit db, edit tx))
  (reply, db, tx)
}
