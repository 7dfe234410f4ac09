// Proves that no reply depends on the grades that are hidden from its reader, by comparing two
// States that differ only in those. Nothing calls this code.
part secrecy_lemmas

import calls { Edit, Seen }
import server/backend { Staff, Tx, User }
import server/private_rows { Private, Reader }
import ../share/grades { Definitions, Grade, Panel }
import ./access
import ./account
import ./archive
import ./corrections
import ./defects { Settings }
import ./examples
import ./grading { Question }
import ./guide
import ./queue
import ./report
import ./results
import ./retrials
import ./rewrites
import ./state { Defect, ExampleText, Reason, State, Vote }
import ./trials { Trial }

// This doesn't call access.stet, or a mistake there would change the rule along with the code.
spec fn may_see(db: State, user_id: Text, example_id: Text) -> Bool {
  db.examples.row(example_id) is some(example)
    and db.defects.row(example.defect_id) is some(defect)
    and not example.is_withdrawn
    and not defect.is_archived
    and (example.closed_under == defect.wording.number
      or db.votes.row((example_id, defect.wording.number, user_id)) is not none)
}

// They have the same guide and examples, and each example has as many votes in both, and hers in
// both or in neither. The grades, the reasons and the other graders may all differ.
spec fn share_public_facts(a: State, b: State, user_id: Text) -> Bool {
  identical(a.names, b.names)
    and identical(a.defects, b.defects)
    and identical(a.examples, b.examples)
    and identical(a.past_wordings, b.past_wordings)
    and (every id: Text { a.votes.count_in(:under(id)) == b.votes.count_in(:under(id)) })
    and (every round: (Text, Int) {
      a.votes.count_in(:under(round)) == b.votes.count_in(:under(round))
    })
    and (every id: Text {
      every number: Int {
        (a.votes.row((id, number, user_id)) is none) == (b.votes.row((id, number, user_id)) is none)
      }
    })
}

// They differ only in votes that are hidden from her.
spec fn look_alike(a: State, b: State, user_id: Text) -> Bool {
  share_public_facts(a, b, user_id) and every key: (Text, Int, Text) {
    if may_see(a, user_id, key.0) { identical(a.votes.row(key), b.votes.row(key)) }
  }
}

// If `look_alike` asked for too much, the proofs below would say nothing. So this shows that it's
// still true after any one hidden vote is replaced.
pub fn with_other_vote(db: State, user: User, key: (Text, Int, Text), other: Vote) -> State {
  claim if not may_see(db, user.id, key.0) { look_alike(db, result, user.id) }
  claim if db.votes.row(key) is not none { result.votes.row(key) == some(Private(key.0, other)) }

  var changed = copy db
  if db.votes.has(key) { changed.votes.put(key, Private(key.0, other)) }
  changed
}

type Outcome<T, E> = replied(T) | refused(E)

fn outcome<T, E>(f: fn() -> T fails E) -> Outcome<T, E> {
  :replied(f() catch refusal { return :refused(refusal) })
}

// ## Queries

// Every query but `people.list`, which reads the store itself. Add a case for each new one.
pub type Query =
  | me
  | archived
  | all_examples
  | examples_of(defect_id: Text)
  | example(id: Text)
  | entries
  | entry(id: Text)
  | history(id: Text)
  | waiting
  | backlog
  | overview
  | disputes(defect_id: Text)
  | rewritten

// She gets the same reply from both, or the same refusal.
pub fn hidden_votes_change_no_reply(a: State, b: State, user: User, asked: Query) -> ProofOnly<Bool>
    fails nothing {
  proved require look_alike(a, b, user.id)
  claim result

  match asked {
    :me => are_alike(a, b, db => account.me(user, db))
    :archived => are_alike(a, b, db => archive.list(user, db))
    :all_examples => {
      proof same_examples(a, b, user)
      are_alike(a, b, db => examples.list(user, db))
    }
    :examples_of(id) => {
      proof same_examples_of(a, b, user, id)
      are_alike(a, b, db => examples.of_defect(user, db, id))
    }
    :example(id) => {
      proof same_example(a, b, user, id)
      are_alike(a, b, db => examples.one(user, db, id))
    }
    :entries => {
      proof same_entries(a, b, user)
      are_alike(a, b, db => guide.entries(user, db))
    }
    :entry(id) => {
      proof same_entry_by_id(a, b, user, id)
      are_alike(a, b, db => guide.entry(user, db, id))
    }
    :history(id) => are_alike(a, b, db => guide.history(user, db, id))
    :waiting => {
      proof same_queue(a, b, user)
      are_alike(a, b, db => queue.list(user, db))
    }
    :backlog => {
      proof same_waiting(a, b, user)
      are_alike(a, b, db => queue.backlog(user, db))
    }
    :overview => {
      proof same_overview(a, b, user)
      are_alike(a, b, db => report.overview(user, db))
    }
    :disputes(id) => {
      proof same_disputes(a, b, user, id)
      are_alike(a, b, db => report.disputes(user, db, id))
    }
    :rewritten => {
      proof same_retrials(a, b, user)
      are_alike(a, b, db => retrials.list(user, db))
    }
  }
}

fn are_alike<T, E>(a: State, b: State, ask: fn(State) -> T fails E) -> ProofOnly<Bool> {
  (first, second) = (outcome(() => ask(a)), outcome(() => ask(b)))
  proof_only(identical(first, second))
}

// ## Mutations

// Every mutation of the guide, the examples or the votes. Add a case for each new one.
pub type Mutation =
  | add_example(defect_id: Text, text: ExampleText)
  | give(seen: Seen<Question>, grade: Grade, reason: Reason)
  | correct(id: Text, change: Edit<ExampleText>)
  | withdraw(seen: Seen<Question>)

// Those that take `Staff`.
pub type ChiefMutation =
  | add_defect(settings: Settings, definitions: Definitions)
  | load_sample
  | configure(id: Text, change: Edit<Settings>)
  | publish(id: Text, change: Edit<Definitions>)
  | set_archived(id: Text, is_archived: Bool)

// Two States, and who makes a change to each.
pub data Twins { a: State, b: State, user_id: Text, tx: Tx }

pub fn hidden_votes_change_no_write(twins: Twins, user: User, sent: Mutation) -> ProofOnly<Bool>
    fails nothing {
  proved require look_alike(twins.a, twins.b, user.id) and twins.user_id == user.id
  claim result

  match sent {
    :add_example(defect_id, text) =>
      twins.act_alike((db, tx) => examples.add(user, edit db, edit tx, defect_id, text))
    :give(seen, grade, reason) =>
      twins.act_alike((db, _) => grading.give(user, edit db, seen, grade, reason))
    :correct(id, change) =>
      twins.act_alike((db, _) => corrections.correct(user, edit db, id, change))
    :withdraw(seen) => twins.act_alike((db, _) => corrections.withdraw(user, edit db, seen))
  }
}

pub fn hidden_votes_change_no_chief_write(
  twins: Twins,
  chief: Staff,
  sent: ChiefMutation,
) -> ProofOnly<Bool> fails nothing {
  proved require look_alike(twins.a, twins.b, chief.id) and twins.user_id == chief.id
  claim result

  match sent {
    :add_defect(settings, definitions) =>
      twins.act_alike((db, tx) => defects.add(chief, edit db, edit tx, settings, definitions))
    :load_sample => {
      if twins.a.defects.size() == 0 { return proof_only(true) }  // There are no votes to hide yet.
      twins.act_alike((db, tx) => defects.load_sample(chief, edit db, edit tx))
    }
    :configure(id, change) => {
      proof same_full(twins.a, twins.b, chief.id, id)
      twins.act_alike((db, _) => defects.configure(chief, edit db, id, change))
    }
    :publish(id, change) =>
      twins.act_alike((db, tx) => rewrites.publish(chief, edit db, edit tx, id, change))
    :set_archived(id, is_archived) =>
      twins.act_alike((db, _) => archive.set_archived(chief, edit db, id, is_archived))
  }
}

// She gets the same reply or refusal from both. They go on looking alike to her, unless she may now
// see a vote that differs, so her later calls tell her nothing either.
fn Twins.act_alike<T, E>(self, write: fn(edit State, edit Tx) -> T fails E) -> ProofOnly<Bool> {
  (first, next_a, _) = after_write(copy @a, copy @tx, write)
  (second, next_b, _) = after_write(copy @b, copy @tx, write)
  proof_only(
    identical(first, second)
      and share_public_facts(next_a, next_b, @user_id)
      and every key: (Text, Int, Text) {
        if identical(@a.votes.row(key), @b.votes.row(key)) {
          identical(next_a.votes.row(key), next_b.votes.row(key))
        }
      }
  )
}

fn after_write<T, E>(
  take db: State,
  take tx: Tx,
  write: fn(edit State, edit Tx) -> T fails E,
) -> (Outcome<T, E>, State, Tx) {
  reply = outcome(() => write(edit db, edit tx))
  (reply, db, tx)
}
