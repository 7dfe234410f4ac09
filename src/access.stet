// Who may see and do what. Queries and mutations get their rows from these functions, and don't
// test the user themselves. An export that only a chief may call takes `Staff`.
import calls
import server/backend { User }
import server/private_rows { Reader }
import ./roles
import ./secrecy { may_see }
import ./state { Defect, Example, State, Vote, Wording }
import ./rounds { CurrentRound, DraftRound, Round }

pub fn is_chief(user: User) -> Bool { roles.with_rank(user.role) is :chief }

pub fn check_may_see_report(user: User) {
  if not is_chief(user) {
    fail calls.forbidden("This is only for the chief inspector.")
  }
}

pub fn is_author(user: User, example: Example) -> Bool { example.author_id == user.id }

// Every inspector may read every defect that's in the guide.
pub fn defect(db: State, id: Str) -> Defect {
  if db.defects.get(id) is some(found) and not found.is_archived { return found }
  fail calls.not_found("That defect isn't in the guide.")
}

// Returns the defects that are in the guide, each with its id.
pub fn defects(db: State) -> List<(Text, Defect)> {
  claim identical(result, db.defects.entries().filter(((_, found)) => not found.is_archived))

  db.defects.all().to_list().filter(((_, found)) => not found.is_archived)
}

pub fn archived_defects(db: State, user: User) -> List<(Text, Defect)> {
  if not is_chief(user) { return [] }
  db.defects.all().to_list().filter(((_, found)) => found.is_archived)
}

// Returns the wordings that a defect has had in the guide, newest first.
pub fn wordings(db: State, id: Str, found: Defect) -> List<Wording> {
  [found.wording] + db.past_wordings.all().under(id).values().reversed()
}

const draft_is_over = "That draft is no longer on trial."

// Returns the draft that was on her screen, if it's still on trial.
pub fn draft(found: Defect, serial: Int) -> Wording {
  if found.draft is some(on_trial) and on_trial.serial == serial { return on_trial }
  fail calls.not_found(draft_is_over)
}

// Every inspector may read every example.
pub fn current_round(db: State, id: Str) -> CurrentRound {
  rounds.find(db, id) else fail calls.not_found(
    "That example isn't here. It may have been withdrawn, or its defect archived."
  )
}

pub fn draft_round(take found: CurrentRound) -> DraftRound {
  if found.defect.draft is none { fail calls.not_found(draft_is_over) }
  rounds.under_draft(found)
    else fail calls.not_found("This example has to close under the current wording first.")
}

// Returns why she may not grade this example, or none if she may. Lists ask this too, so the page
// offers only what the server would allow.
pub fn grading_refusal(db: State, user: User, found: Round) -> Str? {
  grading_rules(
    is_author: is_author(user, found.example),
    has_graded: found.has_vote_by(db, user.id),
    is_open: found.is_open(),
  )
}

// The first row that matches wins.
table grading_rules(is_author: Bool, has_graded: Bool, is_open: Bool) -> Str? {
  true | _    | _     => "You wrote this example, so your colleagues grade it."
  _    | true | _     => "You've already graded this example, and a grade is final."
  _    | _    | false => "This example has closed, since it has all the grades that it needs."
  _    | _    | true  => none
}

// `draft_serial` is that of the draft on her screen, or none if she read the guide's wording.
pub fn round_to_grade(db: State, user: User, id: Str, draft_serial: Int?) -> Round {
  current = current_round(db, id)
  found: Round = if draft_serial is some(serial) {
    _ = draft(current.defect, serial)
    draft_round(current)
  } else {
    current
  }

  if grading_refusal(db, user, found) is some(reason) { fail calls.forbidden(reason) }
  found
}

pub type Amendment = correct | withdraw

// Returns why she may not do that to this example, or none if she may.
pub fn amendment_refusal(db: State, user: User, found: CurrentRound, amendment: Amendment) -> Str? {
  amendment_rules(
    amendment,
    by_chief: is_chief(user),
    by_author: is_author(user, found.example),
    is_graded: db.votes.count_under(found.example_id) > 0,
  )
}

table amendment_rules(
  amendment: Amendment,
  by_chief: Bool,
  by_author: Bool,
  is_graded: Bool,
) -> Str? {
  :withdraw | true  | _     | _     => none
  _         | _     | false | _     => "That isn't your example."
  _         | _     | true  | false => none
  :correct  | _     | true  | true  => "This example has been graded, so its words can't change."
  :withdraw | false | true  | true  => "This example has been graded, so only the chief can withdraw it."
}

pub fn round_to_amend(db: State, user: User, id: Str, amendment: Amendment) -> CurrentRound {
  found = current_round(db, id)
  if amendment_refusal(db, user, found, amendment) is some(reason) { fail calls.forbidden(reason) }
  found
}

// Opens one example's votes under one wording or draft, and no others.
pub type RoundReader { pub readonly example_id: Text, pub readonly serial: Int, reader: Reader }
  claim @reader.owner == @example_id

// Returns none if those votes are hidden from her. main.stet claims that there's no other way to
// look inside them.
pub fn vote_reader(db: State, user: User, example_id: Str, serial: Int) -> RoundReader? {
  claim (result is not none) == may_see(db, user.id, example_id, serial)
  claim if result is some(reader) { reader.example_id == example_id and reader.serial == serial }

  found = try rounds.find(db, example_id)
  deciding = if found.defect.draft?.serial == serial { rounds.latest(found) } else { found }
  if deciding.is_open() and not deciding.has_vote_by(db, user.id) { return none }
  if serial != deciding.serial() and not deciding.is_earlier_wording(db, serial) { return none }
  RoundReader { example_id, serial, reader: private_rows.read_as(example_id) }
}

// Returns what `show` makes of each grader's id and vote.
pub fn RoundReader.votes<T: Owned>(self, db: State, show: fn(Str, Vote) -> T) -> List<T> {
  rounds.rows_under(db, @example_id, @serial).map((((_, _, grader_id), stored)) => {
    show(grader_id, stored.read(@reader) else panic("a vote's owner is its example"))
  })
}
