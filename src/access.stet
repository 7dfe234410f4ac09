// Who may see and do what. Queries and mutations get their rows from these functions, and don't
// test the user themselves. An export that only a chief may call takes `Staff`.
import calls
import server/backend { User }
import ./roles
import ./state { Defect, Example, State }
import ./trials { Trial }

pub fn is_chief(user: User) -> Bool { roles.with_rank(user.role) is :chief }

pub fn is_author(user: User, example: Example) -> Bool { example.author_id == user.id }

// Every inspector may read every defect.
pub fn defect(db: State, id: Str) -> Defect {
  db.defects.get(id) else fail calls.not_found("That defect isn't in the guide.")
}

// Every inspector may read every example.
pub fn trial(db: State, id: Str) -> Trial {
  trials.find(db, id) else fail calls.not_found("There's no such example.")
}

// Returns why she may not grade this example, or none if she may. Lists ask this too, so the page
// offers only what the server would allow.
pub fn grading_refusal(db: State, user_id: Str, found: Trial) -> Str? {
  grading_rules(
    is_author: found.example.author_id == user_id,
    has_graded: found.has_vote_by(db, user_id),
    is_open: found.is_open(),
  )
}

// The first row that matches wins.
table grading_rules(is_author: Bool, has_graded: Bool, is_open: Bool) -> Str? {
  true | _    | _     => "You wrote this example, so your colleagues grade it."
  _    | true | _     => "You've already graded this example, and a grade is final."
  _    | _    | false => "This example has closed, since it has all the grades that it needs."
  _    | _    | true  => none
}

pub fn trial_to_grade(db: State, user_id: Str, id: Str) -> Trial {
  found = trial(db, id)
  if grading_refusal(db, user_id, found) is some(reason) { fail calls.forbidden(reason) }
  found
}
