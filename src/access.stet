// Who may see and do what. Queries and mutations get their rows from these functions, and don't
// test the user themselves. An export that only a chief may call takes `Staff`.
import calls
import server/backend { User }
import ./roles
import ./state { Defect, Example, State }

pub fn is_chief(user: User) -> Bool { roles.with_rank(user.role) is :chief }

pub fn is_author(user: User, example: Example) -> Bool { example.author_id == user.id }

// Every inspector may read every defect.
pub fn defect(db: State, id: Str) -> Defect {
  db.defects.get(id) else fail calls.not_found("That defect isn't in the guide.")
}
