// Who may see and do what. Queries and mutations get their rows from these functions, and don't
// test the user themselves. An export that only a chief may call takes `Staff`.
import server/backend { User }
import ./roles

pub fn is_chief(user: User) -> Bool { roles.with_rank(user.role) is :chief }
