// People's names. A grade is shown under its grader's, so no two may read the same.
import calls
import ../share/reader { reader_name }
import ./blanks
import ./reading
import ./state { State, UserName }

// Saves her name, or refuses it. She may always respell the one that she has.
pub fn set(edit db: State, id: Str, name: UserName) {
  is_respelling = not reading.shows_nothing(name)
    and db.names.get(id) is some(current)
    and reading.is_same_name(current, name)
  if not is_respelling and refusal(db, name) is some(why) { fail calls.invalid(why, field: "name") }
  db.names.put(id, name)
}

// Returns the first that's free of "Chief inspector", "Chief inspector 2" and so on.
pub fn for_new_chief(db: State) -> UserName {
  var name = "Chief inspector", number = 1
  while refusal(db, name) is not none {
    number += 1
    name = "Chief inspector {number}"
  }

  name
}

// Returns why nobody new may have this name, or none if it's free. Invited and disabled people have
// names too.
fn refusal(db: State, name: Str) -> Text? {
  if reading.shows_nothing(name) { return blanks.message_of<UserName> }
  if reading.is_same_name(reader_name, name) {
    return "Choose another name, since each person sees her own grades under “{reader_name}”."
  }

  is_taken = db.names.all().values().any(other => reading.is_same_name(other, name))
  if is_taken { "Someone else already has that name." } else { none }
}
