// Refuses new text that shows nothing. Each text's type has its limit and its message, but refuses
// only what's blank, since text that shows nothing was once saved, and has to open and be edited.
// names.stet does the same for people's names.
import calls
import json { Json }
import ../share/grades { Definition, Definitions, Grade }
import ./reading
import ./state { DefectName, ExampleText }

pub fn check_defect_name(name: Str) { check(name, "name", message_of<DefectName>) }

pub fn check_example(text: Str) { check(text, "text", message_of<ExampleText>) }

// A definition that she has left as it was in `saved` isn't refused.
pub fn check_definitions(typed: Definitions, saved: Definitions? = none) {
  claim succeeds == every grade: Grade {
    not reading.shows_nothing(typed.of_grade(grade))
      or saved?.of_grade(grade) == typed.of_grade(grade)
  }

  for grade in Grade.all {
    text = typed.of_grade(grade)
    if saved?.of_grade(grade) == text { continue }
    check(text, grade.name, message_of<Definition>)
  }
}

fn check(text: Str, field: Str, message: Str) {
  if reading.shows_nothing(text) { fail calls.invalid(message, field: field) }
}

// The message in T's `where`. That can't be a named constant, so the build gets it by having T
// refuse an empty text.
pub const message_of<T: Json + Owned>: Text =
  json.find_read_error<T>(`""`)?.public_message() else panic("the type has to refuse a blank")
