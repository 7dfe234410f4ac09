// Refuses text that has only spaces and invisible characters, in the words that its type has for a
// blank. The types can't do this, since such text was once saved, and has to open and be edited.
// names.stet does the same for people's names.
import calls
import ../share/grades { Definitions, Grade }
import ./reading

pub fn check_defect_name(name: Str) {
  check(name, "name", "Name the defect in up to 80 characters.")
}

pub fn check_example(text: Str) {
  check(text, "text", "Describe the example in up to 500 characters.")
}

// A definition that she has left as it was in `saved` isn't refused.
pub fn check_definitions(typed: Definitions, saved: Definitions? = none) {
  claim succeeds == every grade: Grade {
    not reading.is_blank(typed.of_grade(grade)) or saved?.of_grade(grade) == typed.of_grade(grade)
  }

  for grade in Grade.all {
    text = typed.of_grade(grade)
    if saved?.of_grade(grade) == text { continue }
    check(text, grade.name, "Describe this grade in up to 600 characters.")
  }
}

fn check(text: Str, field: Str, message: Str) {
  if reading.is_blank(text) { fail calls.invalid(message, field: field) }
}
