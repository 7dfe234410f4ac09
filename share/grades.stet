// The three grades, and the wording that defines them. The server and the page both use these.

pub table Grade | label: Str {
  minor         | "Minor"
  serious       | "Serious"
  critical      | "Critical"
}

// A form shows the message that follows each `where`, and src/blanks.stet takes its own from there.
pub type Definition = Text
  where not it.is_blank() and it.char_count() <= 600, "Describe this grade in up to 600 characters."

pub data Definitions { minor: Definition, serious: Definition, critical: Definition }

pub fn Definitions.of_grade(self, grade: Grade) -> Text {
  match grade {
    :minor => @minor
    :serious => @serious
    :critical => @critical
  }
}

// How many inspectors grade an example before it closes.
pub type Panel = Int where 3 <= it <= 9, "Choose from 3 to 9 inspectors."

// Returns the grade that they all gave, if there are at least three.
pub fn agreed_grade(given: [Grade]) -> Grade? {
  claim every grade: Grade {
    (result == some(grade)) == (given.size >= 3 and every other in given { other == grade })
  }

  first = try given.first()
  if given.size >= 3 and given.all(grade => grade == first) { first } else { none }
}
