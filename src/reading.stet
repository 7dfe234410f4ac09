// Compares text as a person reads it, and not by how it was typed or pasted.
import unicode
import ../share/grades { Definitions }

pub fn is_same_name(a: Str, b: Str) -> Bool {
  unicode.name_key(as_read(a)) == unicode.name_key(as_read(b))
}

pub fn is_same_wording(a: Definitions, b: Definitions) -> Bool {
  as_read(a.minor) == as_read(b.minor)
    and as_read(a.serious) == as_read(b.serious)
    and as_read(a.critical) == as_read(b.critical)
}

// Drops invisible characters, spells each accented letter one way, and puts one space between
// words. Whether there's a gap still counts, since "1 1/2" isn't "11/2".
fn as_read(text: Str) -> Text {
  var visible = ""
  for c in text.chars {
    if not unicode.is_default_ignorable(c) { visible.push_char(c) }
  }

  composed = unicode.nfc(visible)
  unicode.words(composed).join(" ")
}
