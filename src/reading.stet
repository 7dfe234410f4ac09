// Compares text as a person reads it, and not by how it was typed or pasted.
import unicode
import ../share/grades { Definitions }
import ../share/spacing

pub fn is_same_name(a: Str, b: Str) -> Bool { name_key(a) == name_key(b) }

pub fn name_key(name: Str) -> Text { unicode.name_key(as_read(name)) }

pub fn is_same_wording(a: Definitions, b: Definitions) -> Bool {
  as_read(a.minor) == as_read(b.minor)
    and as_read(a.serious) == as_read(b.serious)
    and as_read(a.critical) == as_read(b.critical)
}

// It has only spaces and invisible characters. A text's own `is_blank` knows only of spaces, so a
// soft hyphen shows nothing but isn't blank.
pub fn shows_nothing(text: Str) -> Bool { spacing.as_seen(text).is_empty() }

// This also spells each accented letter one way.
fn as_read(text: Str) -> Text { unicode.nfc(spacing.as_seen(text)) }
