// Which characters a reader sees, and which are only gaps. The server compares text by this, and
// the page searches it.
import unicode

// Drops invisible characters, and puts one space between words. Whether there's a gap still counts,
// since "1 1/2" isn't "11/2".
pub fn as_seen(text: Str) -> Text {
  var seen = "", is_after_gap = false
  for c in text.chars {
    match kind_of(c) {
      :invisible => {}
      :gap => is_after_gap = true
      :visible => {
        if is_after_gap and not seen.is_empty() { seen.push(' ') }
        seen.push_char(c)
        is_after_gap = false
      }
    }
  }

  seen
}

type Kind = visible | gap | invisible

fn kind_of(c: Char) -> Kind {
  match c {
    '!'..='~' => :visible  // This only saves time, since a search goes through the whole guide.
    // Unicode doesn't count these as ignorable or as a space, but a browser draws nothing for them.
    '\u{fff9}'..='\u{fffc}' => :invisible  // The marks for an annotation or an embedded object.
    '\u{2800}' => :gap  // The braille cell that has no dots.
    _ if unicode.is_default_ignorable(c) => :invisible
    _ if c.is_space() => :gap
    else => :visible
  }
}
