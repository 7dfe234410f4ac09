// Types one phrase in many ways that all read alike, and gives it to the search and to each
// mutation that compares text. The answers come from which phrase it is, and not from reading.stet.
import calls { Edit }
import test_tabs { css }
import server/scenarios
import ../share/grades { Grade }
import ./account
import ./defects { Settings }
import ./firm { add_defect, first_wording, id_of, invite, joined, new_firm, signed_in }
import ./main { play }
import ./people
import ./rewrites

with scenarios

// Each reads differently from the others, though only just.
table Phrase   | words: Str {
  one_and_half | "Façade 1 1/2"
  eleven       | "Façade 11/2"
  no_accent    | "Facade 1 1/2"
  under        | "Façade <1 1/2"
  over         | "Façade >1 1/2"
}

table Gap  | typed: Str {
  single   | " "
  double   | "  "
  no_break | "\u{a0}"
  thin     | "\u{2009}"
  tab      | "\t"
  new_line | "\r\n"
  braille  | "\u{2800}"
}

table Invisible | typed: Str {
  nothing       | ""
  soft_hyphen   | "\u{ad}"
  zero_width    | "\u{200b}"
  direction     | "\u{200e}"
  byte_order    | "\u{feff}"
  filler        | "\u{3164}"
  annotation    | "\u{fff9}"
  object        | "\u{fffc}"
}

// This tries each of them, which the generated tests might not.
test "every gap is one space, and every invisible character is nothing" {
  for gap in Gap.all {
    for invisible in Invisible.all {
      blank: Text = "{gap.typed}{invisible.typed}{gap.typed}"
      expect shows_nothing(blank) and not shows_nothing("{blank}.")
      expect is_same_name("{blank}3{blank}m{invisible.typed}m{blank}", "3 mm")
      expect not is_same_name("3{blank}mm", "3mm")
    }
  }
}

data Typing { gap: Gap, invisible: Invisible, is_padded: Bool, is_accent_apart: Bool }

fn Typing.of(self, phrase: Phrase) -> Text {
  var text = phrase.words.replace(" ", @gap.typed).replace("de", "{@invisible.typed}de")
  if @is_accent_apart { text = text.replace("ç", "c\u{327}") }
  if @is_padded { "{@invisible.typed}{@gap.typed}{text}{@gap.typed}" } else { text }
}

test "a name is refused just when another defect's reads the same, whatever its capitals" (
  phrase: Phrase,
  first: Typing,
  second: Typing,
  is_shouted: Bool,
  is_rename: Bool,
) {
  play(() => {
    chief = signed_in("chief")
    _ = add_defect(chief, first.of(phrase))
    for other in Phrase.all {
      name = if is_shouted { unicode.upper(second.of(other)) } else { second.of(other) }
      reply = if is_rename {
        change = Edit.of(Settings { name: other.name }, Settings { name })
        chief.post_call(Server.defects.configure(add_defect(chief, other.name), change))
      } else {
        chief.post_call(Server.defects.add(Settings { name }, first_wording))
      }

      expect reply.status() == if other == phrase { 400 } else { 200 }
    }
  })
}

// How a person comes by a name.
type Naming = rename | new_invitation | second_invitation

test "a person's name is refused just when someone else's reads the same" (
  phrase: Phrase,
  first: Typing,
  second: Typing,
  is_shouted: Bool,
  is_holder_disabled: Bool,
) {
  naming = each(Naming.rename, :new_invitation, :second_invitation)
  play(() => {
    (chief, bo) = (signed_in("chief"), joined("Bo"))
    _ = invite(chief, first.of(phrase), login: "holder")
    _ = chief.send(Server.people.set_disabled(id_of(chief, "holder"), is_holder_disabled))
    _ = invite(chief, "Eve")
    for other in Phrase.all {
      name = if is_shouted { unicode.upper(second.of(other)) } else { second.of(other) }
      reply = match naming {
        :rename =>
          bo.post_call(Server.account.rename(Edit.of(bo.send(Server.account.me()).name, name)))
        :new_invitation =>
          chief.post_call(Server.people.invite(name, "{other.name}@example.com", :inspector))
        :second_invitation =>
          chief.post_call(Server.people.invite(name, "eve@example.com", :inspector))
      }

      expect reply.status() == if other == phrase { 400 } else { 200 }
    }
  })
}

// README.md gives this limit.
expect not is_same_name("Cy", each("\u{421}y", "\u{202e}yC")) and not is_same_name("DI", "Dl")

fn wording_with(grade: Grade, text: Str) -> Definitions {
  match grade {
    :minor => Definitions { ..first_wording, minor: text }
    :serious => Definitions { ..first_wording, serious: text }
    :critical => Definitions { ..first_wording, critical: text }
  }
}

test "a rewrite is refused just when it reads the same as the current wording" (
  phrase: Phrase,
  first: Typing,
  second: Typing,
  grade: Grade,
) {
  play(() => {
    (chief, current) = (signed_in("chief"), wording_with(grade, first.of(phrase)))
    for other in Phrase.all {
      id = chief.send(Server.defects.add(Settings { name: other.name }, current))
      change = Edit.of(current, wording_with(grade, second.of(other)))
      reply = chief.post_call(Server.rewrites.publish(id, change))
      expect reply.status() == if other == phrase { 400 } else { 200 }
    }
  })
}

// One defect has the phrase in its name, one in a definition and one in a folded illustration.
test "a search finds just the phrases that read the same, apart from accents" (
  phrase: Phrase,
  written: Typing,
  searched: Typing,
  grade: Grade,
) with test_tabs {
  set_time_limit(5m)
  play(() => {
    (firm, text) = (new_firm(), "A {written.of(phrase)} gap")
    _ = add_defect(firm.chief, text)
    _ = firm.chief.send(Server.defects.add(Settings { name: "Gaps" }, wording_with(grade, text)))
    for example in ["One.", "Two.", text] {
      _ = firm.try_example(firm.cracks, example, List.filled(3, grade))
    }

    tab = firm.bo.open_tab("/")
    for other in Phrase.all {
      // A search field holds only one line.
      tab.type("Search the guide", searched.of(other).replace("\r\n", " "))
      is_found = other.words.replace("ç", "c") == phrase.words.replace("ç", "c")
      counts = (tab.count(css(".entry")), tab.texts(css(".example-text")).size)
      expect counts == if is_found { (3, 3) } else { (0, 0) }
    }
  })
}
