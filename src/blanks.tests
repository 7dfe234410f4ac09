// Characters that draw nothing mustn't pass for text, or make one text differ from another.
import test_tabs { BrowserTab, css }
import server/scenarios
import ./firm {
  add_defect, add_example, correct_as, invite, new_firm, rename, rewrite, signed_in, start_draft,
}
import ./main { play }

with scenarios

test "a blank character doesn't make a new name or a new wording" {
  play(() => {
    (firm, blank) = (new_firm(), each("\u{fffc}", "\u{2800}"))
    expect rename(firm.bo, "Cy{blank}") fails e and e.message.starts_with("Someone else")
    expect rename(firm.bo, "You{blank}") fails e and e.message.starts_with("Choose another name")
    for minor in ["A hairline crack.{blank}", "A hairline\u{2800}crack."] {
      expect rewrite(firm.chief, firm.cracks, minor) fails e
        and e.message.starts_with("That's the same wording.")
      expect start_draft(firm.chief, firm.cracks, minor) fails e
        and e.message.starts_with("That's the same wording.")
    }

    expect add_defect(firm.chief, "Cracks{blank}") fails e
      and e.message == "There's already a defect with that name."
  })
}

test "a text that's only a blank character is refused as blank" {
  play(() => {
    (firm, blank) = (new_firm(), each("\u{ad}", "\u{fffc}", "\u{2800}", "\u{3164}"))
    id = add_example(firm.ann, firm.cracks, "A")
    no_name = "Enter a name of up to 100 characters."
    no_example = "Describe the example in up to 500 characters."
    expect rename(firm.bo, blank) fails e and e.message == no_name
    expect invite(firm.chief, blank, login: "eve") fails e and e.message == no_name
    expect add_defect(firm.chief, blank) fails e
      and e.message == "Name the defect in up to 80 characters."
    expect rewrite(firm.chief, firm.cracks, blank) fails e
      and e.message == "Describe this grade in up to 600 characters."
    expect add_example(firm.ann, firm.cracks, blank) fails e and e.message == no_example
    expect correct_as(firm.ann, id, blank) fails e and e.message == no_example
    rename(firm.bo, "Anne-Ma\u{ad}rie")
  })
}

// Each field that takes a name, a definition or an example.
table Field      | path: Str                 | label: Str                       | button: Str {
  own_name       | "/account"                | "The name beside your grades"    | "Change name"
  invited_name   | "/people"                 | "Their name"                     | "Invite"
  new_name       | "/defects/new"            | "Name"                           | "Add to the guide"
  new_definition | "/defects/new"            | "Serious"                        | "Add to the guide"
  changed_name   | "/defects/DEFECT"         | "Name"                           | "Save"
  published      | "/defects/DEFECT/rewrite" | "Minor"                          | "Publish and try again"
  drafted        | "/defects/DEFECT/rewrite" | "Critical"                       | "Try it as a draft"
  example        | "/defects/DEFECT"         | "What would the inspector find?" | "Send for grading"
  correction     | "/examples/EXAMPLE"       | "Example"                        | "Save"
}

// Opens its form as the chief, with any other fields filled in.
fn open_form(field: Field) -> BrowserTab {
  chief = signed_in("chief")
  example = add_example(chief, add_defect(chief, "Damp"))
  tab = chief.open_tab(
    field.path.replace("DEFECT", add_defect(chief, "Cracks")).replace("EXAMPLE", example)
  )
  match field {
    :invited_name => tab.type("Their email", "eve@example.com")
    :new_name | :new_definition => for label in ["Name", "Minor", "Serious", "Critical"] {
      tab.type(label, "Rust")
    }
    :changed_name => tab.click("Settings")
    :correction => tab.click("Correct")
    else => {}
  }

  tab
}

// Returns the messages that the form shows at its fields.
fn send_in(tab: BrowserTab, field: Field, text: Str) -> List<Text> {
  tab.type(field.label, text)
  tab.click(field.button)
  expect tab.is_focused(field.label)
  tab.texts(css(".field-error"))
}

test "each form refuses blank characters at the field, in the words that it has for a space"
    with test_tabs {
  field = Field.all[each(0..Field.all.size)]
  play(() => {
    tab = open_form(field)
    for_blank = send_in(tab, field, "\u{ad}\u{a0}\u{fffc}\u{2800}")
    expect for_blank.size == 1 and for_blank == send_in(tab, field, " ")
  })
}

test "a text is accepted at its limit in characters, and refused at one more" with test_tabs {
  (field, limit, refusal) = each(
    (Field.own_name, 100, "Enter a name of up to 100 characters."),
    (Field.new_name, 80, "Name the defect in up to 80 characters."),
    (Field.new_definition, 600, "Describe this grade in up to 600 characters."),
    (Field.example, 500, "Describe the example in up to 500 characters."),
  )
  play(() => {
    tab = open_form(field)
    expect send_in(tab, field, "\u{e9}".repeat(limit + 1)) == [refusal]
    tab.type(field.label, "\u{e9}".repeat(limit))
    tab.click(field.button)
    expect tab.count(css(".field-error")) == 0
    expect tab.received_text().contains("\u{e9}".repeat(limit))
  })
}
