// Characters that draw nothing mustn't pass for text, or make one text differ from another.
import calls { Edit }
import server/scenarios
import ./corrections
import ./firm { add_defect, add_example, first_wording, new_firm, rewrite, start_draft }
import ./main { play }
import ./names { rename }
import ./people

with scenarios

test "a blank character doesn't make a new name or a new wording" {
  play(() => {
    (firm, blank) = (new_firm(), each("\u{fffc}", "\u{2800}"))
    expect rename(firm.bo, "Cy{blank}") fails e and e.message.starts_with("Someone else")
    expect rename(firm.bo, "You{blank}") fails e and e.message.starts_with("Choose another name")
    for minor in ["A hairline crack.{blank}", "A hairline\u{2800}crack."] {
      expect rewrite(firm.chief, firm.cracks, minor) fails e
        and e.message.starts_with("That's the same wording.")
      expect start_draft(firm.chief, firm.cracks, minor) fails e
        and e.message.starts_with("That's the same wording.")
    }

    expect add_defect(firm.chief, "Cracks{blank}") fails e
      and e.message == "There's already a defect with that name."
  })
}

test "a text that's only a blank character is refused as blank" {
  play(() => {
    (firm, blank) = (new_firm(), each("\u{ad}", "\u{fffc}", "\u{2800}", "\u{3164}"))
    id = add_example(firm.ann, firm.cracks, "A")
    no_name = "Enter a name of up to 100 characters."
    no_example = "Describe the example in up to 500 characters."
    expect rename(firm.bo, blank) fails e and e.message == no_name
    expect firm.chief.send(Server.people.invite(blank, "eve@example.com", :inspector)) fails e
      and e.message == no_name
    expect add_defect(firm.chief, blank) fails e
      and e.message == "Name the defect in up to 80 characters."
    expect rewrite(firm.chief, firm.cracks, blank) fails e
      and e.message == "Describe this grade in up to 600 characters."
    expect add_example(firm.ann, firm.cracks, blank) fails e and e.message == no_example
    expect firm.ann.send(Server.corrections.correct(id, Edit.of("A", blank))) fails e
      and e.message == no_example
    rename(firm.bo, "Anne-Ma\u{ad}rie")
  })
}
