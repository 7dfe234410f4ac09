import tasks
import server/scenarios { TestClient, anonymous }
import ./drafts
import ./firm {
  add_example, give, giving, joined, joined_with_id, new_firm, set_panel, start_draft,
}
import ./main { play }
import ./people

with scenarios

// Returns what this chief is sent, in the order of People, as in "Bo 3/2/0 +0 -1". That's minor,
// serious and critical, then higher and lower.
fn sent_to(chief: TestClient) -> List<Text> {
  by_id = chief.send(Server.graders.tallies())
  chief.send(Server.people.list()).filter_map(person => {
    GraderTally { minor, serious, critical, higher, lower } = try by_id.get(person.id)
    some("{person.name} {minor}/{serious}/{critical} +{higher} -{lower}")
  })
}

test "only a chief gets the tallies, and only while she is one" {
  play(() => {
    (firm, (eve, eve_id)) = (new_firm(), joined_with_id("Eve", :chief))
    expect sent_to(eve) == []
    _ = firm.chief.send(Server.people.set_role(eve_id, :inspector))
    for inspector in [copy firm.ann, eve] {
      expect inspector.send(Server.graders.tallies()) fails e and e.kind is :forbidden
    }

    expect anonymous().send(Server.graders.tallies()) fails e and e.kind is :signed_out
  })
}

test "two steps from the rest count once, and one colleague isn't enough to differ from" {
  play(() => {
    firm = new_firm()
    _ = firm.try_example(firm.cracks, "Thin.", [:minor, :minor, :critical])
    _ = firm.try_example(firm.cracks, "Wide.", [:critical, :minor, :critical])
    give(firm.chief, firm.try_example(firm.cracks, "Wet.", [:minor]), :serious)
    expect sent_to(firm.chief)
      == ["Chief inspector 0/1/0 +0 -0", "Bo 2/0/1 +0 -0", "Cy 2/0/0 +0 -1", "Di 0/0/2 +1 -0"]
  })
}

test "an open example counts only for a chief who has graded it, and for all once it closes" {
  play(() => {
    (firm, eve) = (new_firm(panel: 5), joined("Eve", :chief))
    id = firm.try_example(firm.cracks, "Thin.", [:minor, :minor, :serious])
    expect sent_to(firm.chief) == [] and sent_to(eve) == []

    give(eve, id, :minor)
    counted: List<Text> = ["Bo 1/0/0 +0 -0", "Cy 1/0/0 +0 -0", "Di 0/1/0 +1 -0", "Eve 1/0/0 +0 -0"]
    expect sent_to(eve) == counted and sent_to(firm.chief) == []
    set_panel(firm.chief, firm.cracks, 4)
    expect sent_to(eve) == counted and sent_to(firm.chief) == counted
  })
}

test "a chief's own example doesn't count for her while it's open" {
  play(() => {
    firm = new_firm()
    id = add_example(firm.chief, firm.cracks)
    firm.grade(id, [:minor, :minor])
    expect sent_to(firm.chief) == []
    give(firm.di, id, :minor)
    expect sent_to(firm.chief) == ["Bo 1/0/0 +0 -0", "Cy 1/0/0 +0 -0", "Di 1/0/0 +0 -0"]
  })
}

test "an adopted draft's open round stays out, though she graded the example before" {
  play(() => {
    firm = new_firm(panel: 4)
    id = firm.try_example(firm.cracks, "Thin.", [:minor, :minor, :minor, :minor])
    draft = start_draft(firm.chief, firm.cracks)
    firm.grade_in_draft(id, [:serious, :serious])
    firm.chief.send(Server.drafts.adopt(draft))
    expect sent_to(firm.chief) == []
    give(firm.chief, id, :minor)
    expect sent_to(firm.chief)
      == ["Chief inspector 1/0/0 +0 -1", "Bo 0/1/0 +0 -0", "Cy 0/1/0 +0 -0"]
  })
}

test "grades that are sent at the same time, and twice each, count once" {
  play(() => {
    firm = new_firm()
    id = add_example(firm.ann, firm.cracks)
    racing = [(firm.bo, Grade.serious), (firm.cy, Grade.serious), (firm.di, Grade.minor)].flat_map(
      ((grader, grade)) => List.filled_by(2, _ => grader.new_call(giving(grader, id, grade)))
    )
    _ = simulate(only: [], () => tasks.map_index(racing.size, i => racing[i].send()))
    expect sent_to(firm.chief) == ["Bo 0/1/0 +0 -0", "Cy 0/1/0 +0 -0", "Di 1/0/0 +0 -1"]
  })
}
