import server/scenarios { TestClient, anonymous }
import server/two_worlds
import ./firm { add_example, give, giving, new_firm }
import ./main { play }
import ./examples

with scenarios

// Returns each vote that she's shown under the newest wording, or none if they're hidden from her.
fn votes_seen_by(reader: TestClient, id: Str) -> List<Text>? {
  results = try reader.send(Server.examples.one(id)).results
  results.rounds[0].votes.map(vote => "{vote.grader}: {vote.grade.name}")
}

test "an open example's grades are shown only to those who have given theirs" {
  play(() => {
    firm = new_firm()
    id = add_example(firm.ann, firm.cracks)
    give(firm.bo, id, :minor)
    expect votes_seen_by(firm.bo, id) == some(["Bo: minor"])
    for outsider in [firm.ann, firm.cy, firm.chief] { expect votes_seen_by(outsider, id) is none }

    give(firm.cy, id, :serious)
    expect votes_seen_by(firm.cy, id) == some(["Bo: minor", "Cy: serious"])
    expect votes_seen_by(firm.di, id) is none

    give(firm.di, id, :minor)
    for reader in [firm.ann, firm.chief] {
      expect votes_seen_by(reader, id) == some(["Bo: minor", "Cy: serious", "Di: minor"])
    }
  })
}

// This plays the scene twice, changing only Di's vote. The others then make every call, including
// any that's added later, and it fails if they're sent anything different. Grading is left out,
// since that's how one is meant to find out.
test "nothing tells those who haven't graded an open example whether its graders agree" {
  set_time_limit(5m)
  two_worlds.run(
    play,
    worlds => {
      firm = new_firm(panel: 5)
      id = add_example(firm.ann, firm.cracks)
      for grader in [firm.bo, firm.cy] { give(grader, id, :minor) }
      _ = worlds.secretly_either(
        owner: firm.di,
        outsiders: [firm.ann, firm.chief, anonymous()],
        () => firm.di.post_call(giving(firm.di, id, :minor, "It's thin.")),
        () => firm.di.post_call(giving(firm.di, id, :critical, "It has grown since May.")),
      )
    },
    except: ["POST /_calls/grading/give"],
  )
}
