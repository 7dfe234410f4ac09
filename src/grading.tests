import tasks
import server/scenarios { anonymous, kill, start }
import ./examples
import ./firm { add_example, give, giving, joined, new_firm }
import ./main { play }

with scenarios

test "a grade is final, even after a restart" {
  play(() => {
    firm = new_firm()
    id = add_example(firm.ann, firm.cracks)
    give(firm.bo, id, :minor)
    kill()
    start([])
    expect give(firm.bo, id, each(:minor, :critical)) fails e
      and e.message == "You've already graded this example, and a grade is final."
  })
}

test "neither its author nor a stranger can grade an example" {
  play(() => {
    firm = new_firm()
    id = add_example(firm.ann, firm.cracks)
    expect give(firm.ann, id, :minor) fails e
      and e.message == "You wrote this example, so your colleagues grade it."
    call = giving(firm.bo, id, :minor)
    expect anonymous().send(call) fails e and e.kind is :signed_out
  })
}

test "an example closes at its third grade, whether or not they agree" {
  play(() => {
    firm = new_firm()
    id = add_example(firm.ann, firm.cracks)
    give(firm.bo, id, :minor)
    give(firm.cy, id, :minor)
    give(firm.di, id, each(:minor, :serious))
    expect give(firm.chief, id, :minor) fails e
      and e.message == "This example has closed, since it has all the grades that it needs."
  })
}

test "five inspectors grade at once, and exactly three are counted" {
  play(() => {
    firm = new_firm()
    graders = [firm.bo, firm.cy, firm.di, firm.chief, joined("eve")]
    simulate(only: [], () => {
      id = add_example(firm.ann, firm.cracks)
      call = giving(firm.bo, id, :minor)
      replies = tasks.map_index(graders.size, i => graders[i].post_call(call))
      expect replies.count(reply => reply.status() == 200) == 3
      expect replies.count(reply => reply.status() == 403) == 2
    })
  })
}

test "a last grade is saved once, with its closing, even if the server crashes or its disk fails" {
  play(() => {
    firm = new_firm()
    id = firm.try_example(firm.cracks, "Thin.", [:minor, :minor])
    (di, call) = (firm.di.with_header("idempotency-key", "last-grade"), giving(firm.di, id, :minor))
    _ = simulate(() => di.post_call(call))
    di.send(call)
    summary = firm.ann.send(Server.examples.one(id)).summary
    expect summary.status is :illustration and summary.grade_count == 3
  })
}
