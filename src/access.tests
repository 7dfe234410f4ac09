import server/access_test { Customer }
import server/scenarios { anonymous }
import server/two_worlds
import ./firm { add_defect, add_example, joined, joined_with_id, signed_in, start_draft }
import ./main { play }
import ./people

// This fails if an inspector can change what's another's, or use what's only for the chief. It
// finds each export by itself. What the whole firm is meant to share is listed here.
test "each route keeps users apart" with scenarios {
  set_time_limit(5m)
  access_test.run(play, set_up_users, [
    :shared("/_calls/account/join"),
    :shared("/_calls/reset/*"),
    :shared("/_calls/guide/*"),
    :shared("/_calls/archive/list"),
    :shared("/_calls/drafts/on_trial"),
    :shared("/_calls/examples/list"),
    :shared("/_calls/examples/of_defect"),
    :shared("/_calls/examples/one"),
    :shared("/_calls/examples/under_draft"),
    :shared("/_calls/examples/add"),
    :shared("/_calls/grading/*"),
    :shared("/_calls/queue/*"),
  ])
}

// The test above lets a `:shared` route send anything. This one plays a scene twice, changing only
// a secret, and fails if any route then sends an outsider something different.
test "only the chief can tell what an inspector's email address is" with scenarios {
  set_time_limit(5m)
  two_worlds.run(play, worlds => {
    (chief, bo) = (signed_in("chief"), joined("bo"))
    _ = worlds.secretly_either(
      owner: chief,
      outsiders: [bo, anonymous()],
      () => chief.post_call(Server.people.invite("Ann", "ann@example.com", :inspector)),
      () => chief.post_call(Server.people.invite("Ann", "amy@example.com", :inspector)),
    )
  })
}

// This is called for each of two users, on one server. If the test can't make an export work, it
// prints a line to add here, and a release waits for that.
fn set_up_users(name: Str) -> Customer {
  (user, signed_out, chief) = (joined(name), joined("old-{name}"), signed_in("chief"))
  expect signed_out.post("/_calls/sign_out", "").status() == 204
  (leaver, leaver_id) = joined_with_id("left-{name}", :chief)
  defect_id = add_defect(chief, "Cracks of {name}", panel: 4)
  _ = add_example(user, defect_id, "A crack by {name}.")
  _ = add_example(chief, defect_id, "A crack for {name} to grade.")
  _ = start_draft(chief, add_defect(chief, "Damp of {name}"))
  Customer {
    people: [user],
    staff: [copy chief],
    staff_only: [
      "/_calls/people/*", "/_calls/defects/*", "/_calls/archive/set_archived", "/_calls/report/*",
      "/_calls/retrials/*", "/_calls/rewrites/*", "/_calls/drafts/start", "/_calls/drafts/adopt",
      "/_calls/drafts/drop", "/_calls/forecasts/*", "/_calls/graders/*",
    ],
    refused: [(signed_out, "/_calls/account/me")],
    leavers: [(leaver, chief.new_call(Server.people.set_disabled(leaver_id, true)))],
  }
}
