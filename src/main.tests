// A scene is a test that runs the real server beside a database of its own, on a simulated network
// and clock. Those here try every route at once. The rest are in scenes/, with a file for each
// subject, beside their shared helpers (helpers.tests) and a plain model (model.tests).
import server/access_test { Customer }
import server/request_search
import server/scenarios
import ./scenes/helpers {
  add_account, admin, excerpt, original, publish, remove, sound_at, trail_of, with_server, withdraw,
}

with scenarios

with Keys, KeyChecks = helpers.test_keys()

fn set_up_creator(name: Str) -> Customer {
  creator = add_account(name)
  song = publish(creator, [original(10)])
  remix = publish(creator, [excerpt(song, 2, 8), original(2)])
  id = withdraw(creator, song, :sound, 3, 4).int_at("id")
  _ = trail_of(remix, :sound, 0)
  _ = creator.get("/withdrawals/{id}/affected")
  _ = remove(admin(), remix, [sound_at(1, 2)])
  Customer {
    people: [creator],
    staff: [admin()],
    staff_only: [
      "/accounts/*", "/withdrawals", "/clips/:id/removals", "/clips/:id/outstanding", "/queue",
    ],
  }
}

// This finds each route by itself, including any that's added later.
test "a creator can't change another's records, or use the staff's routes" {
  set_time_limit(5m)
  access_test.run(with_server, set_up_creator, [
    :shared("GET /clips/*"),
    :shared("POST /clips"),  // A clip may excerpt anyone's.
  ])
}

test "no sequence of requests makes the server panic or answer 500" (seed: request_search.Seed) {
  set_time_limit(5m)
  request_search.run(with_server, seed, set_up_creator)
}
