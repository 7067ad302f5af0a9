// Tests of the whole server. Most find each route by themselves.
import server/access_test { Customer }
import server/request_search
import server/scenarios { anonymous, day, wait }
import server/two_worlds
import ./scenes { file_of, finish_run, log_in, run_body, sign_up, upload }

with scenarios

fn with_server(scenario: fn()) { scenarios.run(main, scenario) }

// A generated body is never a recording, so this sends one that works.
fn set_up_customer(name: Str) -> Customer {
  (owner, spare) = (sign_up(name), log_in(name))
  expect upload(owner, "{name}-far", file_of([100, 50])).status() == 201
  expect upload(owner, "{name}-mic", file_of([20, 10])).status() == 201
  _ = finish_run(owner, far_end: "{name}-far", microphone: "{name}-mic")
  Customer { people: [owner], leavers: [(spare, spare.new_request("POST", "/logout", ""))] }
}

test "each route keeps engineers apart" {
  set_time_limit(5m)
  access_test.run(with_server, set_up_customer)
}

// This fails if a generated request breaks a rule in state.stet, causes a panic or gets a 500.
test "no sequence of requests breaks a rule" (seed: request_search.Seed) {
  request_search.run(with_server, seed, set_up_customer)
}

// Ann uploads in only one of two worlds, and the others must be sent the same replies in both.
test "nobody else can tell that Ann has a recording and a run" {
  two_worlds.run(with_server, worlds => {
    (ann, bo) = (set_up_customer("ann").people[0], set_up_customer("bo").people[0])
    _ = worlds.secretly(owner: ann, outsiders: [bo, anonymous()], () => {
      expect upload(ann, "prototype", file_of([1, 2])).status() == 201
      ann.post("/runs", run_body("prototype", "prototype"))
    })
  })
}

fn with_small_quota(scenario: fn()) {
  scenarios.run(main, settings: ["QUOTA_BYTES=1000"], scenario)
}

// The test above can't make up a valid upload or run, so here Bo sends those, under Ann's name for
// hers. The quota is so small that it would show if her files counted against him.
test "nobody else's uploads, runs, pages or quota depend on Ann's" {
  two_worlds.run(with_small_quota, worlds => {
    (ann, bo) = (set_up_customer("ann").people[0], set_up_customer("bo").people[0])
    file = file_of(List.filled(300, i16(1)))
    _ = worlds.secretly(owner: ann, outsiders: [bo], () => {
      expect upload(ann, "prototype", file).status() == 201
      ann.post("/runs", run_body("prototype", "ann-mic"))
    })

    expect bo.post("/runs", run_body("prototype", "bo-mic")).status() == 400
    expect upload(bo, "prototype", file).status() == 201
    path = finish_run(bo, far_end: "prototype", microphone: "bo-mic")
    worlds.also_get([
      "/recordings?limit=1",
      "/runs?limit=1",
      "{path}/residual",
      "{path}/blocks.csv",
      "{path}/echo_path.csv",
    ])
  })
}

test "an old session needs the password to delete the account" {
  with_server(() => {
    ann = sign_up("ann")
    wait(day)
    expect ann.delete("/me").status() == 403
    expect ann.call("DELETE", "/me", `{"password":"ann password"}`).status() == 204
  })
}

test "logging out ends only that session" {
  with_server(() => {
    (first, second) = (sign_up("ann"), log_in("ann"))
    expect first.post("/logout", "").status() == 204
    expect first.get("/runs").status() == 401 and second.get("/runs").status() == 200
  })
}
