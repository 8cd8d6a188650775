// These tests run the real server on a simulated network, disk and clock.
import server/access_test { Customer }
import server/request_search
import server/scenarios { anonymous }
import ./clients { add_authority, log_in, sign_up }

fn with_server(scenario: fn()) { scenarios.run(main, scenario) }

test "a member registers an authority, whose name has to be a path" with scenarios {
  with_server(() => {
    ann = sign_up("ann")
    expect ann.post("/authorities", `{"name":"/cern/ca"}`).text_at("name") == "/cern/ca"
    expect ann.post("/authorities", `{"name":"cern"}`).status() == 400
    expect anonymous().post("/authorities", `{"name":"/cern/ca"}`).status() == 401
  })
}

fn set_up_customer(name: Str) -> Customer {
  (owner, spare) = (sign_up(name), log_in(name))
  _ = add_authority(owner, "/{name}/root")
  Customer { people: [owner], leavers: [(spare, spare.new_request("POST", "/logout", ""))] }
}

test "each route keeps customers apart" with scenarios {
  set_time_limit(5m)
  access_test.run(with_server, set_up_customer)
}

test "no sequence of requests breaks a rule" (seed: request_search.Seed) with scenarios {
  request_search.run(with_server, seed, set_up_customer)
}
