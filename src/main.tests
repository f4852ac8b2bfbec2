// These tests run the real server on a simulated network, disk and clock.
import server/access_test { Customer }
import server/request_search
import server/scenarios { anonymous, day, wait }
import ./scenes { log_in, rules_titled, sign_up }

fn with_server(scenario: fn()) { scenarios.run(main, scenario) }

test "a rule set is published under its scholar's name" with scenarios {
  with_server(() => {
    expect anonymous().post("/rule-sets", rules_titled("Court meter")).status() == 401
    published = sign_up("ann").post("/rule-sets", rules_titled("Court meter"))
    expect published.status() == 201
    expect published.text_at("scholar") == "ann" and published.int_at("revision") == 1
    expect published.text_at("rules.title") == "Court meter"
  })
}

fn set_up_customer(name: Str) -> Customer {
  (owner, spare) = (sign_up(name), log_in(name))
  expect owner.post("/rule-sets", rules_titled("Court meter")).status() == 201
  Customer { people: [owner], leavers: [(spare, spare.new_request("POST", "/logout", ""))] }
}

test "each route keeps members apart" with scenarios {
  set_time_limit(5m)
  access_test.run(with_server, set_up_customer)
}

// This sends thousands of generated requests, and fails if one breaks a rule in state.stet, causes
// a panic or gets a 500.
test "no sequence of requests breaks a rule" (seed: request_search.Seed) with scenarios {
  request_search.run(with_server, seed, set_up_customer)
}

test "an old session needs the password to delete the account" with scenarios {
  with_server(() => {
    ann = sign_up("ann")
    wait(day)
    expect ann.delete("/me").status() == 403
    expect ann.call("DELETE", "/me", `{"password":"ann password"}`).status() == 204
  })
}
