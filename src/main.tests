// These tests try every route that the server has. The tests of each subject are in scenes/.
import server/access_test { Customer }
import server/request_search
import server/scenarios
import ./scenes/helpers {
  batch, clear, grower, manager, move, report, set_limit, start_culture, transfer, with_server,
}

with scenarios

// The whole farm shares one ledger, so a "customer" here is just one culture's records.
fn set_up_customer(name: Str) -> Customer {
  _ = set_limit(manager(), name, 2)
  _ = start_culture("{name}-plate", name)
  _ = transfer("{name}-plate", "{name}-jar")
  _ = transfer("{name}-jar", "{name}-block", "block")
  _ = batch(["{name}-plate", "{name}-jar"], ["{name}-mix"])
  _ = clear(report("{name}-plate"))
  _ = move(report("{name}-mix"), "{name}-block")
  _ = report("{name}-block")
  Customer {
    people: [manager(), grower()],
    refused: [(grower(), "PUT /strains/*"), (grower(), "POST /reports/:id/clear")],
  }
}

test "every route needs a token, and a grower is refused by the managers' routes" {
  set_time_limit(5m)
  access_test.run(with_server, set_up_customer, [:shared("/*")])
}

test "no sequence of requests breaks a rule, panics or gets a 500" (seed: request_search.Seed) {
  request_search.run(with_server, seed, set_up_customer)
}
