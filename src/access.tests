import server/access_test { Customer }
import server/scenarios
import ./helpers { Desk, add_band, add_desk, add_engineer, admin, put_limits, with_server }

with scenarios

// Other stages may have come first, so this tries until it finds free ones.
fn claim_two_frequencies(desk: Desk) {
  var granted = 0, khz = 500_000
  while granted < 2 {
    expect khz <= 700_000
    if desk.outcome(khz) == "granted" { granted += 1 }
    khz += 1000
  }
}

// The test can't make up a rack that has every field. It sets up many stages, so this one has a
// band of its own, and is released, to leave room for their claims.
fn try_a_rack(desk: Desk, name: Str) {
  expect add_band(desk.stage_id, 2_000_000, 100_000_000).status() == 201
  mic =
    "\{\"low_khz\":2000000,\"high_khz\":100000000,\"step_khz\":5000,\"label\":\"{name}'s vocal\"}"
  noise = `{"low_khz":1,"high_khz":2}`
  path = "/stages/{desk.stage_id}/racks"
  first = desk.client.post(path, "\{\"mics\":[{mic},{mic}]}")
  held = "{first.int_at("claims.0.id")},{first.int_at("claims.1.id")}"
  body = "\{\"mics\":[{mic},{mic}],\"avoid\":[{noise},{noise}],\"replaces\":[{held}]}"
  expect desk.client.post("{path}/preview", body).status() == 200
  second = desk.client.post(path, body)
  for i in 0..2 {
    expect desk.client.delete("/claims/{second.int_at("claims.{i}.id")}").status() == 204
  }
}

// Each "customer" is one stage's crew.
fn set_up_stage(name: Str) -> Customer {
  expect put_limits(300, 100).status() == 200
  desk = add_desk(name)
  leaver = add_engineer("{name}'s relief", desk.stage_id)
  claim_two_frequencies(desk)
  try_a_rack(desk, name)
  Customer {
    people: [desk.client],
    staff: [admin()],
    staff_only: [
      "/accounts/*",
      "POST /stages",
      "/stages/:stage_id/engineers/*",
      "POST /stages/:stage_id/bands",
      "DELETE /stages/:stage_id/bands/:id",
      "PUT /limits",
      "POST /claims/:id/handover",
      "/blockers",
    ],
    leavers: [
      (
        leaver.client,
        admin().new_request("DELETE", "/stages/{desk.stage_id}/engineers/{leaver.id}", ""),
      ),
    ],
  }
}

// This finds each route by itself, including any that's added later.
test "each route keeps one stage's crew from another's data" {
  set_time_limit(5m)
  access_test.run(with_server, set_up_stage, [
    :shared("GET /limits"),
    :outlives_removal("GET /me"),  // An engineer who leaves a stage still has their account.
  ])
}
