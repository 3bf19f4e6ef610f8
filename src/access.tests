import server/access_test { Customer }
import server/scenarios
import ./helpers { Desk, add_desk, add_engineer, admin, put_limits, with_server }

with scenarios

// Other stages may have come first, so this tries until it finds free ones.
fn claim_two_frequencies(desk: Desk) {
  var granted = 0, khz = 500_000
  while granted < 2 {
    expect khz <= 700_000
    if desk.outcome(khz) == "granted" { granted += 1 }
    khz += 1000
  }
}

// The test can't make up a rack that has every field.
fn try_a_rack(desk: Desk, name: Str) {
  mic = "\{\"low_khz\":600000,\"high_khz\":700000,\"step_khz\":1000,\"label\":\"{name}'s vocal\"}"
  noise = `{"low_khz":1,"high_khz":2}`
  listed = desk.client.get("/claims")
  held = "{listed.int_at("items.0.id")},{listed.int_at("items.1.id")}"
  body = "\{\"mics\":[{mic},{mic}],\"avoid\":[{noise}],\"replaces\":[{held}]}"
  expect desk.client.post("/stages/{desk.stage_id}/racks/preview", body).status() == 200
  expect desk.client.post("/stages/{desk.stage_id}/racks", body).status() == 201
}

// Each "customer" is one stage's crew.
fn set_up_stage(name: Str) -> Customer {
  expect put_limits(300, 100).status() == 200
  desk = add_desk(name)
  leaver = add_engineer("{name}'s relief", desk.stage_id)
  claim_two_frequencies(desk)
  try_a_rack(desk, name)
  Customer {
    people: [desk.client],
    staff: [admin()],
    staff_only: [
      "/accounts/*",
      "POST /stages",
      "/stages/:stage_id/engineers/*",
      "POST /stages/:stage_id/bands",
      "DELETE /stages/:stage_id/bands/:id",
      "PUT /limits",
      "/blockers",
    ],
    leavers: [
      (
        leaver.client,
        admin().new_request("DELETE", "/stages/{desk.stage_id}/engineers/{leaver.id}", ""),
      ),
    ],
  }
}

// This finds each route by itself, including any that's added later.
test "each route keeps one stage's crew from another's data" {
  set_time_limit(5m)
  access_test.run(with_server, set_up_stage, [
    :shared("GET /limits"),
    :outlives_removal("GET /me"),  // An engineer who leaves a stage still has their account.
  ])
}
