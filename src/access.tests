import server/access_test { Customer }
import server/scenarios
import ./helpers {
  Desk, SentMic, SentRack, add_band, add_desk, add_engineer, admin, claims_in, mic, put_limits,
  rack_of, range, with_server,
}

with scenarios

// Other stages may have come first, so this tries until it finds free ones.
fn claim_two_frequencies(desk: Desk) {
  var granted = 0, khz = 500_000
  while granted < 2 {
    expect khz <= 700_000
    if desk.outcome(khz) == "granted" { granted += 1 }
    khz += 1000
  }
}

// The test can't make up a rack that has every field. It sets up many stages, so this one has a
// band of its own, and is released, to leave room for their claims.
fn try_a_rack(desk: Desk, name: Str) {
  expect add_band(desk.stage_id, 2_000_000, 100_000_000).status() == 201
  mics = rack_of(2, SentMic { ..mic(2_000_000, 100_000_000, 5000), label: "{name}'s vocal" })
  held = claims_in(desk.ask_for_rack(mics), "claims").map(each => each.id)
  changeover = SentRack { ..mics, avoid: List.filled(2, range(1, 2)), replaces: held }
  expect desk.preview(changeover).status() == 200
  second = desk.ask_for_rack(changeover)
  for i in 0..2 {
    expect desk.release(second.int_at("claims.{i}.id")).status() == 204
  }
}

// Each "customer" is one stage's crew.
fn set_up_stage(name: Str) -> Customer {
  expect put_limits(300, 100).status() == 200
  desk = add_desk(name)
  leaver = add_engineer("{name}'s relief", desk.stage_id)
  claim_two_frequencies(desk)
  try_a_rack(desk, name)
  Customer {
    people: [desk.client],
    staff: [admin()],
    staff_only: [
      "/accounts/*",
      "POST /stages",
      "/stages/:stage_id/engineers/*",
      "POST /stages/:stage_id/bands",
      "DELETE /stages/:stage_id/bands/:id",
      "PUT /limits",
      "POST /claims/:id/handover",
      "/blockers",
    ],
    leavers: [
      (
        leaver.client,
        admin().new_request("DELETE", "/stages/{desk.stage_id}/engineers/{leaver.id}", ""),
      ),
    ],
  }
}

// This finds each route by itself, including any that's added later.
test "each route keeps one stage's crew from another's data" {
  set_time_limit(5m)
  access_test.run(with_server, set_up_stage, [
    :shared("GET /limits"),
    :outlives_removal("GET /me"),  // An engineer who leaves a stage still has their account.
  ])
}
