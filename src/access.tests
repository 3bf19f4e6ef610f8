import tasks
import server/access_test { Customer }
import server/scenarios { wait }
import ./helpers {
  Desk, SentMic, SentRack, SiteWrite, add_band, add_desk, add_engineer, add_person, admin, assign,
  claims_in, hold_turn, mic, on_air, put_limits, rack_of, range, stall, stall_writes, unassign,
  with_server,
}

with scenarios

// ## Who may use each route

// Other stages may have come first, so this tries until it finds free ones.
fn claim_two_frequencies(desk: Desk) {
  var granted = 0, khz = 500_000
  while granted < 2 {
    expect khz <= 700_000
    if desk.outcome(khz) == "granted" { granted += 1 }
    khz += 1000
  }
}

// The test can't make up a rack that has every field. It sets up many stages, so this one has a
// band of its own, and is released, to leave room for their claims.
fn try_a_rack(desk: Desk, name: Str) {
  expect add_band(desk.stage_id, 2_000_000, 100_000_000).status() == 201
  mics = rack_of(2, SentMic { ..mic(2_000_000, 100_000_000, 5000), label: "{name}'s vocal" })
  held = claims_in(desk.ask_for_rack(mics), "claims").map(each => each.id)
  replacing = SentRack { ..mics, avoid: List.filled(2, range(1, 2)), replaces: held }
  expect desk.preview(replacing).status() == 200
  second = desk.ask_for_rack(replacing)
  for i in 0..2 {
    expect desk.release(second.int_at("claims.{i}.id")).status() == 204
  }
}

// Each "customer" is one stage's crew.
fn set_up_stage(name: Str) -> Customer {
  expect put_limits(300, 100).status() == 200
  desk = add_desk(name)
  leaver = add_engineer("{name}'s relief", desk.stage_id)
  claim_two_frequencies(desk)
  try_a_rack(desk, name)
  Customer {
    people: [desk.client],
    staff: [admin()],
    staff_only: [
      "/accounts/*",
      "POST /stages",
      "/stages/:stage_id/engineers/*",
      "POST /stages/:stage_id/bands",
      "DELETE /stages/:stage_id/bands/:id",
      "PUT /limits",
      "POST /claims/:id/handover",
      "/blockers",
    ],
    leavers: [
      (
        leaver.client,
        admin().new_request("DELETE", "/stages/{desk.stage_id}/engineers/{leaver.id}", ""),
      ),
    ],
  }
}

// This finds each route by itself, including any that's added later.
test "each route keeps one stage's crew from another's data" {
  set_time_limit(5m)
  access_test.run(with_server, set_up_stage, [
    :shared("GET /limits"),
    :outlives_removal("GET /me"),  // An engineer who leaves a stage still has their account.
  ])
}

// ## Races with an engineer's removal, or the end of a token

// Ann has claim 1, and adds another, exchanges it for a rack of two, or releases it.
const new_claim: SiteWrite = :claim(510_000)

const changeover: SiteWrite =
  :rack(SentRack { ..rack_of(2, mic(510_000, 511_000, 500)), replaces: [1] })

const own_release: SiteWrite = :release(1)

// Returns how many claims the coordinator sees as soon as Ann is gone.
fn remove_and_look(ann: Desk) -> Int {
  unassign(ann.id, ann.stage_id)
  on_air().size
}

// Either Ann came first and the coordinator saw it, or she was refused. Nothing changes later.
fn expect_in_order(write: SiteWrite, status: Int, seen: Int) {
  if write is :release(_) {
    expect (status, seen) is (204, 0) | (404, 1)
  } else {
    expect (status, seen) is (201, 2) | (403, 1)
  }

  expect on_air().size == seen
}

test "a claim, rack or release that races the engineer's removal comes before it, or is refused" {
  set_time_limit(120s)
  write = each(new_claim, changeover, own_release)
  with_server(() => {
    ann = add_desk("ann")
    expect ann.outcome(500_000) == "granted"
    (status, seen) =
      simulate(only: [], () => tasks.all(() => ann.send(write), () => remove_and_look(ann)))
    expect_in_order(write, status, seen)
  })
}

test "a claim, rack or release that's held up doesn't land after the engineer's removal is answered" {
  write = each(new_claim, changeover, own_release)
  with_server(() => {
    ann = add_desk("ann")
    expect ann.outcome(500_000) == "granted"
    (_, status, seen) = tasks.all(
      stall_writes,
      () => {
        wait(200ms)
        ann.send(write)
      },
      () => {
        wait(400ms)
        remove_and_look(ann)
      },
    )

    expect_in_order(write, status, seen)
  })
}

// Cy's release waits for its turn while they join Ann's stage, and then to commit while they leave.
test "a release doesn't land after the removal of an engineer who joined while it waited" {
  with_server(() => {
    (ann, cy) = (add_desk("ann"), add_desk("cy"))
    expect ann.outcome(500_000) == "granted"
    (_, _, status, seen) = tasks.all(
      () => hold_turn(1s),
      () => {
        wait(300ms)
        stall("select from st_rule_turns for update")
      },
      () => {
        wait(200ms)
        cy.send(own_release)
      },
      () => {
        wait(400ms)
        assign(cy.id, ann.stage_id)
        wait(700ms)
        remove_and_look(Desk { ..cy, stage_id: ann.stage_id })
      },
    )

    expect_in_order(own_release, status, seen)
  })
}

test "a claim, rack or release that's held up doesn't land after its token's revocation is answered" {
  (write, role, expected) = each(
    (new_claim, "engineer", (201, 2)),
    (changeover, "engineer", (201, 2)),
    (own_release, "engineer", (204, 0)),
    (own_release, "coordinator", (204, 0)),
  )
  with_server(() => {
    ann = add_desk("ann")
    expect ann.outcome(500_000) == "granted"
    cy = add_person("cy", role).at(ann.stage_id)
    if role == "engineer" { assign(cy.id, ann.stage_id) }
    (_, status, seen) = tasks.all(
      stall_writes,
      () => {
        wait(200ms)
        cy.send(write)
      },
      () => {
        wait(400ms)
        expect admin().delete("/accounts/{cy.id}/token").status() == 204
        on_air().size
      },
    )

    expect (status, seen) == expected and on_air().size == seen
  })
}
