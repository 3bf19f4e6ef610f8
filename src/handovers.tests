import tasks
import server/scenarios { Reply, TestClient, wait }
import ./helpers {
  Desk, add_band, add_engineer, add_person, add_stage, admin, open_stage, stall, stall_writes,
  with_server,
}

with scenarios

// Ann works Main, and Bob and Cat work Tent. `granted` is the reply to the only claim, which is
// Ann's.
data Festival { ann: Desk, bob: Desk, cat: Desk, id: Int, granted: Text }

const guest_vocal: Str = `{"frequency_khz":500000,"label":"Guest vocal"}`

fn add_colleague(name: Str, stage_id: Int) -> Desk {
  engineer = add_engineer(name, stage_id)
  Desk { id: engineer.id, client: engineer.client, stage_id }
}

fn at_festival(scene: fn(Festival)) {
  with_server(() => {
    (ann, bob) = (open_stage("Main", "Ann"), open_stage("Tent", "Bob"))
    cat = add_colleague("Cat", bob.stage_id)
    reply = ann.client.post("/stages/{ann.stage_id}/claims", guest_vocal)
    scene(Festival { ann, bob, cat, id: reply.int_at("id"), granted: reply.body })
  })
}

fn send_handover(by: TestClient, id: Int, to: Desk) -> Reply {
  body = json.object().put("stage_id", to.stage_id).put("engineer_id", to.id).finish()
  by.post("/claims/{id}/handover", body)
}

fn Festival.hand_to(self, to: Desk) -> Reply { send_handover(admin(), @id, to) }

// The claim as it was granted, but for its stage and engineer.
fn Festival.held_by(self, desk: Desk) -> Text {
  @granted.replace(
    "\"stage_id\":{@ann.stage_id},\"engineer_id\":{@ann.id},",
    "\"stage_id\":{desk.stage_id},\"engineer_id\":{desk.id},",
  )
}

fn Festival.is_held_by(self, desk: Desk) -> Bool { listed_by(admin()) == "[{@held_by(desk)}]" }

fn listed_by(client: TestClient) -> Text { client.get("/claims").json_at("items") }

fn blockers_of(khz: Int) -> List<Text> {
  reply = admin().get("/blockers?frequency_khz={khz}")
  List.filled_by(reply.int_at("blockers.size"), i => {
    ["frequency_khz", "stage_name", "engineer_name"]
      .map(field => reply.text_at("blockers.{i}.{field}"))
      .join(" ")
  })
}

fn Desk.release(self, id: Int) -> Reply { @client.delete("/claims/{id}") }

fn Desk.replace(self, id: Int, route: Str = "racks") -> Reply {
  mic = `{"low_khz":500000,"high_khz":501000,"step_khz":25}`
  @client.post("/stages/{@stage_id}/{route}", "\{\"mics\":[{mic}],\"replaces\":[{id}]}")
}

fn remove(desk: Desk) {
  expect admin().delete("/stages/{desk.stage_id}/engineers/{desk.id}").status() == 204
}

// ## Handovers

test "a handover changes only the claim's stage and engineer, as lists and blockers show" {
  at_festival(site => {
    wait(1h)
    reply = site.hand_to(site.bob)
    expect reply.status() == 200 and reply.body == site.held_by(site.bob)
    expect reply.int_at("stage_id") == site.bob.stage_id
      and reply.int_at("engineer_id") == site.bob.id

    for desk in [site.bob, site.cat] { expect listed_by(desk.client) == "[{reply.body}]" }
    expect listed_by(site.ann.client) == "[]"

    expect blockers_of(500_100) == ["500000 Tent Bob"]
    blockers = admin().get("/blockers?frequency_khz=500100")
    expect blockers.int_at("blockers.0.claim_id") == site.id
    expect blockers.text_at("blockers.0.label") == "Guest vocal"
  })
}

test "after a handover, the new stage's engineers release the claim, and the old one's can't" {
  at_festival(site => {
    expect site.hand_to(site.bob).status() == 200
    expect site.ann.release(site.id).status() == 404
    for route in ["racks", "racks/preview"] {
      expect site.ann.replace(site.id, route).status() == 404
    }

    expect site.ann.outcome(500_000) == "too_close"
    expect site.cat.release(site.id).status() == 204
  })
}

test "after a handover, a rack of the new stage replaces the claim" {
  at_festival(site => {
    expect site.hand_to(site.bob).status() == 200
    rack = site.bob.replace(site.id)
    expect rack.int_at("claims.0.frequency_khz") == 500_000
      and rack.int_at("claims.0.id") != site.id
    expect listed_by(admin()) == rack.json_at("claims")
  })
}

test "a handover leaves the old stage its other claims, which still mix with that one" {
  at_festival(site => {
    other = site.ann.ask(502_000)
    expect site.hand_to(site.bob).status() == 200
    expect listed_by(site.ann.client) == "[{other.body}]"
    expect site.bob.outcome(504_000) == "intermodulation"
    expect blockers_of(504_000) == ["500000 Tent Bob", "502000 Main Ann"]
  })
}

test "a claim may be handed to a colleague, to its own engineer, and back" {
  at_festival(site => {
    for (desk, shown) in [
      (site.bob, "500000 Tent Bob"),
      (site.cat, "500000 Tent Cat"),
      (site.cat, "500000 Tent Cat"),
      (site.ann, "500000 Main Ann"),
    ] {
      reply = site.hand_to(desk)
      expect reply.status() == 200 and reply.body == site.held_by(desk)
      expect blockers_of(500_000) == [shown]
    }

    expect listed_by(admin()) == "[{site.granted}]"
  })
}

test "an engineer who works both stages may keep the claim, but only replaces it on the new one" {
  at_festival(site => {
    ann_at_tent = Desk { ..site.ann, stage_id: site.bob.stage_id }
    expect admin().put("/stages/{site.bob.stage_id}/engineers/{site.ann.id}", "").status() == 204
    expect site.hand_to(ann_at_tent).status() == 200 and site.is_held_by(ann_at_tent)
    expect site.ann.replace(site.id).status() == 404
    expect ann_at_tent.replace(site.id).status() == 201
  })
}

test "a claim whose engineer has left can stay as it is, or be handed on, but not back to them" {
  at_festival(site => {
    remove(site.ann)
    expect site.hand_to(site.ann).body == site.granted
    expect site.hand_to(site.bob).status() == 200
    expect site.hand_to(site.ann).text_at("code") == "not_on_crew" and site.is_held_by(site.bob)
  })
}

// ## Refusals

test "a handover is refused for its caller, then its body, then what doesn't exist" {
  at_festival(site => {
    for id in [site.id, 99] {
      for desk in [site.ann, site.bob] {
        expect send_handover(desk.client, id, site.bob).status() == 403
        expect desk.client.post("/claims/{id}/handover", `{}`).status() == 403
      }

      for body in [
        `{"stage_id":2}`,
        `{"engineer_id":3}`,
        `{"stage_id":2,"engineer_id":null}`,
        `{"stage_id":"Tent","engineer_id":3}`,
        `{"stage_id":2,"engineer_id":3,"label":"Other"}`,
      ] {
        expect admin().post("/claims/{id}/handover", body).status() == 400
      }
    }

    for missing in [99, 0, -1, Int.max_value()] {
      expect send_handover(admin(), missing, site.bob).status() == 404
      expect site.hand_to(Desk { ..site.bob, stage_id: missing }).status() == 404
      expect site.hand_to(Desk { ..site.bob, id: missing }).status() == 404
    }

    expect site.is_held_by(site.ann)
  })
}

test "a handover needs an account that works the stage, whatever its bands" {
  at_festival(site => {
    for to in [
      Desk { ..site.ann, stage_id: site.bob.stage_id },
      Desk { ..site.bob, stage_id: site.ann.stage_id },
      Desk { ..site.bob, id: access.admin_id },
      Desk { ..site.bob, stage_id: add_stage("Field") },
    ] {
      reply = site.hand_to(to)
      expect reply.status() == 409
      expect reply.body
        == `{"error":"that account isn't one of that stage's engineers","code":"not_on_crew"}`
    }

    expect site.is_held_by(site.ann)
  })
}

test "a handover needs a band of the new stage, which includes its edges" {
  (low, high) = each((499_000, 500_000), (500_000, 501_000))
  at_festival(site => {
    dee = add_colleague("Dee", add_stage("Field"))
    expect site.hand_to(dee).text_at("code") == "out_of_band"

    expect add_band(dee.stage_id, 470_000, 499_999).status() == 201
    expect add_band(dee.stage_id, 500_001, 608_000).status() == 201
    reply = site.hand_to(dee)
    expect reply.status() == 409 and site.is_held_by(site.ann)
    expect reply.body
      == `{"error":"500000 kHz isn't in a band approved for that stage","code":"out_of_band"}`

    band = add_band(dee.stage_id, low, high).int_at("id")
    expect site.hand_to(dee).status() == 200

    // It's now the new stage's band that can't be withdrawn.
    expect admin().delete("/stages/{dee.stage_id}/bands/{band}").status() == 409
    expect admin().delete("/stages/{site.ann.stage_id}/bands/1").status() == 204
  })
}

// ## Retries

fn with_key(client: TestClient, key: Str = "k") -> TestClient {
  client.with_header("idempotency-key", key)
}

fn Desk.with_key(self, key: Str) -> Desk { Desk { ..self, client: with_key(@client, key) } }

fn expect_already_done(reply: Reply) {
  expect reply.status() == 409 and reply.text_at("code") == "already_done"
}

test "a handover's retry gets the first reply, until the claim is handed on or released" {
  set_time_limit(120s)
  at_festival(site => {
    _ = simulate(only: [:lost_reply], () => send_handover(with_key(admin()), site.id, site.bob))
    again = send_handover(with_key(admin()), site.id, site.bob)
    expect again.status() == 200 and again.body == site.held_by(site.bob)

    for later in [site.cat, site.ann] {
      expect site.hand_to(later).status() == 200
      expect_already_done(send_handover(with_key(admin()), site.id, site.bob))
      expect send_handover(with_key(admin()), site.id, site.cat).text_at("code") == "key_reused"
      expect site.is_held_by(later)
    }

    expect site.ann.release(site.id).status() == 204
    expect_already_done(send_handover(with_key(admin()), site.id, site.bob))
  })
}

test "once a claim is handed over, its retry is answered as if it had been released" {
  with_server(() => {
    (ann, bob) = (open_stage("Main", "Ann").with_key("k"), open_stage("Tent", "Bob"))
    first = ann.ask(500_000)
    id = first.int_at("id")
    expect first.status() == 201 and ann.ask(500_000).body == first.body

    expect send_handover(admin(), id, ann).status() == 200
    again = ann.ask(500_000)
    expect again.status() == 201 and again.body == first.body

    handed = send_handover(admin(), id, bob)
    stale = ann.ask(500_000)
    expect_already_done(stale)
    expect handed.int_at("stage_id") == bob.stage_id and handed.int_at("engineer_id") == bob.id
    expect listed_by(admin()) == "[{handed.body}]"

    // So it doesn't say who has it, or even that anyone does.
    expect bob.release(id).status() == 204
    released = ann.ask(500_000)
    expect released.body == stale.body
    expect released.header("x-already-done") == stale.header("x-already-done")
  })
}

test "a rack's retry gets 409 once any of its claims is handed over, and other retries don't" {
  with_server(() => {
    (ann, bob) = (open_stage("Main", "Ann"), open_stage("Tent", "Bob"))
    mic = `{"low_khz":470000,"high_khz":608000,"step_khz":25}`
    (path, body) = ("/stages/{ann.stage_id}/racks", "\{\"mics\":[{mic},{mic}]}")
    rack = with_key(ann.client, "rack").post(path, body)
    expect rack.int_at("claims.0.frequency_khz") == 470_000
      and rack.int_at("claims.1.frequency_khz") == 470_300
    single = ann.with_key("single").ask(500_000)

    handed = send_handover(admin(), rack.int_at("claims.1.id"), bob)
    expect_already_done(with_key(ann.client, "rack").post(path, body))
    again = ann.with_key("single").ask(500_000)
    expect again.status() == 201 and again.body == single.body
    expect listed_by(admin()) == "[{rack.json_at("claims.0")},{handed.body},{single.body}]"
  })
}

// ## Races

// The ways in which an engineer can end a claim.
type Ending = release | rack

fn Ending.send(self, desk: Desk, id: Int) -> Int {
  match self {
    :release => desk.release(id).status()
    :rack => desk.replace(id).status()
  }
}

test "of a handover and the old stage's release or rack at once, just one succeeds" {
  set_time_limit(120s)
  (ending, ended, claims_left) = each((Ending.release, 204, 0), (Ending.rack, 201, 1))
  at_festival(site => {
    statuses = simulate(only: [], () => {
      tasks.all(() => ending.send(site.ann, site.id), () => site.hand_to(site.bob).status())
    })

    if statuses == (404, 200) {
      expect site.is_held_by(site.bob)
    } else {
      expect statuses == (ended, 404) and listed_by(site.bob.client) == "[]"
      expect admin().get("/claims").int_at("items.size") == claims_left
    }
  })
}

// An engineer's write waits here once its transaction has begun, and before it takes its turn.
fn stall_engineer(desk: Desk) {
  stall("select from assignment where engineer_id = {desk.id} for update")
}

test "a release or rack that began before a handover was answered doesn't land after it" {
  ending = each(Ending.all)
  at_festival(site => {
    (_, (status, ended_at), handed_at) = tasks.all(
      () => stall_engineer(site.ann),
      () => {
        wait(200ms)
        (ending.send(site.ann, site.id), Clock.now())
      },
      () => {
        wait(400ms)
        expect site.hand_to(site.bob).status() == 200
        Clock.now()
      },
    )

    expect handed_at < ended_at and status == 404 and site.is_held_by(site.bob)
  })
}

test "nobody finds the frequency free during a handover, even one that's cut short" {
  set_time_limit(120s)
  at_festival(site => {
    (reply, rival, look) = simulate(() => {
      tasks.all(
        () => site.hand_to(site.bob),
        () => site.cat.ask(500_000),
        () => admin().get("/claims"),
      )
    })

    wholes = ["[{site.granted}]", "[{site.held_by(site.bob)}]"]
    expect rival.end is not :status(201) and wholes.has(listed_by(admin()))
    if look.end is :status(200) { expect wholes.has(look.json_at("items")) }
    if reply.end is :status(200) { expect site.is_held_by(site.bob) }
  })
}

test "two handovers at once both succeed, as if they took turns" {
  set_time_limit(120s)
  at_festival(site => {
    dee = open_stage("Field", "Dee")
    replies = simulate(only: [], () => tasks.map([site.bob, dee], desk => site.hand_to(desk).body))
    expect replies == [site.held_by(site.bob), site.held_by(dee)]
    expect site.is_held_by(site.bob) or site.is_held_by(dee)
  })
}

test "of a handover and the withdrawal of the new stage's band, just one succeeds" {
  set_time_limit(120s)
  at_festival(site => {
    (handover, withdrawal) = simulate(only: [], () => {
      tasks.all(
        () => site.hand_to(site.bob),
        () => admin().delete("/stages/{site.bob.stage_id}/bands/2").status(),
      )
    })

    if withdrawal == 204 {
      expect handover.text_at("code") == "out_of_band" and site.is_held_by(site.ann)
    } else {
      expect (handover.status(), withdrawal) == (200, 409) and site.is_held_by(site.bob)
    }
  })
}

test "a handover that races the new engineer's removal comes before it, or is refused" {
  set_time_limit(120s)
  at_festival(site => {
    (reply, seen) = simulate(only: [], () => {
      tasks.all(
        () => site.hand_to(site.bob),
        () => {
          remove(site.bob)
          listed_by(admin())
        },
      )
    })

    if reply.status() != 200 { expect reply.text_at("code") == "not_on_crew" }
    expect site.is_held_by(if reply.status() == 200 { site.bob } else { site.ann })
    expect listed_by(admin()) == seen
  })
}

test "a handover that's held up doesn't land after its token's end or its engineer's removal" {
  ends_token = each(true, false)
  at_festival(site => {
    cy = add_person("Cy", "coordinator")
    (_, status, was_handed_over) = tasks.all(
      stall_writes,
      () => {
        wait(200ms)
        send_handover(cy.client, site.id, site.bob).status()
      },
      () => {
        wait(400ms)
        if ends_token {
          expect admin().delete("/accounts/{cy.id}/token").status() == 204
        } else {
          remove(site.bob)
        }

        site.is_held_by(site.bob)
      },
    )

    expect status == 200 and was_handed_over
  })
}
