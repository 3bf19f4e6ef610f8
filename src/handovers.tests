import tasks
import server/scenarios { Reply, TestClient, wait }
import ./helpers {
  Desk, SentRack, SiteWrite, add_band, add_desk, add_engineer, add_person, add_stage, admin, assign,
  claims_json, mic, on_air, send_handover, stall, stall_writes, unassign, with_guest,
}

with scenarios

fn blockers_of(khz: Int) -> List<Text> {
  reply = admin().get("/blockers?frequency_khz={khz}")
  List.filled_by(reply.int_at("blockers.size"), i => {
    ["frequency_khz", "stage_name", "engineer_name"]
      .map(field => reply.text_at("blockers.{i}.{field}"))
      .join(" ")
  })
}

fn replacing(id: Int) -> SentRack {
  SentRack { mics: [mic(500_000, 501_000, 25)], replaces: [id] }
}

// ## Handovers

test "a handover changes only the claim's stage and engineer, as lists and blockers show" {
  with_guest((guest, ann, bob, cat) => {
    wait(1h)
    reply = guest.hand_to(bob)
    expect reply.status() == 200 and reply.body == guest.held_by(bob)
    expect reply.int_at("stage_id") == bob.stage_id and reply.int_at("engineer_id") == bob.id

    for desk in [bob, cat] { expect claims_json(desk.client) == "[{reply.body}]" }
    expect claims_json(ann.client) == "[]"

    expect blockers_of(500_100) == ["500000 Tent Bob"]
    blockers = admin().get("/blockers?frequency_khz=500100")
    expect blockers.int_at("blockers.0.claim_id") == guest.id
    expect blockers.text_at("blockers.0.label") == "Guest vocal"
  })
}

test "after a handover, the new stage's engineers release the claim, and the old one's can't" {
  with_guest((guest, ann, bob, cat) => {
    expect guest.hand_to(bob).status() == 200
    expect ann.release(guest.id).status() == 404
    expect ann.ask_for_rack(replacing(guest.id)).status() == 404
    expect ann.preview(replacing(guest.id)).status() == 404
    expect ann.outcome(500_000) == "too_close"
    expect cat.release(guest.id).status() == 204
  })
}

test "after a handover, a rack of the new stage replaces the claim" {
  with_guest((guest, _, bob, _) => {
    expect guest.hand_to(bob).status() == 200
    rack = bob.ask_for_rack(replacing(guest.id))
    expect rack.int_at("claims.0.frequency_khz") == 500_000
      and rack.int_at("claims.0.id") != guest.id
    expect claims_json() == rack.json_at("claims")
  })
}

test "a handover leaves the old stage its other claims, which still mix with that one" {
  with_guest((guest, ann, bob, _) => {
    other = ann.ask(502_000)
    expect guest.hand_to(bob).status() == 200
    expect claims_json(ann.client) == "[{other.body}]"
    expect bob.outcome(504_000) == "intermodulation"
    expect blockers_of(504_000) == ["500000 Tent Bob", "502000 Main Ann"]
  })
}

test "a claim may be handed to a colleague, to its own engineer, and back" {
  with_guest((guest, ann, bob, cat) => {
    for (desk, shown) in [
      (bob, "500000 Tent Bob"),
      (cat, "500000 Tent Cat"),
      (cat, "500000 Tent Cat"),
      (ann, "500000 Main Ann"),
    ] {
      reply = guest.hand_to(desk)
      expect reply.status() == 200 and reply.body == guest.held_by(desk)
      expect blockers_of(500_000) == [shown]
    }

    expect claims_json() == "[{guest.granted}]"
  })
}

test "an engineer who works both stages may keep the claim, but only replaces it on the new one" {
  with_guest((guest, ann, bob, _) => {
    ann_at_tent = Desk { ..ann, stage_id: bob.stage_id }
    assign(ann.id, bob.stage_id)
    expect guest.hand_to(ann_at_tent).status() == 200 and guest.is_held_by(ann_at_tent)
    expect ann.ask_for_rack(replacing(guest.id)).status() == 404
    expect ann_at_tent.ask_for_rack(replacing(guest.id)).status() == 201
  })
}

test "a claim whose engineer has left can stay as it is, or be handed on, but not back to them" {
  with_guest((guest, ann, bob, _) => {
    unassign(ann.id, ann.stage_id)
    expect guest.hand_to(ann).body == guest.granted
    expect guest.hand_to(bob).status() == 200
    expect guest.hand_to(ann).text_at("code") == "not_on_crew" and guest.is_held_by(bob)
  })
}

// ## Refusals

test "a handover is refused for its caller, then its body, then what doesn't exist" {
  with_guest((guest, ann, bob, _) => {
    for id in [guest.id, 99] {
      for desk in [ann, bob] {
        expect send_handover(id, bob, by: desk.client).status() == 403
        expect desk.client.post("/claims/{id}/handover", `{}`).status() == 403
      }

      for body in [
        `{"stage_id":2}`,
        `{"engineer_id":3}`,
        `{"stage_id":2,"engineer_id":null}`,
        `{"stage_id":"Tent","engineer_id":3}`,
        `{"stage_id":2,"engineer_id":3,"label":"Other"}`,
      ] {
        expect admin().post("/claims/{id}/handover", body).status() == 400
      }
    }

    for missing in [99, 0, -1, Int.max_value()] {
      expect send_handover(missing, bob).status() == 404
      expect guest.hand_to(Desk { ..bob, stage_id: missing }).status() == 404
      expect guest.hand_to(Desk { ..bob, id: missing }).status() == 404
    }

    expect guest.is_held_by(ann)
  })
}

test "a handover needs an account that works the stage, whatever its bands" {
  with_guest((guest, ann, bob, _) => {
    for to in [
      Desk { ..ann, stage_id: bob.stage_id },
      Desk { ..bob, stage_id: ann.stage_id },
      Desk { ..bob, id: access.admin_id },
      Desk { ..bob, stage_id: add_stage("Field") },
    ] {
      reply = guest.hand_to(to)
      expect reply.status() == 409
      expect reply.body
        == `{"error":"that account isn't one of that stage's engineers","code":"not_on_crew"}`
    }

    expect guest.is_held_by(ann)
  })
}

test "a handover needs a band of the new stage, which includes its edges" {
  (low, high) = each((499_000, 500_000), (500_000, 501_000))
  with_guest((guest, ann, _, _) => {
    dee = add_engineer("Dee", add_stage("Field"))
    expect guest.hand_to(dee).text_at("code") == "out_of_band"

    expect add_band(dee.stage_id, 470_000, 499_999).status() == 201
    expect add_band(dee.stage_id, 500_001, 608_000).status() == 201
    reply = guest.hand_to(dee)
    expect reply.status() == 409 and guest.is_held_by(ann)
    expect reply.body
      == `{"error":"500000 kHz isn't in a band approved for that stage","code":"out_of_band"}`

    band = add_band(dee.stage_id, low, high).int_at("id")
    expect guest.hand_to(dee).status() == 200

    // It's now the new stage's band that can't be withdrawn.
    expect admin().delete("/stages/{dee.stage_id}/bands/{band}").status() == 409
    expect admin().delete("/stages/{ann.stage_id}/bands/1").status() == 204
  })
}

// ## Races

test "of a handover and the old stage's release or rack at once, just one succeeds" {
  set_time_limit(120s)
  with_guest((guest, ann, bob, _) => {
    (ending, ended, claims_left) =
      each((SiteWrite.release(guest.id), 204, 0), (SiteWrite.rack(replacing(guest.id)), 201, 1))
    statuses = simulate(only: [], () => {
      tasks.all(() => ann.send(ending), () => guest.hand_to(bob).status())
    })

    if statuses == (404, 200) {
      expect guest.is_held_by(bob)
    } else {
      expect statuses == (ended, 404) and claims_json(bob.client) == "[]"
      expect on_air().size == claims_left
    }
  })
}

// An engineer's write waits here once its transaction has begun, and before it takes its turn.
fn stall_engineer(desk: Desk) {
  stall("select from assignment where engineer_id = {desk.id} for update")
}

test "a release or rack that began before a handover was answered doesn't land after it" {
  with_guest((guest, ann, bob, _) => {
    ending: SiteWrite = each(:release(guest.id), :rack(replacing(guest.id)))
    (_, (status, ended_at), handed_at) = tasks.all(
      () => stall_engineer(ann),
      () => {
        wait(200ms)
        (ann.send(ending), Clock.now())
      },
      () => {
        wait(400ms)
        expect guest.hand_to(bob).status() == 200
        Clock.now()
      },
    )

    expect handed_at < ended_at and status == 404 and guest.is_held_by(bob)
  })
}

test "nobody finds the frequency free during a handover, even one that's cut short" {
  set_time_limit(120s)
  with_guest((guest, _, bob, cat) => {
    (reply, rival, look) = simulate(() => {
      tasks.all(() => guest.hand_to(bob), () => cat.ask(500_000), () => admin().get("/claims"))
    })

    wholes = ["[{guest.granted}]", "[{guest.held_by(bob)}]"]
    expect rival.end is not :status(201) and wholes.has(claims_json())
    if look.end is :status(200) { expect wholes.has(look.json_at("items")) }
    if reply.end is :status(200) { expect guest.is_held_by(bob) }
  })
}

test "two handovers at once both succeed, as if they took turns" {
  set_time_limit(120s)
  with_guest((guest, _, bob, _) => {
    dee = add_desk("Dee", "Field", 608_000)
    replies = simulate(only: [], () => tasks.map([bob, dee], desk => guest.hand_to(desk).body))
    expect replies == [guest.held_by(bob), guest.held_by(dee)]
    expect guest.is_held_by(bob) or guest.is_held_by(dee)
  })
}

test "of a handover and the withdrawal of the new stage's band, just one succeeds" {
  set_time_limit(120s)
  with_guest((guest, ann, bob, _) => {
    (handover, withdrawal) = simulate(only: [], () => {
      tasks.all(
        () => guest.hand_to(bob),
        () => admin().delete("/stages/{bob.stage_id}/bands/2").status(),
      )
    })

    if withdrawal == 204 {
      expect handover.text_at("code") == "out_of_band" and guest.is_held_by(ann)
    } else {
      expect (handover.status(), withdrawal) == (200, 409) and guest.is_held_by(bob)
    }
  })
}

test "a handover that races the new engineer's removal comes before it, or is refused" {
  set_time_limit(120s)
  with_guest((guest, ann, bob, _) => {
    (reply, seen) = simulate(only: [], () => {
      tasks.all(
        () => guest.hand_to(bob),
        () => {
          unassign(bob.id, bob.stage_id)
          claims_json()
        },
      )
    })

    if reply.status() != 200 { expect reply.text_at("code") == "not_on_crew" }
    expect guest.is_held_by(if reply.status() == 200 { bob } else { ann })
    expect claims_json() == seen
  })
}

test "a handover that's held up doesn't land after its token's end or its engineer's removal" {
  ends_token = each(true, false)
  with_guest((guest, _, bob, _) => {
    cy = add_person("Cy", "coordinator")
    (_, status, was_handed_over) = tasks.all(
      stall_writes,
      () => {
        wait(200ms)
        send_handover(guest.id, bob, by: cy.client).status()
      },
      () => {
        wait(400ms)
        if ends_token {
          expect admin().delete("/accounts/{cy.id}/token").status() == 204
        } else {
          unassign(bob.id, bob.stage_id)
        }

        guest.is_held_by(bob)
      },
    )

    expect status == 200 and was_handed_over
  })
}
