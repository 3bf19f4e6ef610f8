import server/scenarios { Reply }
import ./helpers {
  SentMic, SentRack, add_band, add_desk, admin, at_festival, claims_json, first_four, granted,
  on_air, put_limits, rack_of, range, send_handover, unassign, wide, with_guest, with_key,
  with_server, with_token,
}

with scenarios

fn expect_already_done(reply: Reply) {
  expect reply.status() == 409 and reply.text_at("code") == "already_done"
}

// ## Claims and racks

test "a retry gets its grant even if a reply is lost, but not once that's been released" {
  set_time_limit(120s)
  with_server(() => {
    retrying = add_desk("ann").with_key()
    _ = simulate(only: [:lost_reply], () => retrying.ask(500_000))
    id = retrying.ask(500_000).int_at("id")
    expect on_air().size == 1

    expect admin().delete("/claims/{id}").status() == 204
    expect retrying.ask(500_000).status() == 409
    expect on_air().size == 0
  })
}

test "a changeover's retry gets the first reply, though what it replaced is gone" {
  at_festival((ann, _) => {
    replaces: List<Int> = [ann.ask_for_rack(rack_of(4)).int_at("claims.1.id")]
    rack = SentRack { mics: [wide], avoid: [range(470_000, 470_300)], replaces }
    first = ann.with_key().ask_for_rack(rack)
    expect granted(first) == [470_425] and on_air() == [470_000, 470_425, 470_725, 471_275]

    before = claims_json()
    again = ann.with_key().ask_for_rack(rack)
    expect again.status() == 201 and again.body == first.body and claims_json() == before

    expect ann.client.delete("/claims/{first.int_at("claims.0.id")}").status() == 204
    expect ann.with_key().ask_for_rack(rack).status() == 409
  })
}

test "a retry gets the first reply for 32 microphones with the longest labels" {
  at_festival((ann, _) => {
    expect put_limits(1, 0).status() == 200
    rack = rack_of(32, SentMic { ..wide, label: "🎤".repeat(100) })
    first = ann.with_key().ask_for_rack(rack)
    expect granted(first).size == 32 and ann.with_key().ask_for_rack(rack).body == first.body
    expect on_air() == granted(first)
  })
}

test "a retry gets its rack even if a reply is lost, but not once any of it is released" {
  set_time_limit(120s)
  released = each(0, 2)
  at_festival((ann, _) => {
    _ = simulate(only: [:lost_reply], () => ann.with_key().ask_for_rack(rack_of(3)))
    reply = ann.with_key().ask_for_rack(rack_of(3))
    expect granted(reply) == first_four[..3] and reply.json_at("claims") == claims_json()

    expect admin().delete("/claims/{reply.int_at("claims.{released}.id")}").status() == 204
    expect ann.with_key().ask_for_rack(rack_of(3)).status() == 409 and on_air().size == 2
  })
}

// ## After a handover

test "a handover's retry gets the first reply, until the claim is handed on or released" {
  set_time_limit(120s)
  with_guest((guest, ann, bob, cat) => {
    _ = simulate(only: [:lost_reply], () => send_handover(guest.id, bob, by: with_key(admin())))
    again = send_handover(guest.id, bob, by: with_key(admin()))
    expect again.status() == 200 and again.body == guest.held_by(bob)

    for later in [cat, ann] {
      expect guest.hand_to(later).status() == 200
      expect_already_done(send_handover(guest.id, bob, by: with_key(admin())))
      expect send_handover(guest.id, cat, by: with_key(admin())).text_at("code") == "key_reused"
      expect guest.is_held_by(later)
    }

    expect ann.release(guest.id).status() == 204
    expect_already_done(send_handover(guest.id, bob, by: with_key(admin())))
  })
}

test "once a claim is handed over, its retry is answered as if it had been released" {
  at_festival((ann, bob) => {
    first = ann.with_key().ask(500_000)
    id = first.int_at("id")
    expect first.status() == 201 and ann.with_key().ask(500_000).body == first.body

    expect send_handover(id, ann).status() == 200
    again = ann.with_key().ask(500_000)
    expect again.status() == 201 and again.body == first.body

    handed = send_handover(id, bob)
    stale = ann.with_key().ask(500_000)
    expect_already_done(stale)
    expect handed.int_at("stage_id") == bob.stage_id and handed.int_at("engineer_id") == bob.id
    expect claims_json() == "[{handed.body}]"

    // So it doesn't say who has it, or even that anyone does.
    expect bob.release(id).status() == 204
    released = ann.with_key().ask(500_000)
    expect released.body == stale.body
    expect released.header("x-already-done") == stale.header("x-already-done")
  })
}

test "a rack's retry gets 409 once any of its claims is handed over, and other retries don't" {
  at_festival((ann, bob) => {
    rack = ann.with_key("rack").ask_for_rack(rack_of(2))
    expect granted(rack) == [470_000, 470_300]
    single = ann.with_key("single").ask(500_000)

    handed = send_handover(rack.int_at("claims.1.id"), bob)
    expect_already_done(ann.with_key("rack").ask_for_rack(rack_of(2)))
    again = ann.with_key("single").ask(500_000)
    expect again.status() == 201 and again.body == single.body
    expect claims_json() == "[{rack.json_at("claims.0")},{handed.body},{single.body}]"
  })
}

test "a claim's retry gets its grant again once it's handed back, until its engineer leaves" {
  at_festival((ann, bob) => {
    first = ann.with_key().ask(500_000)
    id = first.int_at("id")
    expect send_handover(id, bob).status() == 200
    expect_already_done(ann.with_key().ask(500_000))

    expect send_handover(id, ann).status() == 200
    again = ann.with_key().ask(500_000)
    expect again.status() == 201 and again.body == first.body

    unassign(ann.id, ann.stage_id)
    expect_already_done(ann.with_key().ask(500_000))
    expect claims_json() == "[{first.body}]"
  })
}

// ## Other writes

test "a band's retry gets its first reply though it's been withdrawn, and doesn't approve it again" {
  at_festival((ann, _) => {
    first = add_band(ann.stage_id, 174_000, 216_000, by: with_key(admin()))
    expect ann.send(:withdrawal(first.int_at("id"))) == 204

    again = add_band(ann.stage_id, 174_000, 216_000, by: with_key(admin()))
    expect again.status() == 201 and again.body == first.body
    expect ann.outcome(180_000) == "out_of_band"
  })
}

test "a retry of new limits gets its first reply, and doesn't undo later ones" {
  with_server(() => {
    expect put_limits(250, 90, by: with_key(admin())).status() == 200
    expect put_limits(300, 100).status() == 200

    again = put_limits(250, 90, by: with_key(admin()))
    expect again.status() == 200 and again.body == `{"spacing_khz":250,"margin_khz":90}`
    expect admin().get("/limits").body == `{"spacing_khz":300,"margin_khz":100}`
  })
}

test "a request for a token ignores its key, and a revocation's retry doesn't end a later token" {
  at_festival((_, bob) => {
    path = "/accounts/{bob.id}/token"
    expect with_key(admin(), "first").delete(path).status() == 204
    issued = List.filled_by(2, _ => with_key(admin(), "second").post(path, ""))
    expect issued.all(reply => reply.status() == 201)
    earlier = with_token("Bob", issued[0].text_at("token"))
    later = with_token("Bob", issued[1].text_at("token"))
    expect earlier.get("/me").status() == 401 and later.get("/me").status() == 200

    expect with_key(admin(), "first").delete(path).status() == 204
    expect later.get("/me").status() == 200
    expect with_key(admin(), "third").delete(path).status() == 204
    expect later.get("/me").status() == 401
  })
}
