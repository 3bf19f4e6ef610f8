import json
import random
import server/scenarios { Reply }
import ./helpers { add_desk, add_engineer, admin, assign, at_festival, put_limits, with_server }
import ./model { model_conflicts, model_is_clean, model_phantoms }

with scenarios

fn ask_about(khz: Int) -> Reply { admin().get("/blockers?frequency_khz={khz}") }

fn blocking(khz: Int) -> List<Int> {
  reply = ask_about(khz)
  List.filled_by(reply.int_at("blockers.size"), i => reply.int_at("blockers.{i}.frequency_khz"))
}

// Returns each phantom's numbers, in the order that the model has them.
fn phantoms_in(reply: Reply) -> List<List<Int>> {
  fields: List<Str> = ["added_khz.0", "added_khz.1", "subtracted_khz", "phantom_khz", "victim_khz"]
  List
    .filled_by(reply.int_at("phantoms.size"), i => {
      fields.map(field => reply.int_at("phantoms.{i}.{field}"))
    })
    .sorted()
}

test "a blocker comes with its stage and its engineer" {
  with_server(() => {
    (_, bo) = (add_desk("ann"), add_desk("bo"))
    expect ask_about(500_100).body == `{"blockers":[],"too_close_khz":[],"phantoms":[]}`

    expect bo.outcome(500_000) == "granted"
    reply = ask_about(500_100)
    expect reply.json_at("blockers")
      == `[{"claim_id":1,"frequency_khz":500000,"stage_id":2,"stage_name":"bo's stage",`
        + `"engineer_id":3,"engineer_name":"bo","label":null}]`
    expect reply.json_at("too_close_khz") == "[500000]"

    expect bo.client.delete("/claims/1").status() == 204
    expect blocking(500_100).is_empty()
  })
}

test "each claim in a mix is a blocker, and a bystander isn't" {
  with_server(() => {
    (ann, bo) = (add_desk("ann"), add_desk("bo"))
    for khz in [500_000, 502_000] { expect ann.outcome(khz) == "granted" }
    for khz in [510_000, 650_000] { expect bo.outcome(khz) == "granted" }

    expect blocking(501_020) == [500_000, 502_000]
    expect ask_about(501_020).json_at("phantoms.0")
      == `{"added_khz":[501020,501020],"subtracted_khz":500000,"phantom_khz":502040,"victim_khz":502000}`
    expect blocking(512_000) == [500_000, 502_000, 510_000]
    expect blocking(502_000) == [502_000]  // A frequency in use is blocked by its holder alone.
  })
}

test "a three-tone phantom shows both of the carriers that are added" {
  with_server(() => {
    ann = add_desk("ann")
    for khz in [500_000, 501_000, 510_000] { expect ann.outcome(khz) == "granted" }
    expect phantoms_in(ask_about(511_050)) == [
      [500_000, 511_050, 501_000, 510_050, 510_000],
      [500_000, 511_050, 510_000, 501_050, 501_000],
      [501_000, 510_000, 500_000, 511_000, 511_050],
      [501_000, 510_000, 511_050, 499_950, 500_000],
    ]
  })
}

test "a frequency between two claims is too close to each, and may make phantoms with them too" {
  with_server(() => {
    (ann, bo) = (add_desk("ann"), add_desk("bo"))
    expect bo.outcome(500_400) == "granted" and ann.outcome(500_000) == "granted"
    expect ask_about(500_100).json_at("too_close_khz") == "[500000]"
    expect ask_about(500_300).json_at("too_close_khz") == "[500400]"

    for (khz, phantoms) in [(500_101, 0), (500_200, 2), (500_299, 0)] {
      reply = ask_about(khz)
      expect reply.json_at("too_close_khz") == "[500000,500400]"
      expect reply.int_at("phantoms.size") == phantoms and blocking(khz) == [500_000, 500_400]
    }
  })
}

test "a blocker names the engineer who claimed it, even once they've left or lost their token" {
  with_server(() => {
    (ann, bo) = (add_desk("ann"), add_desk("bo"))
    cy = add_engineer("cy", bo.stage_id)
    assign(cy.id, ann.stage_id)  // Cy works both stages.
    expect cy.outcome(500_400) == "granted" and bo.outcome(500_000) == "granted"

    both = `[{"claim_id":2,"frequency_khz":500000,"stage_id":2,"stage_name":"bo's stage",`
      + `"engineer_id":3,"engineer_name":"bo","label":null},`
      + `{"claim_id":1,"frequency_khz":500400,"stage_id":2,"stage_name":"bo's stage",`
      + `"engineer_id":4,"engineer_name":"cy","label":null}]`
    expect ask_about(500_200).json_at("blockers") == both

    // In the end the stage has no engineers.
    for path in ["/stages/2/engineers/4", "/accounts/3/token", "/stages/2/engineers/3"] {
      expect admin().delete(path).status() == 204
      expect ask_about(500_200).json_at("blockers") == both
    }
  })
}

test "blockers take no account of bands, though a claim is refused for those first" {
  at_festival((ann, bob) => {
    expect ann.outcome(608_000) == "granted"
    expect ask_about(700_000).body == `{"blockers":[],"too_close_khz":[],"phantoms":[]}`

    reply = ask_about(608_100)
    expect blocking(608_100) == [608_000] and reply.int_at("blockers.0.engineer_id") == ann.id
    expect reply.json_at("too_close_khz") == "[608000]" and reply.json_at("phantoms") == "[]"
    for khz in [700_000, 608_100] { expect bob.outcome(khz) == "out_of_band" }
  })
}

test "only a coordinator may ask, and only about a frequency" {
  with_server(() => {
    expect add_desk("ann").client.get("/blockers?frequency_khz=500000").status() == 403
    expect ask_about(0).status() == 400 and admin().get("/blockers").status() == 400
  })
}

// Two stages claim and release within 200 kHz, where most requests are in something's way.
test "grants and blockers agree with the model over a busy day" {
  set_time_limit(120s)
  with_server(() => {
    desks = [add_desk("ann"), add_desk("bo")]
    (spacing, margin) = (each(2, 6), 2)
    expect put_limits(spacing, margin).status() == 200
    var rng = random.new(7), claim_ids = Map<Int, Int>()
    for turn in 0..120 {
      khz = 500_000 + rng.below(200)
      active = claim_ids.keys().sorted()
      conflicts = model_conflicts(active + [khz], spacing, margin)
      in_the_way = active.filter(carrier => conflicts.any(parts => parts.has(carrier)))
      expect blocking(khz) == if active.has(khz) { [khz] } else { in_the_way }

      reasons = ask_about(khz)
      too_close = active.filter(carrier => (carrier - khz).abs() < spacing)
      expect reasons.json_at("too_close_khz") == json.encode(too_close)
      expect phantoms_in(reasons)
        == if active.has(khz) { [] } else { model_phantoms(active + [khz], margin).sorted() }

      reply = desks[turn % 2].ask(khz)
      expect reply.status()
        == if model_is_clean(active + [khz], spacing, margin) { 201 } else { 409 }
      if reply.status() == 201 { claim_ids[khz] = reply.int_at("id") }

      if turn % 10 == 9 and rng.choice(active) is some(released) {
        id = claim_ids.swap_remove(released) else panic("it's one of the keys")
        expect admin().delete("/claims/{id}").status() == 204
      }
    }
  })
}
