import json
import random
import tasks
import server/scenarios { Reply, TestClient, anonymous, kill, set_peer, start, wait }
import server/two_worlds
import ./helpers {
  Desk, SentRack, add_band, add_desk, add_engineer, admin, at_festival, frequencies_in, mic, on_air,
  put_limits, rack_of, unassign, with_server,
}

with scenarios

test "an engineer claims a frequency, which is free again once it's released" {
  with_server(() => {
    (ann, bo) = (add_desk("ann"), add_desk("bo"))
    granted = ann.ask(500_000)
    expect granted.status() == 201 and granted.int_at("frequency_khz") == 500_000
    expect granted.int_at("stage_id") == ann.stage_id and granted.int_at("engineer_id") == ann.id

    kill()
    start([])
    expect ann.client.get("/claims").json_at("items.0") == granted.body
    expect bo.outcome(500_000) == "too_close"

    path = "/claims/{granted.int_at("id")}"
    expect ann.client.delete(path).status() == 204 and ann.client.delete(path).status() == 404
    expect bo.outcome(500_000) == "granted"
  })
}

fn ask_with_label(desk: Desk, khz: Int, label_json: Str) -> Reply {
  desk.client.post(
    "/stages/{desk.stage_id}/claims",
    "\{\"frequency_khz\":{khz},\"label\":{label_json}}",
  )
}

test "a claim may have a label, which needn't be unique, and it's null otherwise" {
  with_server(() => {
    ann = add_desk("ann")
    for khz in [500_000, 501_000] {
      expect ask_with_label(ann, khz, `"Lead vocal"`).text_at("label") == "Lead vocal"
    }

    expect ann.ask(510_000).json_at("label") == "null"
    expect ask_with_label(ann, 530_000, "null").json_at("label") == "null"

    listed = ann.client.get("/claims")
    expect listed.text_at("items.1.label") == "Lead vocal"
      and listed.json_at("items.2.label") == "null"
    expect admin().get("/blockers?frequency_khz=500100").text_at("blockers.0.label") == "Lead vocal"
  })
}

test "a label follows the rule for names" {
  with_server(() => {
    ann = add_desk("ann")
    for label in ["", " ", "é".repeat(101), "a\u{0}b"] {
      expect ask_with_label(ann, 500_000, json.quote(label)).status() == 400
    }

    expect ask_with_label(ann, 500_000, json.quote("é".repeat(100))).status() == 201
  })
}

test "a claim needs a band of its own stage" {
  with_server(() => {
    (ann, bo) = (add_desk("ann"), add_desk("bo"))
    _ = add_band(bo.stage_id, 823_000, 832_000)
    expect ann.outcome(825_000) == "out_of_band" and bo.outcome(825_000) == "granted"
    expect ann.ask(0).status() == 400 and ann.ask(Int.max_value()).status() == 400
  })
}

test "every stage's carriers count, under the coordinator's limits" {
  with_server(() => {
    (ann, bo, cy) = (add_desk("ann"), add_desk("bo"), add_desk("cy"))
    expect put_limits(400, 50).status() == 200
    expect ann.outcome(500_000) == "granted"
    expect bo.outcome(500_399) == "too_close" and bo.outcome(502_000) == "granted"
    expect cy.outcome(504_050) == "intermodulation"  // It's the victim of 2 × 502 − 500.
    expect cy.outcome(501_000) == "intermodulation"  // It's the cause: 2 × 501 − 500 is 502.
    expect cy.outcome(510_000) == "granted"
    expect ann.outcome(512_050) == "intermodulation"  // 502 + 510 − 500
    expect ann.outcome(512_051) == "granted"
  })
}

test "only a stage's engineers claim for it" {
  with_server(() => {
    (ann, bo) = (add_desk("ann"), add_desk("bo"))
    expect Desk { ..bo, stage_id: ann.stage_id }.ask(500_000).status() == 403
    expect Desk { ..ann, client: admin() }.ask(500_000).status() == 403
    expect on_air().size == 0
  })
}

test "a stage's engineers and the coordinators see and release its claims, and nobody else" {
  with_server(() => {
    (ann, bo) = (add_desk("ann"), add_desk("bo"))
    colleague = add_engineer("cy", ann.stage_id).client
    (first, second) = (ann.ask(500_000).int_at("id"), ann.ask(501_000).int_at("id"))
    expect bo.outcome(510_000) == "granted"

    expect bo.client.get("/claims?stage_id={ann.stage_id}").status() == 404
    expect bo.client.get("/claims").int_at("items.size") == 1
    expect colleague.get("/claims").int_at("items.size") == 2
    expect on_air().size == 3
    expect admin().get("/claims?stage_id={bo.stage_id}").int_at("items.size") == 1

    expect bo.client.delete("/claims/{first}").status() == 404
    expect colleague.delete("/claims/{first}").status() == 204
    expect admin().delete("/claims/{second}").status() == 204
  })
}

test "the list of claims is filtered by stage and paged, and a mistaken filter is refused" {
  at_festival((ann, bob) => {
    id = ann.ask(500_000).int_at("id")
    expect bob.outcome(502_000) == "granted"
    expect frequencies_in(admin().get("/claims")) == [500_000, 502_000]
    expect frequencies_in(admin().get("/claims?stage_id={ann.stage_id}")) == [500_000]

    page = admin().get("/claims?limit=1")
    expect frequencies_in(page) == [500_000]
    expect frequencies_in(admin().get("/claims?limit=1&after={page.text_at("next")}")) == [502_000]

    expect frequencies_in(admin().get("/claims?after=&after=")) == [500_000, 502_000]

    missing = ann.client.get("/stages/{bob.stage_id}/bands")
    for client in [admin(), ann.client] {
      for query in [
        "stage=1", "stage_id=", "stage_id", "stage_id=&stage_id=", "stage_id=1&stage_id=",
      ] {
        expect client.get("/claims?{query}").status() == 400
      }

      reply = client.get("/claims?stage_id=999999")
      expect reply.status() == 404 and reply.body == missing.body
    }

    reply = ann.client.get("/claims?stage_id={bob.stage_id}")
    expect reply.status() == 404 and reply.body == missing.body
    expect anonymous().get("/claims?stage=1").status() == 401

    expect ann.client.delete("/claims/{id}").status() == 204
    expect frequencies_in(ann.client.get("/claims?stage_id={ann.stage_id}")) == []
  })
}

// What someone means by one part of a query string.
type Intent = stage(Int) | at_most(Int) | first_page | mistake

fn query_parts() -> List<(Text, Intent)> {
  var parts: List<(Text, Intent)> = [("limit=1", :at_most(1)), ("after=", :first_page)]
  for name in ["stage_id", "stage%5Fid"] {
    for id in [1, 2, 3, 0, -1, Int.max_value()] { parts.push(("{name}={id}", :stage(id))) }
    for rest in ["", "=", "=+", "=Main", "=null", "=1,2", "=1;limit=1"] {
      parts.push(("{name}{rest}", :mistake))
    }
  }

  for name in ["stage", "Stage_id", "stage_id+", "stage_id%5B%5D", "?stage_id", "id", "%FF", ""] {
    for value in ["", "1"] { parts.push(("{name}={value}", :mistake)) }
  }

  parts + [("1", :mistake)]
}

test "each part of a query for claims is obeyed, or else the query is refused" (seed: u8) {
  set_time_limit(120s)
  with_server(() => {
    (ann, bo) = (add_desk("ann"), add_desk("bo"))
    held = [(ann, 500_000), (bo, 502_000), (ann, 510_000)]
    for (desk, khz) in held { expect desk.outcome(khz) == "granted" }
    askers: List<(TestClient, List<Int>)> = [(admin(), [1, 2]), (ann.client, [1]), (bo.client, [2])]

    var rng = random.new(seed)
    parts = query_parts()
    for _ in 0..40 {
      (client, seen) = askers[rng.below(3)]
      sent = List.filled_by(1 + rng.below(2), _ => parts[rng.below(parts.size)])
      var status = 200, right = held.filter(((desk, _)) => seen.has(desk.stage_id)), most = 500
      for (_, intent) in sent {
        match intent {
          :stage(id) => {
            right.retain(((desk, _)) => desk.stage_id == id)
            if status == 200 and not seen.has(id) { status = 404 }
          }
          :at_most(limit) => most = limit
          :first_page => {}
          :mistake => status = 400
        }
      }

      // A name can only have one value. An empty `after` has none.
      intents = sent.map(((_, intent)) => intent)
      if intents is [:stage(_), :stage(_)] | [:at_most(_), :at_most(_)] { status = 400 }
      reply = client.get("/claims?{sent.map(((text, _)) => text).join("&")}")
      expect reply.status() == status
      if status == 200 {
        expect frequencies_in(reply) == right.first_items(most).map(((_, khz)) => khz)
      }
    }
  })
}

test "an engineer who leaves a stage loses access, and their frequency stays protected" {
  with_server(() => {
    (ann, bo) = (add_desk("ann"), add_desk("bo"))
    id = ann.ask(500_000).int_at("id")
    unassign(ann.id, ann.stage_id)
    expect ann.ask(510_000).status() == 403 and ann.client.delete("/claims/{id}").status() == 404
    expect bo.outcome(500_000) == "too_close"
  })
}

test "a refusal says which rule failed, and nothing else" {
  with_server(() => {
    (ann, bo) = (add_desk("ann"), add_desk("bo"))
    for khz in [500_000, 502_000] { expect ann.outcome(khz) == "granted" }
    expect bo.ask(800_000).body
      == `{"error":"that isn't in a band approved for this stage","code":"out_of_band"}`
    expect bo.ask(each(500_000, 500_100)).body
      == `{"error":"that's too close to a frequency in use","code":"too_close"}`
    expect bo.ask(504_000).body
      == `{"error":"that would intermodulate with frequencies in use","code":"intermodulation"}`
  })
}

test "an engineer can't tell which of two other stages is in their way" {
  set_time_limit(5m)
  two_worlds.run(with_server, worlds => {
    (ann, bo, cy) = (add_desk("ann"), add_desk("bo"), add_desk("cy"))
    expect bo.outcome(502_000) == "granted"
    _ = worlds.secretly_either(
      owner: admin(),
      outsiders: [bo.client],
      () => ask_with_label(ann, 500_000, `"Lead vocal"`),
      () => ask_with_label(cy, 500_000, `"Announcer"`),
    )

    expect bo.outcome(500_000) == "too_close" and bo.outcome(500_100) == "too_close"
    expect bo.outcome(501_000) == "intermodulation" and bo.outcome(504_000) == "intermodulation"
    expect bo.client.delete("/claims/2").status() == 404

    rack = rack_of(1, mic(500_000, 501_000, 1000))
    replacing = SentRack { ..rack, replaces: [2] }
    expect bo.ask_for_rack(rack).text_at("code") == "no_room"
    expect bo.ask_for_rack(replacing).status() == 404
    expect bo.preview(rack).text_at("code") == "no_room"
    expect bo.preview(replacing).status() == 404
  })
}

fn outcomes_at_once(desks: [Desk], wanted: [Int]) -> List<Text> {
  simulate(only: [], () => tasks.map_index(wanted.size, i => desks[i].outcome(wanted[i]))).sorted()
}

test "of two claims at once that are too close, just one succeeds" {
  set_time_limit(120s)
  with_server(() => {
    desks = [add_desk("ann"), add_desk("bo")]
    expect outcomes_at_once(desks, [500_000, each(500_000, 500_100)]) == ["granted", "too_close"]
    expect on_air().size == 1
  })
}

// Any two of these get along, so each request is fine against all but the latest state.
test "of three claims at once that intermodulate, just two succeed" {
  set_time_limit(120s)
  with_server(() => {
    desks = [add_desk("ann"), add_desk("bo"), add_desk("cy")]
    expect outcomes_at_once(desks, [500_000, 501_000, 502_000])
      == ["granted", "granted", "intermodulation"]
    expect on_air().size == 2
  })
}

test "claims at once that don't conflict all succeed" {
  set_time_limit(120s)
  with_server(() => {
    desks = [add_desk("ann"), add_desk("bo"), add_desk("cy")]
    expect outcomes_at_once(desks, [500_000, 501_000, 510_000]) == ["granted", "granted", "granted"]
  })
}

test "while the database is down, a claim gets 503 and not a refusal, and afterward it's granted" {
  with_server(() => {
    ann = add_desk("ann")
    set_peer("sql", :down)
    expect ann.ask(500_000).status() == 503
    expect admin().get("/blockers?frequency_khz=500000").status() == 503
    expect admin().get("/healthz").status() == 200

    set_peer("sql", :ok)
    wait(10s)
    expect ann.outcome(500_000) == "granted"
  })
}
