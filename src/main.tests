import json
import random
import sql
import server/db { Schema }
import server/scenarios { Reply, TestClient, run_command }
import server/test_db
import ./helpers {
  Person, SentRack, ShownClaim, add_band, add_person, add_stage, admin, admin_setting, assign,
  claims_in, mic, on_air, put_limits, range, unassign, with_key, with_server,
}
import ./model { ModelMic, model_is_clean, model_rack }

with scenarios

// ## Settings

test "the server doesn't start without an admin's token of at least 16 bytes" {
  given: List<Str> = each([], ["ADMIN_TOKEN=fifteen-bytes-x"])
  test_db.run(main, database.Migrations.steps, autostart: false, settings: given, () => {
    ended = run_command("")
    expect ended.exit_code == 2 and ended.stderr.contains("ADMIN_TOKEN")
  })
}

// ## Upgrades

// The migrations that came before the rules about a clean site.
const first_release = 8

// This site is clean with a margin of up to 199.
const earlier_claims: Sql = """
  insert into stage (name) values ('Main');
  insert into band (stage_id, low_khz, high_khz) values (1, 470000, 700000);
  insert into claim (stage_id, engineer_id, frequency_khz)
  values (1, 1, 500000), (1, 1, 501000), (1, 1, 502200)
  """

test "an upgrade keeps the claims of a clean site" {
  steps = database.Migrations.steps[..first_release]
  test_db.run(main, steps, settings: [admin_setting], inserts: [earlier_claims], () => {
    expect on_air().size == 3
    expect admin().get("/claims").json_at("items.0.label") == "null"
    expect admin().get("/blockers?frequency_khz=500000").json_at("blockers.0.label") == "null"
  })
}

test "an upgrade stops if the saved claims already interfere" {
  steps = database.Migrations.steps[..first_release]
  inserts: List<Sql> = [earlier_claims, "update limits set margin_khz = 200"]
  test_db.run(main, steps, autostart: false, settings: [admin_setting], inserts: inserts, () => {
    ended = run_command("")
    expect ended.exit_code == 2 and ended.stderr.contains("new_margin_makes_no_hit")
  })
}

// ## The whole desk against plain lists
// Three engineers move among two stages, while the bands and the limits change under their claims.

data ModelBand { id: Int, stage_id: Int, low: Int, high: Int }

// A write that succeeded under an idempotency key, and the claims that its reply showed.
data Done {
  client: TestClient,
  path: Text,
  body: Text,
  first: (Int, Text),
  shown: List<ShownClaim>,
}

// Each method sends a request, expects the answer that README.md and NOTES.md give, and follows its
// effect.
type Model {
  spacing: Int = 300,
  margin: Int = 100,
  crew: List<(Int, Int)> = [],
  bands: List<ModelBand> = [],
  claims: List<ShownClaim> = [],
  done: List<Done> = [],
}

fn covers(bands: [ModelBand], stage_id: Int, khz: Int) -> Bool {
  bands.any(band => band.stage_id == stage_id and band.low <= khz <= band.high)
}

fn Model.carriers(self) -> List<Int> { @claims.map(each => each.frequency_khz) }

// Sends a write whose reply shows claims, under a new key, and remembers it for a retry.
fn Model.post(edit self, by: TestClient, path: Str, body: Str) -> Reply {
  client = with_key(by, "{@done.size}")
  reply = client.post(path, body)
  if reply.status() < 300 {
    shown = if path.ends_with("/racks") {
      claims_in(reply, "claims")
    } else {
      [json.decode<ShownClaim>(reply.body)]
    }

    @done.push(Done { client, path, body, first: (reply.status(), reply.body), shown })
  }

  reply
}

// It gets the first reply just while that's still true, and its sender may still make the write.
fn Model.retry(self, done: Done) {
  reply = done.client.post(done.path, done.body)
  is_admitted = done.path.ends_with("/handover")
    or done.shown.all(each => @crew.has((each.engineer_id, each.stage_id)))
  if is_admitted and done.shown.all(each => @claims.has(each)) {
    expect (reply.status(), reply.body) == done.first
  } else {
    expect reply.status() == 409 and reply.text_at("code") == "already_done"
  }
}

fn Model.join_or_leave(edit self, engineer: Person, stage_id: Int) {
  if @crew.find((engineer.id, stage_id)) is some(at) {
    unassign(engineer.id, stage_id)
    @crew.remove(at)
  } else {
    assign(engineer.id, stage_id)
    @crew.push((engineer.id, stage_id))
  }
}

fn Model.approve(edit self, stage_id: Int, low: Int, high: Int) {
  if @bands.any(band => band.stage_id == stage_id and band.low == low and band.high == high) {
    expect add_band(stage_id, low, high).status() == 409
  } else {
    @bands.push(ModelBand { id: add_band(stage_id, low, high).int_at("id"), stage_id, low, high })
  }
}

fn Model.withdraw(edit self, band: ModelBand) {
  rest = @bands.filter(each => each != band)
  is_spare = @claims.all(each => covers(rest, each.stage_id, each.frequency_khz))
  expect admin().delete("/stages/{band.stage_id}/bands/{band.id}").status()
    == if is_spare { 204 } else { 409 }
  if is_spare { @bands = rest }
}

fn Model.set_limits(edit self, spacing: Int, margin: Int) {
  fits = model_is_clean(@carriers(), spacing, margin)
  expect put_limits(spacing, margin).status() == if fits { 200 } else { 409 }
  if fits { (@spacing, @margin) = (spacing, margin) }
}

fn Model.ask(edit self, engineer: Person, stage_id: Int, khz: Int) {
  body = json.object().put("frequency_khz", khz).finish()
  reply = @post(engineer.client, "/stages/{stage_id}/claims", body)
  if not @crew.has((engineer.id, stage_id)) {
    expect reply.status() == 403
  } else if not covers(@bands, stage_id, khz) {
    expect reply.text_at("code") == "out_of_band"
  } else if @claims.any(each => (each.frequency_khz - khz).abs() < @spacing) {
    expect reply.text_at("code") == "too_close"
  } else if not model_is_clean(@carriers() + [khz], @spacing, @margin) {
    expect reply.text_at("code") == "intermodulation"
  } else {
    @claims.push(ShownClaim {
      id: reply.int_at("id"),
      stage_id,
      engineer_id: engineer.id,
      frequency_khz: khz,
    })
  }
}

// It's previewed first, which has to give the same answer and change nothing.
fn Model.ask_for_rack(
  edit self,
  engineer: Person,
  stage_id: Int,
  mics: [ModelMic],
  noise: (Int, Int),
  replaced: [ShownClaim],
) {
  rack = SentRack {
    mics: mics.map(each => mic(each.low, each.high, each.step)),
    avoid: [range(noise.0, noise.1)],
    replaces: replaced.map(each => each.id),
  }

  preview = engineer.at(stage_id).preview(rack)
  reply = @post(engineer.client, "/stages/{stage_id}/racks", json.encode(rack))
  if reply.status() != 201 {
    expect (preview.status(), preview.body) == (reply.status(), reply.body)
  }

  kept = @claims.filter(each => not replaced.has(each))
  bands = @bands.filter(band => band.stage_id == stage_id).map(band => (band.low, band.high))
  if not @crew.has((engineer.id, stage_id)) {
    expect reply.status() == 403
  } else if replaced.any(each => each.stage_id != stage_id) {
    expect reply.status() == 404
  } else {
    match model_rack(kept.map(each => each.frequency_khz), @spacing, @margin, bands, mics, [
      noise,
    ]) {
      :out_of_band(number) => expect_refusal(reply, "out_of_band", number)
      :no_room(number) => expect_refusal(reply, "no_room", number)
      :granted(frequencies) => {
        @claims = kept
        for i, khz in frequencies {
          expect preview.int_at("frequencies_khz.{i}") == khz
          expect reply.int_at("claims.{i}.frequency_khz") == khz
          id = reply.int_at("claims.{i}.id")
          @claims.push(ShownClaim { id, stage_id, engineer_id: engineer.id, frequency_khz: khz })
        }
      }
    }
  }
}

fn expect_refusal(reply: Reply, code: Str, number: Int) {
  expect reply.text_at("code") == code and reply.text_at("error").contains("microphone {number}")
}

fn Model.release(edit self, engineer: Person, held: ShownClaim) {
  may_release = @crew.has((engineer.id, held.stage_id))
  expect engineer.client.delete("/claims/{held.id}").status() == if may_release { 204 } else { 404 }
  if may_release { @claims.retain(each => each != held) }
}

fn Model.hand_over(edit self, held: ShownClaim, engineer: Person, stage_id: Int) {
  body = json.object().put("stage_id", stage_id).put("engineer_id", engineer.id).finish()
  reply = @post(admin(), "/claims/{held.id}/handover", body)
  handed = ShownClaim { ..held, stage_id, engineer_id: engineer.id }
  if handed == held {
    expect reply.status() == 200
  } else if not @crew.has((engineer.id, stage_id)) {
    expect reply.text_at("code") == "not_on_crew"
  } else if not covers(@bands, stage_id, held.frequency_khz) {
    expect reply.text_at("code") == "out_of_band"
  } else {
    expect reply.status() == 200
    @claims = @claims.map(each => if each == held { handed } else { each })
  }
}

test "the desk agrees with plain lists while crews, bands and limits change" (seed: u8) {
  set_time_limit(120s)
  with_server(() => {
    engineers = [add_person("ann"), add_person("bo"), add_person("cy")]
    stages = [add_stage("Field"), add_stage("Tent")]
    var rng = random.new(seed), model = Model {}
    for at, stage_id in stages {
      model.join_or_leave(engineers[at], stage_id)
      model.join_or_leave(engineers[2], stage_id)
      model.approve(stage_id, 500_000 + 1000 * at, 504_000 + 1000 * at)
    }

    for _ in 0..84 {
      (engineer, stage_id) = (engineers[rng.below(3)], stages[rng.below(2)])
      khz = 500_000 + 100 * rng.below(51)  // On this grid, edges and ties are common.
      match rng.below(20) {
        0 => model.join_or_leave(engineer, stage_id)
        1 => model.approve(stage_id, khz, khz + 1000 * rng.below(4))
        2 => if rng.choice(copy model.bands) is some(band) { model.withdraw(band) }
        3 => model.set_limits(100 + 100 * rng.below(4), 100 * rng.below(3))
        4 => if rng.choice(copy model.claims) is some(held) { model.release(engineer, held) }
        5..=7 => {
          mics = List.filled_by(1 + rng.below(3), _ => {
            low = 499_000 + 100 * rng.below(61)
            ModelMic { low, high: low + 100 * rng.below(40), step: 100 + 100 * rng.below(3) }
          })

          replaced = model.claims.filter(_ => rng.below(4) == 0)
          model.ask_for_rack(engineer, stage_id, mics, (khz, khz + 300), replaced)
        }
        8..=10 => if rng.choice(copy model.claims) is some(held) {
          model.hand_over(held, engineer, stage_id)
        }
        11 | 12 => if rng.choice(model.done) is some(done) { model.retry(done) }
        else => model.ask(engineer, stage_id, khz)
      }
    }

    for done in model.done { model.retry(done) }

    active = model.claims.sorted_by(each => each.frequency_khz)
    expect claims_in(admin().get("/claims")) == active
    for engineer in engineers {
      expect claims_in(engineer.client.get("/claims"))
        == active.filter(each => model.crew.has((engineer.id, each.stage_id)))
    }
  })
}
