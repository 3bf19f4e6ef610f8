// Steps that the scenes share. A scene runs the real server beside an empty database, on a
// simulated network and clock.
import json { Json }
import sql
import server/db { Schema }
import server/scenarios { Reply, TestClient, as_user, wait }
import server/test_db
import ./database
import ./main as server
import ./turns

const admin_token: Str = "the admin's token for tests"
pub const admin_setting: Text = "ADMIN_TOKEN={admin_token}"

pub fn with_server(scene: fn()) {
  test_db.run(server.main, database.Migrations.steps, settings: [admin_setting], scene)
}

// Ann works Main, and Bob works Tent. Each stage has 470 to 608 MHz.
pub fn at_festival(scene: fn(Desk, Desk)) {
  with_server(() => scene(add_desk("Ann", "Main", 608_000), add_desk("Bob", "Tent", 608_000)))
}

// ## Callers

pub fn with_token(name: Str, token: Str) -> TestClient {
  as_user(name).with_header("authorization", "Bearer {token}")
}

pub fn admin() -> TestClient { with_token("admin", admin_token) }

pub fn with_key(client: TestClient, key: Str = "k") -> TestClient {
  client.with_header("idempotency-key", key)
}

pub data Person { id: Int, client: TestClient }

// Someone who sends requests for a stage. It's usually one of its engineers.
pub data Desk { id: Int, client: TestClient, stage_id: Int }

pub fn Person.at(self, stage_id: Int) -> Desk { Desk { id: @id, client: @client, stage_id } }

pub fn Desk.with_key(self, key: Str = "k") -> Desk {
  Desk { ..self, client: with_key(@client, key) }
}

// ## What a coordinator does
// The admin does it, unless `by` is someone else.

pub fn add_person(name: Str, role: Str = "engineer") -> Person {
  body = json.object().put("name", name).put("role", role).finish()
  id = admin().post("/accounts", body).int_at("id")
  Person { id, client: with_token(name, admin().post("/accounts/{id}/token", "").text_at("token")) }
}

pub fn add_stage(name: Str) -> Int {
  admin().post("/stages", json.object().put("name", name).finish()).int_at("id")
}

pub fn assign(engineer_id: Int, stage_id: Int) {
  expect admin().put("/stages/{stage_id}/engineers/{engineer_id}", "").status() == 204
}

pub fn unassign(engineer_id: Int, stage_id: Int) {
  expect admin().delete("/stages/{stage_id}/engineers/{engineer_id}").status() == 204
}

pub fn add_engineer(name: Str, stage_id: Int) -> Desk {
  engineer = add_person(name)
  assign(engineer.id, stage_id)
  engineer.at(stage_id)
}

// Adds a stage that has one band, from 470 MHz up, and an engineer for it.
pub fn add_desk(name: Str, stage_name: Str? = none, high_khz: Int = 700_000) -> Desk {
  stage_id = add_stage(stage_name else "{name}'s stage")
  expect add_band(stage_id, 470_000, high_khz).status() == 201
  add_engineer(name, stage_id)
}

pub fn add_band(stage_id: Int, low_khz: Int, high_khz: Int, by: TestClient = admin()) -> Reply {
  body = json.object().put("low_khz", low_khz).put("high_khz", high_khz).finish()
  by.post("/stages/{stage_id}/bands", body)
}

pub fn put_limits(spacing_khz: Int, margin_khz: Int, by: TestClient = admin()) -> Reply {
  body = json.object().put("spacing_khz", spacing_khz).put("margin_khz", margin_khz).finish()
  by.put("/limits", body)
}

pub fn send_handover(id: Int, to: Desk, by: TestClient = admin()) -> Reply {
  body = json.object().put("stage_id", to.stage_id).put("engineer_id", to.id).finish()
  by.post("/claims/{id}/handover", body)
}

// ## Claims

pub fn Desk.ask(self, frequency_khz: Int) -> Reply {
  body = json.object().put("frequency_khz", frequency_khz).finish()
  @client.post("/stages/{@stage_id}/claims", body)
}

// Asks for a frequency, and returns "granted" or the code of the refusal.
pub fn Desk.outcome(self, frequency_khz: Int) -> Text {
  reply = @ask(frequency_khz)
  if reply.status() == 201 { return "granted" }
  expect reply.status() == 409
  reply.text_at("code")
}

pub fn Desk.release(self, id: Int) -> Reply { @client.delete("/claims/{id}") }

// ## Racks

// Unlike the server's own types, these can be malformed.
pub data SentMic { low_khz: Int, high_khz: Int, step_khz: Int, label: Text? = none }
pub data SentRange { low_khz: Int, high_khz: Int }

pub data SentRack is Json {
  mics: List<SentMic>,
  avoid: List<SentRange>? = none,
  replaces: List<Int>? = none,
}

pub fn mic(low_khz: Int, high_khz: Int, step_khz: Int) -> SentMic {
  SentMic { low_khz, high_khz, step_khz }
}

pub fn range(low_khz: Int, high_khz: Int) -> SentRange { SentRange { low_khz, high_khz } }

pub const wide: SentMic = mic(470_000, 608_000, 25)

pub fn rack_of(count: Size, each_mic: SentMic = wide) -> SentRack {
  SentRack { mics: List.filled(count, each_mic) }
}

// What a rack of four wide microphones gets on an empty site.
pub const first_four: List<Int> = [470_000, 470_300, 470_725, 471_275]

pub fn Desk.preview(self, rack: SentRack) -> Reply {
  @client.post("/stages/{@stage_id}/racks/preview", json.encode(rack))
}

pub fn Desk.ask_for_rack(self, rack: SentRack) -> Reply {
  @client.post("/stages/{@stage_id}/racks", json.encode(rack))
}

pub fn granted(reply: Reply) -> List<Int> {
  expect reply.status() == 201
  frequencies_in(reply, "claims")
}

// ## Handovers

// The claim for a guest's microphone. Ann made it, and `granted` is the reply that she got.
pub data Guest { id: Int, granted: Text, ann: Desk }

// The scene gets the site's only claim, and then Ann, Bob and Cat, who works Tent with Bob.
pub fn with_guest(scene: fn(Guest, Desk, Desk, Desk)) {
  at_festival((ann, bob) => {
    cat = add_engineer("Cat", bob.stage_id)
    body = `{"frequency_khz":500000,"label":"Guest vocal"}`
    reply = ann.client.post("/stages/{ann.stage_id}/claims", body)
    scene(Guest { id: reply.int_at("id"), granted: reply.body, ann }, ann, bob, cat)
  })
}

pub fn Guest.hand_to(self, to: Desk) -> Reply { send_handover(@id, to) }

// The claim as it was granted, but for its stage and engineer.
pub fn Guest.held_by(self, desk: Desk) -> Text {
  @granted.replace(
    "\"stage_id\":{@ann.stage_id},\"engineer_id\":{@ann.id},",
    "\"stage_id\":{desk.stage_id},\"engineer_id\":{desk.id},",
  )
}

pub fn Guest.is_held_by(self, desk: Desk) -> Bool { claims_json() == "[{@held_by(desk)}]" }

// ## Any write to the site

pub type SiteWrite =
  | claim(khz: Int)
  | rack(SentRack)
  | release(id: Int)
  | handover(id: Int, to: Desk)
  | limits(spacing_khz: Int, margin_khz: Int)
  | withdrawal(band_id: Int)

// Returns the reply's status. The admin sends a write that needs a coordinator.
pub fn Desk.send(self, write: SiteWrite) -> Int {
  reply = match write {
    :claim(khz) => @ask(khz)
    :rack(rack) => @ask_for_rack(rack)
    :release(id) => @release(id)
    :handover(id, to) => send_handover(id, to)
    :limits(spacing_khz, margin_khz) => put_limits(spacing_khz, margin_khz)
    :withdrawal(band_id) => admin().delete("/stages/{@stage_id}/bands/{band_id}")
  }

  reply.status()
}

// ## Lists of claims

pub data ShownClaim is Json { id: Int, stage_id: Int, engineer_id: Int, frequency_khz: Int }

// A page has its claims in "items", and a rack's reply in "claims".
pub fn claims_in(reply: Reply, list: Str = "items") -> List<ShownClaim> {
  json.decode<List<ShownClaim>>(reply.json_at(list)) catch e { panic("not a list of claims: {e}") }
}

pub fn frequencies_in(reply: Reply, list: Str = "items") -> List<Int> {
  claims_in(reply, list).map(each => each.frequency_khz)
}

// The frequencies in use on the whole site.
pub fn on_air() -> List<Int> { frequencies_in(admin().get("/claims")) }

// The claims that someone sees, as they were sent, to compare every field.
pub fn claims_json(viewer: TestClient = admin()) -> Text { viewer.get("/claims").json_at("items") }

// ## Holding up the database

// Holds a lock for a second, as a busy database might.
pub fn stall(lock: sql.Statement) {
  with db.Pool = db.new_pool(), db.Db = test_db.of_scene() {
    db.transaction_no_retry(tx => {
      tx.execute(lock)
      _ = tx.one<Int>("select 1")  // This sends the lock, which was only queued.
      wait(1s)
    })
  }
}

// Holds up every write to the claims.
pub fn stall_writes() { stall("lock table claim in exclusive mode") }

// Keeps the writes to the site waiting for their turns, as racks ahead of them would.
pub fn hold_turn(time: Duration) {
  var patient = test_db.of_scene()
  patient.idle_transaction_timeout = none
  with db.Pool = db.new_pool(), db.Db = patient {
    db.transaction_no_retry(tx => {
      turns.take_turn(edit tx)
      wait(time)
    })
  }
}
