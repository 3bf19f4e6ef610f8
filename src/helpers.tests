// Steps that the scenes share. A scene runs the real server beside an empty database, on a
// simulated network and clock.
import json
import sql
import server/db { Schema }
import server/scenarios { Reply, TestClient, as_user, wait }
import server/test_db
import ./database
import ./main as server
import ./access

const admin_token: Str = "the admin's token for tests"
pub const admin_setting: Text = "ADMIN_TOKEN={admin_token}"

pub fn with_server(scene: fn()) {
  test_db.run(server.main, database.Migrations.steps, settings: [admin_setting], scene)
}

pub fn with_token(name: Str, token: Str) -> TestClient {
  as_user(name).with_header("authorization", "Bearer {token}")
}

pub fn admin() -> TestClient { with_token("admin", admin_token) }

pub data Person { id: Int, client: TestClient }

pub fn add_person(name: Str, role: Str = "engineer") -> Person {
  body = json.object().put("name", name).put("role", role).finish()
  id = admin().post("/accounts", body).int_at("id")
  Person { id, client: with_token(name, admin().post("/accounts/{id}/token", "").text_at("token")) }
}

pub fn add_stage(name: Str) -> Int {
  admin().post("/stages", json.object().put("name", name).finish()).int_at("id")
}

pub fn add_engineer(name: Str, stage_id: Int) -> Person {
  engineer = add_person(name)
  expect admin().put("/stages/{stage_id}/engineers/{engineer.id}", "").status() == 204
  engineer
}

pub fn add_band(stage_id: Int, low_khz: Int, high_khz: Int) -> Reply {
  body = json.object().put("low_khz", low_khz).put("high_khz", high_khz).finish()
  admin().post("/stages/{stage_id}/bands", body)
}

pub fn put_limits(spacing_khz: Int, margin_khz: Int) -> Reply {
  body = json.object().put("spacing_khz", spacing_khz).put("margin_khz", margin_khz).finish()
  admin().put("/limits", body)
}

// An engineer at work on a stage.
pub data Desk { id: Int, client: TestClient, stage_id: Int }

// Adds a stage that has 470 to 700 MHz, and an engineer for it.
pub fn add_desk(name: Str) -> Desk {
  stage_id = add_stage("{name}'s stage")
  expect add_band(stage_id, 470_000, 700_000).status() == 201
  Person { id, client } = take add_engineer(name, stage_id)
  Desk { id, client, stage_id }
}

// Adds a stage that has 470 to 608 MHz, as in the tickets' cases, and an engineer for it.
pub fn open_stage(stage: Str, name: Str) -> Desk {
  stage_id = add_stage(stage)
  expect add_band(stage_id, 470_000, 608_000).status() == 201
  engineer = add_engineer(name, stage_id)
  Desk { id: engineer.id, client: engineer.client, stage_id }
}

pub fn Desk.ask(self, frequency_khz: Int) -> Reply {
  body = json.object().put("frequency_khz", frequency_khz).finish()
  @client.post("/stages/{@stage_id}/claims", body)
}

// Asks for a frequency, and returns "granted" or the code of the refusal.
pub fn Desk.outcome(self, frequency_khz: Int) -> Text {
  reply = @ask(frequency_khz)
  if reply.status() == 201 { return "granted" }
  expect reply.status() == 409
  reply.text_at("code")
}

// Holds a lock for a second, as a busy database might.
pub fn stall(lock: sql.Statement) {
  with db.Pool = db.new_pool(), db.Db = test_db.of_scene() {
    db.transaction_no_retry(tx => {
      tx.execute(lock)
      _ = tx.one<Int>("select 1")  // This sends the lock, which was only queued.
      wait(1s)
    })
  }
}

// Holds up every write to the claims.
pub fn stall_writes() { stall("lock table claim in exclusive mode") }

// Keeps the writes to the site waiting for their turns, as racks ahead of them would.
pub fn hold_turn(time: Duration) {
  var patient = test_db.of_scene()
  patient.idle_transaction_timeout = none
  with db.Pool = db.new_pool(), db.Db = patient {
    db.transaction_no_retry(tx => {
      access.take_turn(edit tx)
      wait(time)
    })
  }
}
