import tasks
import server/scenarios { anonymous, wait }
import server/test_db
import ./helpers {
  Desk, SentRack, add_band, add_desk, add_person, admin, at_festival, mic, send_handover,
  with_server, with_token,
}

with scenarios

test "the admin's token signs in a coordinator, and an unknown one signs in nobody" {
  with_server(() => {
    expect admin().get("/me").body == `{"id":1,"name":"admin","role":"coordinator"}`
    expect anonymous().get("/me").status() == 401
    expect with_token("stranger", "a token that was never issued").get("/me").status() == 401
  })
}

test "a coordinator adds accounts, and an engineer can't" {
  with_server(() => {
    (ann, cy) = (add_person("ann").client, add_person("cy", "coordinator").client)
    expect ann.get("/me").body == `{"id":2,"name":"ann","role":"engineer"}`
    expect ann.post("/accounts", `{"name":"bo","role":"coordinator"}`).status() == 403
    expect ann.get("/accounts").status() == 403
    expect cy.post("/accounts", `{"name":"bo","role":"engineer"}`).status() == 201
    expect cy.get("/accounts").json_at("items.3") == `{"id":4,"name":"bo","role":"engineer"}`
  })
}

test "an account needs a name and a known role" {
  with_server(() => {
    for name in ["", " ", "a".repeat(101), `a\u0000b`] {
      expect admin().post("/accounts", "\{\"name\":\"{name}\",\"role\":\"engineer\"}").status()
        == 400
    }

    expect admin().post("/accounts", `{"name":"bo","role":"roadie"}`).status() == 400
    expect admin().post("/accounts", `{"name":"bo"}`).status() == 400
  })
}

test "a token stops working when a coordinator replaces or revokes it" {
  with_server(() => {
    ann = add_person("ann")
    path = "/accounts/{ann.id}/token"
    expect ann.client.post(path, "").status() == 403 and ann.client.delete(path).status() == 403

    renewed = with_token("ann", admin().post(path, "").text_at("token"))
    expect ann.client.get("/me").status() == 401 and renewed.get("/me").status() == 200

    expect admin().delete(path).status() == 204
    expect renewed.get("/me").status() == 401
    expect admin().post("/accounts/99/token", "").status() == 404
  })
}

test "a token outlasts that of the coordinator who issued it, and a handover needs none" {
  at_festival((ann, bob) => {
    cy = add_person("Cy", "coordinator")
    token = cy.client.post("/accounts/{ann.id}/token", "").text_at("token")
    for id in [cy.id, bob.id] {
      expect admin().delete("/accounts/{id}/token").status() == 204
    }

    expect cy.client.get("/me").status() == 401

    reply = Desk { ..ann, client: with_token("Ann", token) }.ask(500_000)
    expect reply.status() == 201 and send_handover(reply.int_at("id"), bob).status() == 200
  })
}

test "a coordinator can't undo their own revocation by a request that they began earlier" {
  with_server(() => {
    cy = add_person("cy", "coordinator")
    path = "/accounts/{cy.id}/token"
    (renewal, _) = tasks.all(
      () => cy.client.with_slow_body(2s).post(path, `{        }`),
      () => {
        wait(1s)
        expect admin().delete(path).status() == 204
      },
    )

    expect renewal.status() == 401
  })
}

// Each of these would succeed. Ann is account 2, and has claim 1 on stage 1. Bo is account 3,
// and works stage 2.
const writes: List<(Role, Text, Text, Text)> = [
  (:coordinator, "POST", "/accounts", `{"name":"di","role":"coordinator"}`),
  (:coordinator, "POST", "/accounts/2/token", `{}`),
  (:coordinator, "DELETE", "/accounts/2/token", `{}`),
  (:coordinator, "POST", "/stages", `{"name":"Tent"}`),
  (:coordinator, "PUT", "/stages/1/engineers/3", `{}`),
  (:coordinator, "DELETE", "/stages/1/engineers/2", `{}`),
  (:coordinator, "POST", "/stages/1/bands", `{"low_khz":3,"high_khz":4}`),
  (:coordinator, "DELETE", "/stages/1/bands/3", `{}`),
  (:coordinator, "PUT", "/limits", `{"spacing_khz":1,"margin_khz":0}`),
  (:coordinator, "DELETE", "/claims/1", `{}`),
  (:coordinator, "POST", "/claims/1/handover", `{"stage_id":2,"engineer_id":3}`),
  (:engineer, "DELETE", "/claims/1", `{}`),
  (:engineer, "POST", "/stages/1/claims", `{"frequency_khz":510000}`),
  (
    :engineer,
    "POST",
    "/stages/1/racks",
    json.encode(SentRack { mics: [mic(510_000, 510_000, 1)], replaces: [1] }),
  ),
]

fn saved_rows() -> List<List<Text?>> {
  test_db.rows("""
    select account::text from account union all select stage::text from stage
    union all select assignment::text from assignment union all select band::text from band
    union all select limits::text from limits union all select claim::text from claim
    order by 1
    """)
}

test "no write is saved if its token is revoked or replaced while its body arrives" {
  set_time_limit(120s)
  (role, method, path, body) = writes[each(0..writes.size)]
  (ending, ended_status) = each(("DELETE", 204), ("POST", 201))
  with_server(() => {
    (ann, _, cy) = (add_desk("ann"), add_desk("bo"), add_person("cy", "coordinator"))
    expect ann.outcome(500_000) == "granted" and add_band(ann.stage_id, 1, 2).status() == 201
    (id, client) = if role is :engineer { (ann.id, ann.client) } else { (cy.id, cy.client) }
    token_path = "/accounts/{id}/token"
    (late, rows) = tasks.all(
      () => client.with_slow_body(2s).call(method, path, body),
      () => {
        wait(500ms)
        expect admin().call(ending, token_path, "").status() == ended_status
        saved_rows()
      },
    )

    expect late.status() == 401 and saved_rows() == rows

    // The token was all that was wrong with it.
    renewed = with_token("renewed", admin().post(token_path, "").text_at("token"))
    expect renewed.call(method, path, body).status() < 300 and saved_rows() != rows
  })
}

test "the admin's token can't be replaced or revoked by a request" {
  with_server(() => {
    expect admin().post("/accounts/1/token", "").text_at("code") == "token_is_a_setting"
    expect admin().delete("/accounts/1/token").text_at("code") == "token_is_a_setting"
  })
}
