import tasks
import server/scenarios { anonymous, wait }
import ./helpers { add_person, admin, with_server, with_token }

with scenarios

test "the admin's token signs in a coordinator, and an unknown one signs in nobody" {
  with_server(() => {
    expect admin().get("/me").body == `{"id":1,"name":"admin","role":"coordinator"}`
    expect anonymous().get("/me").status() == 401
    expect with_token("stranger", "a token that was never issued").get("/me").status() == 401
  })
}

test "a coordinator adds accounts, and an engineer can't" {
  with_server(() => {
    (ann, cy) = (add_person("ann").client, add_person("cy", "coordinator").client)
    expect ann.get("/me").body == `{"id":2,"name":"ann","role":"engineer"}`
    expect ann.post("/accounts", `{"name":"bo","role":"coordinator"}`).status() == 403
    expect ann.get("/accounts").status() == 403
    expect cy.post("/accounts", `{"name":"bo","role":"engineer"}`).status() == 201
    expect cy.get("/accounts").json_at("items.3") == `{"id":4,"name":"bo","role":"engineer"}`
  })
}

test "an account needs a name and a known role" {
  with_server(() => {
    for name in ["", " ", "a".repeat(101), `a\u0000b`] {
      expect admin().post("/accounts", "\{\"name\":\"{name}\",\"role\":\"engineer\"}").status()
        == 400
    }

    expect admin().post("/accounts", `{"name":"bo","role":"roadie"}`).status() == 400
    expect admin().post("/accounts", `{"name":"bo"}`).status() == 400
  })
}

test "a token stops working when a coordinator replaces or revokes it" {
  with_server(() => {
    ann = add_person("ann")
    path = "/accounts/{ann.id}/token"
    expect ann.client.post(path, "").status() == 403 and ann.client.delete(path).status() == 403

    renewed = with_token("ann", admin().post(path, "").text_at("token"))
    expect ann.client.get("/me").status() == 401 and renewed.get("/me").status() == 200

    expect admin().delete(path).status() == 204
    expect renewed.get("/me").status() == 401
    expect admin().post("/accounts/99/token", "").status() == 404
  })
}

test "a coordinator can't undo their own revocation by a request that they began earlier" {
  with_server(() => {
    cy = add_person("cy", "coordinator")
    path = "/accounts/{cy.id}/token"
    (renewal, _) = tasks.all(
      () => cy.client.with_slow_body(2s).post(path, `{        }`),
      () => {
        wait(1s)
        expect admin().delete(path).status() == 204
      },
    )

    expect renewal.status() == 401
  })
}

test "the admin's token can't be replaced or revoked by a request" {
  with_server(() => {
    expect admin().post("/accounts/1/token", "").text_at("code") == "token_is_a_setting"
    expect admin().delete("/accounts/1/token").text_at("code") == "token_is_a_setting"
  })
}
