import server/scenarios
import ./helpers { add_engineer, add_person, add_stage, admin, with_server }

with scenarios

test "only a coordinator adds a stage, and each has its own name" {
  with_server(() => {
    expect add_person("ann").client.post("/stages", `{"name":"Main"}`).status() == 403
    expect admin().post("/stages", `{"name":"Main"}`).body == `{"id":1,"name":"Main"}`
    expect admin().post("/stages", `{"name":"main "}`).status() == 201
    taken = admin().post("/stages", `{"name":"Main"}`)
    expect taken.status() == 409 and taken.text_at("code") == "name_taken"
  })
}

test "an engineer sees the stages that they work, and a coordinator sees them all" {
  with_server(() => {
    (field, tent) = (add_stage("Field"), add_stage("Tent"))
    ann = add_engineer("ann", tent)
    expect admin().get("/stages").int_at("items.size") == 2
    expect ann.client.get("/stages").json_at("items") == `[{"id":2,"name":"Tent"}]`

    path = "/stages/{field}/engineers/{ann.id}"
    for _ in 0..2 { expect admin().put(path, "").status() == 204 }
    expect ann.client.get("/stages").int_at("items.size") == 2
    expect admin().get("/stages/{field}/engineers").json_at("items")
      == `[{"id":2,"name":"ann","role":"engineer"}]`

    expect admin().delete(path).status() == 204 and admin().delete(path).status() == 404
    expect ann.client.get("/stages").json_at("items") == `[{"id":2,"name":"Tent"}]`
    expect admin().get("/stages/{field}/engineers").int_at("items.size") == 0
  })
}

test "only a coordinator assigns, and only an engineer to a stage that exists" {
  with_server(() => {
    (stage, ann) = (add_stage("Field"), add_person("ann"))
    expect ann.client.put("/stages/{stage}/engineers/{ann.id}", "").status() == 403
    expect admin().put("/stages/99/engineers/{ann.id}", "").status() == 404
    expect admin().put("/stages/{stage}/engineers/99", "").status() == 404
    expect admin().put("/stages/{stage}/engineers/1", "").text_at("code") == "not_an_engineer"
  })
}
