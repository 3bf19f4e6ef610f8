import server/scenarios
import ./helpers { add_band, add_engineer, add_stage, admin, with_server }

with scenarios

test "a coordinator approves and withdraws a stage's bands, and its engineers see them" {
  with_server(() => {
    (field, tent) = (add_stage("Field"), add_stage("Tent"))
    (ann, bo) = (add_engineer("ann", field).client, add_engineer("bo", tent).client)
    id = add_band(field, 470_000, 480_000).int_at("id")
    path = "/stages/{field}/bands"
    expect ann.get(path).json_at("items")
      == `[{"id":1,"stage_id":1,"low_khz":470000,"high_khz":480000}]`
    expect bo.get(path).status() == 404
    expect bo.get("/stages/{tent}/bands").int_at("items.size") == 0

    expect ann.post(path, `{"low_khz":1,"high_khz":2}`).status() == 403
    expect ann.delete("{path}/{id}").status() == 403
    expect admin().delete("/stages/{tent}/bands/{id}").status() == 404
    expect admin().delete("{path}/{id}").status() == 204
    expect ann.get(path).int_at("items.size") == 0
  })
}

test "bands may overlap or hold one frequency, but can't be backwards or repeated" {
  with_server(() => {
    stage = add_stage("Field")
    for (low, high) in [(470_000, 480_000), (475_000, 475_000), (1, 100_000_000)] {
      expect add_band(stage, low, high).status() == 201
    }

    for (low, high) in [(480_000, 470_000), (0, 10), (1, 100_000_001)] {
      expect add_band(stage, low, high).status() == 400
    }

    expect add_band(stage, 470_000, 480_000).text_at("code") == "already_approved"
    expect add_band(99, 470_000, 480_000).status() == 404
  })
}
