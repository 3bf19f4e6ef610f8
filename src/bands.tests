import tasks
import server/scenarios
import ./helpers { add_band, add_desk, add_engineer, add_stage, admin, at_festival, with_server }

with scenarios

test "a coordinator approves and withdraws a stage's bands, and its engineers see them" {
  with_server(() => {
    (field, tent) = (add_stage("Field"), add_stage("Tent"))
    (ann, bo) = (add_engineer("ann", field).client, add_engineer("bo", tent).client)
    id = add_band(field, 470_000, 480_000).int_at("id")
    path = "/stages/{field}/bands"
    expect ann.get(path).json_at("items")
      == `[{"id":1,"stage_id":1,"low_khz":470000,"high_khz":480000}]`
    expect bo.get(path).status() == 404
    expect bo.get("/stages/{tent}/bands").int_at("items.size") == 0

    expect ann.post(path, `{"low_khz":1,"high_khz":2}`).status() == 403
    expect ann.delete("{path}/{id}").status() == 403
    expect admin().delete("/stages/{tent}/bands/{id}").status() == 404
    expect admin().delete("{path}/{id}").status() == 204
    expect ann.get(path).int_at("items.size") == 0
  })
}

test "bands may overlap or hold one frequency, but can't be backwards or repeated" {
  with_server(() => {
    stage = add_stage("Field")
    for (low, high) in [(470_000, 480_000), (475_000, 475_000), (1, 100_000_000)] {
      expect add_band(stage, low, high).status() == 201
    }

    for (low, high) in [(480_000, 470_000), (0, 10), (1, 100_000_001)] {
      expect add_band(stage, low, high).status() == 400
    }

    expect add_band(stage, 470_000, 480_000).text_at("code") == "already_approved"
    expect add_band(99, 470_000, 480_000).status() == 404
  })
}

test "bands are listed by their lower edges, and then in the order that they were approved" {
  at_festival((ann, _) => {
    narrow = add_band(ann.stage_id, 470_000, 480_000)
    vhf = add_band(ann.stage_id, 174_000, 216_000)
    path = "/stages/{ann.stage_id}/bands?limit=2"
    first = admin().get(path)
    expect first.json_at("items")
      == "[{vhf.body}," + `{"id":1,"stage_id":1,"low_khz":470000,"high_khz":608000}]`
    expect admin().get("{path}&after={first.text_at("next")}").body
      == "\{\"items\":[{narrow.body}]}"
  })
}

test "a band can't be withdrawn while a claim has no other" {
  with_server(() => {
    (ann, _) = (add_desk("ann"), add_desk("bo"))  // Bo's stage has the same band, which is no help.
    path = "/stages/{ann.stage_id}/bands"
    expect ann.outcome(500_000) == "granted"
    expect admin().delete("{path}/1").status() == 409

    narrow = add_band(ann.stage_id, 500_000, 500_000).int_at("id")
    expect admin().delete("{path}/1").status() == 204
    expect admin().delete("{path}/{narrow}").status() == 409

    expect ann.client.delete("/claims/1").status() == 204
    expect admin().delete("{path}/{narrow}").status() == 204
    expect ann.outcome(500_000) == "out_of_band"
  })
}

test "of a claim and the withdrawal of its band, just one succeeds" {
  set_time_limit(120s)
  with_server(() => {
    ann = add_desk("ann")
    (outcome, status) = simulate(
      only: [],
      () => tasks.all(
        () => ann.outcome(500_000),
        () => admin().delete("/stages/{ann.stage_id}/bands/1").status(),
      ),
    )

    expect (outcome == "granted" and status == 409) or (outcome == "out_of_band" and status == 204)
  })
}
