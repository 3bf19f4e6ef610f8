import tasks
import server/scenarios
import ./helpers { add_desk, add_person, admin, put_limits, with_server }

with scenarios

test "everyone sees the limits, and only a coordinator sets them" {
  with_server(() => {
    ann = add_person("ann").client
    expect ann.get("/limits").body == `{"spacing_khz":300,"margin_khz":100}`
    expect ann.put("/limits", `{"spacing_khz":1,"margin_khz":0}`).status() == 403
    expect put_limits(1, 0).status() == 200
    expect ann.get("/limits").body == `{"spacing_khz":1,"margin_khz":0}`
  })
}

test "the spacing has to be positive, and the margin can't be negative or left out" {
  with_server(() => {
    expect put_limits(0, 0).status() == 400 and put_limits(1, -1).status() == 400
    expect admin().put("/limits", `{"spacing_khz":200}`).status() == 400
  })
}

test "limits that active claims would break are refused until those are released" {
  with_server(() => {
    ann = add_desk("ann")
    ids = [500_000, 501_000, 502_200].map(khz => ann.ask(khz).int_at("id"))
    expect put_limits(1000, 199).status() == 200

    expect put_limits(1001, 199).text_at("error")
      == "the claim at 501000 kHz would break those limits"
    expect put_limits(1000, 200).text_at("code") == "claims_conflict"
    expect admin().get("/limits").body == `{"spacing_khz":1000,"margin_khz":199}`

    expect ann.client.delete("/claims/{ids[2]}").status() == 204
    expect put_limits(1000, 200).status() == 200
  })
}

test "of a claim and tighter limits that it would break, just one succeeds" {
  set_time_limit(120s)
  with_server(() => {
    ann = add_desk("ann")
    expect ann.outcome(500_000) == "granted"
    statuses = simulate(only: [], () => {
      tasks.all(() => ann.ask(500_400).status(), () => put_limits(500, 100).status())
    })

    expect statuses is (201, 409) | (409, 200)
  })
}
