import server/scenarios
import ./helpers { add_person, admin, put_limits, with_server }

with scenarios

test "everyone sees the limits, and only a coordinator sets them" {
  with_server(() => {
    ann = add_person("ann").client
    expect ann.get("/limits").body == `{"spacing_khz":300,"margin_khz":100}`
    expect ann.put("/limits", `{"spacing_khz":1,"margin_khz":0}`).status() == 403
    expect put_limits(1, 0).status() == 200
    expect ann.get("/limits").body == `{"spacing_khz":1,"margin_khz":0}`
  })
}

test "the spacing has to be positive, and the margin can't be negative or left out" {
  with_server(() => {
    expect put_limits(0, 0).status() == 400 and put_limits(1, -1).status() == 400
    expect admin().put("/limits", `{"spacing_khz":200}`).status() == 400
  })
}
