import server/scenarios { anonymous }
import ./helpers { admin, with_server, with_token }

with scenarios

test "the admin's token signs in a coordinator, and an unknown one signs in nobody" {
  with_server(() => {
    expect admin().get("/me").body == `{"id":1,"name":"admin","role":"coordinator"}`
    expect anonymous().get("/me").status() == 401
    expect with_token("stranger", "a token that was never issued").get("/me").status() == 401
  })
}
