import server/scenarios { anonymous }
import ./newsroom { admin, hire, post_picture, test_keys, with_server }

with scenarios
with Keys, KeyChecks = test_keys()

test "only an admin hands out tokens, and a new token ends the last one" {
  with_server(() => {
    eve = hire("eve", "editor")
    expect post_picture(eve, "https://img.example/1").status() == 201
    expect post_picture(anonymous(), "https://img.example/2").status() == 401
    expect eve.post("/accounts/2/token", "").status() == 403
    expect admin().post("/accounts/2/token", "").status() == 201
    expect post_picture(eve, "https://img.example/2").status() == 401
  })
}
