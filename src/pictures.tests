import keys
import server/scenarios
import ./newsroom { hire, post_picture, test_keys, with_server }

with scenarios
with Keys, keys.KeyChecks = test_keys()

test "a reporter files a picture once" {
  with_server(() => {
    rae = hire("rae", "reporter")
    filed = post_picture(rae, "https://img.example/quay.jpg")
    expect filed.status() == 201 and filed.int_at("filed_by") == 2
    expect post_picture(rae, "https://img.example/quay.jpg").status() == 409
    expect post_picture(rae, "javascript:alert(1)").status() == 400
    expect rae.get("/pictures").int_at("items.size") == 1
    expect rae.get("/pictures/{filed.int_at("id")}").text_at("credit") == "R. Ito"
  })
}

expect not is_web_address(each("", "https://", "http://a.example/b", "https://a.example/b c"))
