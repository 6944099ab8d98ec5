import keys
import server/scenarios
import ./newsroom { hire, post_picture, test_keys, with_server, withdraw }

with scenarios
with Keys, keys.KeyChecks = test_keys()

test "a reporter files a picture once" {
  with_server(() => {
    rae = hire("rae", "reporter")
    filed = post_picture(rae, "https://img.example/quay.jpg")
    expect filed.status() == 201 and filed.int_at("filed_by") == 2
    expect post_picture(rae, "https://img.example/quay.jpg").status() == 409
    expect post_picture(rae, "javascript:alert(1)").status() == 400
    expect rae.get("/pictures").int_at("items.size") == 1
    expect rae.get("/pictures/{filed.int_at("id")}").text_at("credit") == "R. Ito"
  })
}

test "another spelling of an address is refused, even once the picture is withdrawn" {
  with_server(() => {
    eve = hire("eve", "editor")
    id = post_picture(eve, "https://img.example/a.jpg").int_at("id")
    for _ in 0..2 {
      for url in ["img.example/a.jpg#", "img.example/a.jpg#2", "IMG.example/a.jpg"] {
        again = post_picture(eve, "https://{url}")
        expect again.status() == 409 and again.text_at("code") == "already_filed"
      }

      expect withdraw(eve, "/pictures/{id}").status() == 200
    }

    for url in ["img.example/A.jpg", "img.example/a.jpg?w=800", "IMG.example/b.jpg#x"] {
      other = post_picture(eve, "https://{url}")
      expect other.status() == 201 and other.text_at("url") == "https://{url}"
    }

    expect post_picture(eve, "https://img.example/b.jpg").status() == 409
  })
}

expect not is_web_address(each("", "https://", "http://a.example/b", "https://a.example/b c"))
