import keys
import server/scenarios { move_clock }
import ./newsroom {
  changes, file_story, hire, is_refused, new_page, place, published, reinstate, send_newsletter,
  states, test_keys, with_server, withdraw,
}

with scenarios
with Keys, keys.KeyChecks = test_keys()

test "a pull follows each slot until it ends, and keeps what its withdrawal reported" {
  with_server(() => {
    eve = hire("eve", "editor")
    (a, b, c) = (file_story(eve, "A"), file_story(eve, "B"), file_story(eve, "C"))
    ids = ["front", "front", "front", "newsletter"].map(kind => new_page(eve, kind))
    for page in ids { place(eve, page, 1, "text", a, [b]) }
    report = withdraw(eve, "/stories/{a}")

    place(eve, ids[0], 1, "text", c)
    expect eve.delete("/pages/{ids[1]}/slots/1").status() == 204
    place(eve, ids[1], 1, "text", c)
    expect send_newsletter(eve, ids[3]).status() == 200
    for story in [a, b] {
      expect eve.patch("/stories/{story}", `{"headline":"New"}`).status() == 200
    }

    pull = eve.get("/pulls/1")
    expect states(pull) == ["edited {c}", "gone null", "filled {b}", "gone null"]
    expect changes(pull) == List.filled(4, Text("Today 1: A > B"))
    for at in 0..4 {
      expect pull.json_at("changes.{at}.page") == report.json_at("changes.{at}.page")
    }

    reinstated = reinstate(eve, "/stories/{a}")
    expect reinstated.int_at("not_restored.size") == 3
    for at, of_pull in [0, 1, 3] {
      expect reinstated.json_at("not_restored.{at}") == pull.json_at("changes.{of_pull}")
    }

    expect eve.delete("/pages/{ids[2]}").status() == 204
    place(eve, ids[0], 1, "text", b)
    expect states(eve.get("/pulls/1")) == ["edited {c}", "gone null", "as_before {a}", "gone null"]
    expect reinstate(eve, "/stories/{a}").json_at("not_restored") == "[]"
  })
}

test "a story that's held when it's reinstated isn't restored, and its release doesn't alter that" {
  with_server(() => {
    eve = hire("eve", "editor")
    (a, home) = (file_story(eve, "A"), new_page(eve, "front"))
    place(eve, home, 1, "text", a)
    _ = withdraw(eve, "/stories/{a}")
    _ = eve.patch("/stories/{a}", `{"held_until":"2027-03-01T10:00:00Z"}`)
    expect states(reinstate(eve, "/stories/{a}"), "not_restored") == ["empty null"]
    move_clock(1h)
    expect published(home) == [a] and states(eve.get("/pulls/1")) == ["empty null"]
  })
}

test "a repeated reinstatement gets its first report, though that lists a deleted page" {
  with_server(() => {
    eve = hire("eve", "editor")
    (a, home) = (file_story(eve, "A"), new_page(eve, "front"))
    place(eve, home, 1, "text", a)
    _ = withdraw(eve, "/stories/{a}")
    place(eve, home, 1, "text", none)
    expect eve.delete("/pages/{home}").status() == 204

    ned = eve.with_header("idempotency-key", "k")
    first = reinstate(ned, "/stories/{a}")
    expect states(first, "not_restored") == ["gone null"]
    expect reinstate(ned, "/stories/{a}").body == first.body
  })
}

test "the database won't rewrite what a withdrawal reported, or how a pull ended" {
  with_server(() => {
    eve = hire("eve", "editor")
    place(eve, new_page(eve, "front"), 1, "text", file_story(eve, "A"))
    _ = withdraw(eve, "/stories/1")
    expect is_refused("update pull_change set reported = '1'")
    expect is_refused("update pull_change set before_id = null")
    expect is_refused("delete from pull_change")
    expect not is_refused("update pull_change set fate = 'edited'")
    _ = reinstate(eve, "/stories/1")
    expect is_refused("update pull_change set final_state = 'gone'")
  })
}
