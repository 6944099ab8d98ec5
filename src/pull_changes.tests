import keys
import server/scenarios { Reply, anonymous, move_clock }
import ./newsroom {
  changes, file_story, handover, hire, is_refused, new_front, new_page, place, published, put_slot,
  refusal, reinstate, retitle, send_newsletter, set_hold, showing, states, test_keys, with_server,
  withdraw,
}

with scenarios
with Keys, keys.KeyChecks = test_keys()

test "a pull follows each slot until it ends, and keeps what its withdrawal reported" {
  with_server(() => {
    eve = hire("eve", "editor")
    (a, b, c) = (file_story(eve, "A"), file_story(eve, "B"), file_story(eve, "C"))
    ids = ["front", "front", "front", "newsletter"].map(kind => new_page(eve, kind))
    for page in ids { place(eve, page, 1, "text", a, [b]) }
    report = withdraw(eve, "/stories/{a}")

    place(eve, ids[0], 1, "text", c)
    expect eve.delete("/pages/{ids[1]}/slots/1").status() == 204
    place(eve, ids[1], 1, "text", c)
    expect send_newsletter(eve, ids[3]).status() == 200
    for story in [a, b] {
      expect eve.patch("/stories/{story}", `{"headline":"New"}`).status() == 200
    }

    pull = eve.get("/pulls/1")
    expect states(pull) == ["edited {c}", "gone null", "filled {b}", "gone null"]
    expect changes(pull) == List.filled(4, Text("Today 1: A > B"))
    for at in 0..4 {
      expect pull.json_at("changes.{at}.page") == report.json_at("changes.{at}.page")
    }

    reinstated = reinstate(eve, "/stories/{a}")
    expect reinstated.int_at("not_restored.size") == 3
    for at, of_pull in [0, 1, 3] {
      expect reinstated.json_at("not_restored.{at}") == pull.json_at("changes.{of_pull}")
    }

    expect eve.delete("/pages/{ids[2]}").status() == 204
    place(eve, ids[0], 1, "text", b)
    expect states(eve.get("/pulls/1")) == ["edited {c}", "gone null", "as_before {a}", "gone null"]
    expect reinstate(eve, "/stories/{a}").json_at("not_restored") == "[]"
  })
}

test "a save that's refused isn't an edit, so the pulled story still returns" {
  with_server(() => {
    eve = hire("eve", "editor")
    (a, b) = (file_story(eve, "A"), file_story(eve, "B"))
    home = new_front(eve, a, [b])
    _ = withdraw(eve, "/stories/{a}")

    expect refusal(put_slot(eve, home, 1, "text", a, [b])) == "409 withdrawn"
    expect states(eve.get("/pulls/1")) == ["filled {b}"]
    expect reinstate(eve, "/stories/{a}").json_at("not_restored") == "[]"
    expect showing(eve, home) == [a]
  })
}

test "a slot that isn't restored is listed under the title that its page had at the withdrawal" {
  with_server(() => {
    eve = hire("eve", "editor")
    (a, c, package) = (file_story(eve, "A"), file_story(eve, "C"), new_page(eve, "package", "Old"))
    place(eve, package, 1, "text", a)
    _ = withdraw(eve, "/stories/{a}")
    expect retitle(eve, package, "New").status() == 200
    place(eve, package, 1, "text", c)

    report = reinstate(eve, "/stories/{a}")
    expect changes(report) == [] and states(report, "not_restored") == ["edited {c}"]
    expect report.text_at("not_restored.0.page.title") == "Old"
    expect anonymous().get("/public/pages/{package}").text_at("page.title") == "New"
  })
}

fn page_ids(report: Reply, list: Str) -> List<Int> {
  List.filled_by(report.int_at("{list}.size"), at => report.int_at("{list}.{at}.page.id"))
}

test "a pull follows its slots in order across several batches of pages" {
  set_time_limit(5m)
  with_server(() => {
    eve = hire("eve", "editor")
    (a, b, c) = (file_story(eve, "A"), file_story(eve, "B"), file_story(eve, "C"))
    packages = List.filled_by(201, _ => new_page(eve, "package"))
    for at, package in packages {
      backups: List<Int> = if at % 2 == 0 { [b] } else { [] }
      place(eve, package, 1, "text", a, backups)
    }

    expect page_ids(withdraw(eve, "/stories/{a}"), "changes") == packages
    expect eve.get("/pulls/1").int_at("empty_slots") == 100 and handover(eve) == [(1, 100, 0)]

    (edited, deleted) = (packages[99], packages[100])
    place(eve, edited, 1, "text", c)
    expect eve.delete("/pages/{deleted}/slots/1").status() == 204
    expect eve.get("/pulls/1").int_at("empty_slots") == 99 and handover(eve) == [(1, 99, 0)]

    report = reinstate(eve, "/stories/{a}")
    expect report.int_at("changes.size") == 199
    expect page_ids(report, "not_restored") == [edited, deleted]
    expect states(report, "not_restored") == ["edited {c}", "gone null"]
  })
}

test "a story that's held when it's reinstated isn't restored, and its release doesn't alter that" {
  with_server(() => {
    eve = hire("eve", "editor")
    a = file_story(eve, "A")
    home = new_front(eve, a)
    _ = withdraw(eve, "/stories/{a}")
    _ = set_hold(eve, a, "2027-03-01T10:00:00Z")
    expect states(reinstate(eve, "/stories/{a}"), "not_restored") == ["empty null"]
    move_clock(1h)
    expect published(home) == [a] and states(eve.get("/pulls/1")) == ["empty null"]
  })
}

test "a repeated reinstatement gets its first report, though that lists a deleted page" {
  with_server(() => {
    eve = hire("eve", "editor")
    a = file_story(eve, "A")
    home = new_front(eve, a)
    _ = withdraw(eve, "/stories/{a}")
    place(eve, home, 1, "text", none)
    expect eve.delete("/pages/{home}").status() == 204

    ned = eve.with_header("idempotency-key", "k")
    first = reinstate(ned, "/stories/{a}")
    expect states(first, "not_restored") == ["gone null"]
    expect reinstate(ned, "/stories/{a}").body == first.body
  })
}

test "the database won't rewrite what a withdrawal reported, or how a pull ended" {
  with_server(() => {
    eve = hire("eve", "editor")
    _ = new_front(eve, file_story(eve, "A"))
    _ = withdraw(eve, "/stories/1")
    expect is_refused("update pull_change set reported = '1'")
    expect is_refused("update pull_change set before_id = null")
    expect is_refused("delete from pull_change")
    expect not is_refused("update pull_change set fate = 'edited'")
    _ = reinstate(eve, "/stories/1")
    expect is_refused("update pull_change set final_state = 'gone'")
  })
}
