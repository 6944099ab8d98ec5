import keys
import tasks
import server/scenarios { anonymous, move_clock }
import ./newsroom {
  counts_of, file_picture, file_story, handover, hire, new_front, new_page, place, post_box, reads,
  record_correction, refusal, reinstate, send_story, showing, states, stopgap, test_keys,
  with_server, withdraw,
}

with scenarios
with Keys, keys.KeyChecks = test_keys()

test "a stopgap and a correction see a pull through, and its story still returns" {
  with_server(() => {
    (eve, rae) = (hire("eve", "editor"), hire("rae", "reporter"))
    (a, b, s) = (file_story(rae, "A"), file_story(rae, "B"), file_story(rae, "S"))
    (front, package) = (new_page(eve, "front"), new_page(eve, "package"))
    place(eve, front, 1, "text", a, [b])
    place(eve, package, 1, "text", a)
    letter = send_story(eve, a)

    expect withdraw(eve, "/stories/{a}", "Wrong person").int_at("pull_id") == 1
    again = withdraw(eve, "/stories/{a}")
    expect again.json_at("changes") == "[]" and again.int_at("pull_id") == 1
    pull = rae.get("/pulls/1")
    expect states(pull) == ["filled {b}", "empty null"]
    expect pull.json_at("sent_newsletters.0.correction") == "null"
    expect handover(rae) == [(1, 1, 1)]
    for path in ["/pulls/1", "/handover"] { expect anonymous().get(path).status() == 401 }

    expect stopgap(rae, package, 1, s).status() == 403
      and record_correction(rae, 1, letter).status() == 403
    expect reads([s]) == [404]
    expect stopgap(eve, package, 1, s).json_at("slots")
      == `[{"position":1,"kind":"text","choice":1,"backups":[3],"showing":3}]`
    expect reads([s]) == [200] and handover(rae) == [(1, 0, 1)]
    expect counts_of(record_correction(eve, 1, letter)) == (1, 0, 0) and handover(rae) == []
    expect refusal(record_correction(eve, 1, letter)) == "409 already_corrected"

    expect reinstate(eve, "/stories/{a}").json_at("not_restored") == "[]"
    expect showing(eve, front) == [a] and showing(eve, package) == [a]
    expect rae.get("/pulls/1").text_at("reason") == "Wrong person"
    expect withdraw(eve, "/stories/{a}").int_at("pull_id") == 2
    expect states(rae.get("/pulls/2")) == ["filled {b}", "filled {s}"]
    expect rae.get("/pulls/2").json_at("sent_newsletters.0.correction") == "null"
  })
}

test "a stopgap gives way to a pulled backup, as that does to the choice" {
  with_server(() => {
    eve = hire("eve", "editor")
    (a, b, s) = (file_story(eve, "A"), file_story(eve, "B"), file_story(eve, "S"))
    home = new_front(eve, a, [b])
    for story in [a, b] { _ = withdraw(eve, "/stories/{story}") }
    expect handover(eve) == [(2, 1, 0), (1, 1, 0)]
    expect stopgap(eve, home, 1, s).status() == 200 and handover(eve) == []

    for story in [b, a] {
      _ = reinstate(eve, "/stories/{story}")
      expect showing(eve, home) == [story]
    }
  })
}

test "a picture's pull has the slot that its story moved to, and both are restored" {
  with_server(() => {
    eve = hire("eve", "editor")
    (quay, home) = (file_picture(eve, "quay"), new_page(eve, "front"))
    (a, s) = (file_story(eve, "A", quay), file_story(eve, "S", file_picture(eve, "ballot")))
    place(eve, home, 1, "picture", a)
    place(eve, home, 2, "text", none, [a])

    _ = withdraw(eve, "/pictures/{quay}")
    expect eve.get("/pulls/1").text_at("label") == "The quay"
    expect states(eve.get("/pulls/1")) == ["empty null", "filled {a}"]
    expect refusal(stopgap(eve, home, 1, file_story(eve, "Plain"))) == "409 no_usable_picture"
    expect stopgap(eve, home, 1, s).status() == 200 and showing(eve, home) == [s, a]

    _ = reinstate(eve, "/pictures/{quay}")
    expect showing(eve, home) == [a, 0]
    expect states(eve.get("/pulls/1")) == ["as_before {a}", "as_before null"]
  })
}

test "a stopgap is refused for the first of its faults, and then changes nothing" {
  with_server(() => {
    eve = hire("eve", "editor")
    (a, c, s) = (file_story(eve, "A"), file_story(eve, "C"), file_story(eve, "S"))
    held = List.filled_by(20, _ => file_story(eve, "H", held_until: "2027-03-02T00:00:00Z"))
    (home, box) = (new_page(eve, "front"), post_box(eve, s).int_at("id"))
    has_room = each(true, false)
    place(eve, home, 1, "text", a, if has_room { held[1..] } else { held[..] })
    place(eve, home, 2, "text", c)
    place(eve, box, 1, "text", c)
    _ = withdraw(eve, "/stories/{a}")
    before = eve.get("/pages/{home}").body

    for position in [1, 2] {
      expect refusal(stopgap(eve, home, position, a)) == "409 withdrawn"
      expect refusal(stopgap(eve, home, position, 99)) == "400 no_such_story"
    }

    for story in [s, c, held[0]] {
      expect refusal(stopgap(eve, home, 2, story)) == "409 not_empty"
    }

    expect refusal(stopgap(eve, home, 1, held[0])) == "409 held"
    expect refusal(stopgap(eve, home, 1, c)) == "409 already_on_page"
    expect refusal(stopgap(eve, box, 1, s)) == "409 already_on_page"
    for story in [s, a, 99] { expect stopgap(eve, home, 3, story).status() == 404 }
    expect stopgap(eve, 99, 1, s).status() == 404
    expect refusal(stopgap(eve, send_story(eve, c), 1, s)) == "409 already_sent"
    if not has_room {
      expect refusal(stopgap(eve, home, 1, s)) == "409 too_many_backups"
    }

    expect eve.get("/pages/{home}").body == before and reads([s]) == [404]
    if has_room {
      expect stopgap(eve, home, 1, s).int_at("slots.0.backups.19") == s
    }
  })
}

test "a stopgap needs no pull, and outlasts a better backup's hold but not the choice's" {
  with_server(() => {
    eve = hire("eve", "editor")
    s = file_story(eve, "S")
    choice = file_story(eve, "A", held_until: "2027-03-01T11:00:00Z")
    home = new_front(eve, choice, [file_story(eve, "B", held_until: "2027-03-01T10:00:00Z")])
    expect stopgap(eve, home, 1, s).status() == 200
    for story in [s, choice] {
      move_clock(1h)
      expect showing(eve, home) == [story]
    }
  })
}

test "of two stopgaps at once, for one slot or with one story, one is refused" {
  with_server(() => {
    editors = [hire("eve", "editor"), hire("ned", "editor")]
    home = new_page(editors[0], "front")
    for position in [1, 2] {
      _ = file_story(editors[0], "Story {position}")
      place(editors[0], home, position, "text", none)
    }

    (positions, stories) = each(([1, 1], [1, 2]), ([1, 2], [1, 1]))
    replies = simulate(only: [], () => tasks.map_index(2, i => {
      stopgap(editors[i], home, positions[i], stories[i])
    }))

    by_status = replies.sorted_by(reply => reply.status())
    expect by_status.map(reply => reply.status()) == [200, 409]
    expect editors[0].get("/pages/{home}").body == by_status[0].body
  })
}
