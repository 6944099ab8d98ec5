import keys
import tasks
import server/scenarios { Reply, move_clock, wait }
import ./newsroom {
  counts_of, file_held, file_picture, file_story, handover, hire, is_refused, item_ids,
  listed_counts, new_front, new_page, place, reinstate, send_story, sent_newsletters, states,
  test_keys, with_server, with_upgraded_server, withdraw,
}

with scenarios
with Keys, keys.KeyChecks = test_keys()

// ## The record

test "a pull keeps who withdrew what and why, and the next withdrawal starts another" {
  with_server(() => {
    (eve, ned) = (hire("eve", "editor"), hire("ned", "editor"))
    _ = file_story(eve, "Flood", file_picture(eve, "quay"))
    (path, label, subject, other) = each(
      ("/stories/1", "Flood", "story_id", "picture_id"),
      ("/pictures/1", "The quay", "picture_id", "story_id"),
    )

    expect reinstate(eve, path).json_at("pull_id") == "null"
    expect eve.get("/pulls/1").status() == 404
    expect withdraw(eve, path, "Legal").int_at("pull_id") == 1
    expect withdraw(ned, path, "Again").int_at("pull_id") == 1
    open = eve.get("/pulls/1")
    expect open.json_at("reinstated_at") == "null" and open.json_at("reinstated_by") == "null"
    withdrawn_at = eve.get(path).text_at("withdrawn_at")

    expect eve.patch("/stories/1", `{"headline":"Tide"}`).status() == 200
    move_clock(1h)
    expect reinstate(ned, path).int_at("pull_id") == 1
    expect reinstate(eve, path).json_at("pull_id") == "null"
    expect withdraw(ned, path).int_at("pull_id") == 2
    ended = eve.get("/pulls/1")
    expect ended.text_at("reinstated_at").starts_with("2027-03-01T10:00")
    expect ended.int_at("reinstated_by") == 3
    for pull in [open, ended] {
      expect pull.int_at(subject) == 1 and pull.json_at(other) == "null"
      expect pull.text_at("label") == label and pull.text_at("reason") == "Legal"
      expect pull.text_at("withdrawn_at") == withdrawn_at and pull.int_at("withdrawn_by") == 2
    }

    first = eve.get("/pulls?limit=1")
    expect item_ids(first) == [2]
    expect item_ids(eve.get("/pulls?after={first.text_at("next")}")) == [1]
  })
}

test "editors who withdraw one story at once get the same pull" {
  with_server(() => {
    editors = [hire("eve", "editor"), hire("ned", "editor")]
    path = "/stories/{file_story(editors[0], "Libel")}"
    reports = simulate(only: [], () => tasks.map_index(2, i => withdraw(editors[i], path)))
    expect reports.map(report => report.int_at("pull_id")) == [1, 1]
    expect item_ids(editors[0].get("/pulls")) == [1]
  })
}

test "the database keeps one open pull for whatever is withdrawn, and won't rewrite it" {
  with_server(() => {
    eve = hire("eve", "editor")
    for name in ["a", "b"] { _ = file_story(eve, name, file_picture(eve, name)) }
    for path in ["/stories/1", "/pictures/1", "/stories/2"] { _ = withdraw(eve, path) }
    _ = reinstate(eve, "/stories/2")

    expect is_refused(
      "update story set withdrawn_at = now(), withdrawn_by = 1, withdrawal_reason = ''"
    )
    expect is_refused(
      "update picture set withdrawn_at = now(), withdrawn_by = 1, withdrawal_reason = ''"
    )
    expect is_refused("update pull set reinstated_at = now(), reinstated_by = 1 where id = 1")
    expect is_refused("update pull set reinstated_at = now(), reinstated_by = 1 where id = 2")
    expect is_refused("""
      insert into pull (story_id, label, reason, withdrawn_at, withdrawn_by) values (1, '', '', now(), 1)
      """)
    expect is_refused("update pull set reason = 'Other' where id = 1")
    expect is_refused("update pull set reinstated_by = 1 where id = 3")
    expect is_refused("delete from pull where id = 3")
    expect not is_refused("update story set headline = 'Other'")
  })
}

// Story 2 was withdrawn first, then the picture, and then story 1.
const rows_before_pulls: Sql = """
  insert into account (name, role) values ('eve', 'editor');
  insert into picture (url, caption, credit, filed_by, withdrawn_at, withdrawn_by, withdrawal_reason)
    values ('https://img.example/a.jpg', 'The quay', '', 1, '2027-02-02T00:00:00Z', 1, 'Licence');
  insert into story (headline, body, filed_by, withdrawn_at, withdrawn_by, withdrawal_reason) values
    ('Libel', '', 1, '2027-02-03T00:00:00Z', 2, 'Legal'), ('Hoax', '', 1, '2027-02-01T00:00:00Z', 1, ''),
    ('Vote', '', 1, null, null, null);
  insert into page (kind, title) values ('front', 'Home');
  insert into slot (page_id, position, kind, choice_id) values (1, 1, 'text', 1);
  insert into page (kind, title, sent_at) values ('newsletter', 'Late', now()), ('newsletter', 'Early', '2027-01-01');
  insert into sent_item (page_id, position, story_id, headline, picture_id) values
    (2, 1, 1, 'Libel', 1), (2, 2, 3, 'Vote', 1), (3, 1, 1, 'Libel', null)
  """

test "whatever an earlier version withdrew gets a pull, in the order of their times" {
  with_upgraded_server(:before_pulls, rows_before_pulls, () => {
    ned = hire("ned", "editor")
    expect item_ids(ned.get("/pulls")) == [3, 2, 1]
    (quay, libel) = (ned.get("/pulls/2"), ned.get("/pulls/3"))
    expect quay.text_at("label") == "The quay" and quay.text_at("reason") == "Licence"
    expect libel.text_at("label") == "Libel" and libel.text_at("reason") == "Legal"
    expect libel.text_at("withdrawn_at") == "2027-02-03T00:00:00.000Z"
    expect libel.int_at("withdrawn_by") == 2 and libel.json_at("changes") == "[]"
    expect sent_newsletters(libel) == [3, 2] and sent_newsletters(quay) == [2]
    expect sent_newsletters(ned.get("/pulls/1")) == []
    expect handover(ned) == [(3, 0, 2), (2, 0, 1)]

    expect withdraw(ned, "/pictures/1").int_at("pull_id") == 2
    expect reinstate(ned, "/stories/1").int_at("pull_id") == 3
  })
}

// ## The handover

test "the handover follows a slot that's filled by the clock, and emptied by another's edit" {
  with_server(() => {
    eve = hire("eve", "editor")
    a = file_story(eve, "A")
    held = file_held(eve, "H", 2s)
    home = new_front(eve, a, [held])
    _ = withdraw(eve, "/stories/{a}")
    expect handover(eve) == [(1, 1, 0)]

    wait(2s)
    expect handover(eve) == []
    place(eve, home, 2, "text", held)
    expect states(eve.get("/pulls/1")) == ["empty null"] and handover(eve) == [(1, 1, 0)]
  })
}

test "the handover allows for the order in which holds ended" {
  with_server(() => {
    eve = hire("eve", "editor")
    (a, b, home) = (file_story(eve, "A"), file_story(eve, "B"), new_page(eve, "front"))
    late = file_story(eve, "Late", held_until: "2027-03-01T11:00:00Z")
    early = file_story(eve, "Early", held_until: "2027-03-01T10:00:00Z")
    place(eve, home, 1, "text", a, [late, early])
    place(eve, home, 2, "text", b, [early])
    for story in [a, b] { _ = withdraw(eve, "/stories/{story}") }

    move_clock(2h)
    expect handover(eve) == [(2, 1, 0)] and states(eve.get("/pulls/1")) == ["filled {early}"]
  })
}

test "the handover's pages pass over the pulls that have ended or need nothing" {
  with_server(() => {
    eve = hire("eve", "editor")
    for _ in 0..7 { _ = file_story(eve, "Story") }
    for story in [2, 5, 6] { _ = new_front(eve, story) }
    for story in [4, 5, 6] { _ = send_story(eve, story) }
    for story in 1..=7 { _ = withdraw(eve, "/stories/{story}") }
    _ = reinstate(eve, "/stories/5")

    first = eve.get("/handover?limit=2")
    expect listed_counts(first) == [(6, 1, 1), (4, 0, 1)]
    last = eve.get("/handover?limit=1&after={first.text_at("next")}")
    expect listed_counts(last) == [(2, 1, 0)] and not last.contains("next")
    expect not first.contains("changes") and not first.contains("sent_newsletters")
    expect listed_counts(eve.get("/pulls?limit=3")) == [(7, 0, 0), (6, 1, 1), (5, 0, 0)]
    expect counts_of(eve.get("/pulls/5")) == (5, 0, 0)
      and counts_of(eve.get("/pulls/6")) == (6, 1, 1)
  })
}
