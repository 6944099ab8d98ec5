import keys
import tasks
import server/scenarios
import ./newsroom {
  file_picture, file_story, hire, new_front, new_page, place, put_slot, set_hold, showing,
  test_keys, with_server, withdraw,
}

with scenarios
with Keys, keys.KeyChecks = test_keys()

test "an editor arranges a page, and a reporter can only look" {
  with_server(() => {
    (rae, eve) = (hire("rae", "reporter"), hire("eve", "editor"))
    (flood, vote) = (file_story(rae, "Flood", file_picture(rae, "quay")), file_story(rae, "Vote"))
    home = new_page(eve, "front")
    place(eve, home, 7, "text", vote, [flood])
    place(eve, home, 2, "picture", flood)
    expect showing(rae, home) == [flood, vote]
    expect rae.get("/pages/{home}").json_at("slots.1.backups") == "[{flood}]"
    expect rae.get("/pages").int_at("items.size") == 1
    expect put_slot(rae, home, 2, "text", none).status() == 403

    expect eve.delete("/pages/{home}/slots/2").status() == 204
    expect eve.delete("/pages/{home}/slots/2").status() == 404
    expect showing(rae, home) == [vote]
    expect eve.delete("/pages/{home}").status() == 204
    expect put_slot(eve, home, 2, "text", none).status() == 404
  })
}

test "a slot can't name a story that doesn't fit it, as its choice or as a backup" {
  with_server(() => {
    eve = hire("eve", "editor")
    (plain, pulled, home) =
      (file_story(eve, "Vote"), file_story(eve, "Libel"), new_page(eve, "front"))
    _ = withdraw(eve, "/stories/{pulled}")
    for (kind, id, code) in [
      ("picture", plain, "no_usable_picture"),
      ("text", pulled, "withdrawn"),
      ("text", 99, "no_such_story"),
    ] {
      expect put_slot(eve, home, 1, kind, id).text_at("code") == code
      expect put_slot(eve, home, 1, kind, none, [id]).text_at("code") == code
    }

    expect put_slot(eve, home, 1, "text", plain, [plain]).text_at("code") == "named_twice"
    expect showing(eve, home) == []
  })
}

test "a slot's position is from 1 to 100, and it has up to 20 backups" {
  with_server(() => {
    eve = hire("eve", "editor")
    (backups, home) = (List.filled_by(21, _ => file_story(eve, "B")), new_page(eve, "front"))
    for position in [0, 101] {
      expect put_slot(eve, home, position, "text", backups[0]).status() == 404
    }

    expect put_slot(eve, home, 100, "text", none, backups).status() == 400
    expect showing(eve, home) == []
    place(eve, home, 100, "text", none, backups[..20])
    expect showing(eve, home) == [backups[0]]
  })
}

test "choosing a story takes it from a slot where it's a backup, or where it can't show yet" {
  with_server(() => {
    eve = hire("eve", "editor")
    (vote, rain) = (file_story(eve, "Vote"), file_story(eve, "Rain"))
    budget = file_story(eve, "Budget", held_until: "2027-03-02T06:00:00Z")
    home = new_front(eve, budget, [vote, rain])
    expect showing(eve, home) == [vote]
    place(eve, home, 2, "text", vote)
    expect showing(eve, home) == [rain, vote]

    place(eve, home, 3, "text", budget)
    expect eve.get("/pages/{home}").json_at("slots.0.choice") == "null"
    expect showing(eve, home) == [rain, vote, 0]
  })
}

test "when two editors put one story in different slots at once, one is refused" {
  with_server(() => {
    editors = [hire("eve", "editor"), hire("ed", "editor")]
    (vote, home) = (file_story(editors[0], "Vote"), new_page(editors[0], "front"))
    replies = tasks.map_index(2, i => put_slot(editors[i], home, i + 1, "text", vote))
    expect replies.map(reply => reply.status()).sorted() == [200, 409]
    expect replies.any(reply => reply.contains("already_on_page"))
    expect showing(editors[0], home) == [vote]
  })
}

// ## Saving a slot unchanged

test "a slot that's saved unchanged keeps its backup, though a higher slot wants it" {
  with_server(() => {
    eve = hire("eve", "editor")
    (x, z, home) = (file_story(eve, "X"), file_story(eve, "Z"), new_page(eve, "front"))
    place(eve, home, 1, "text", x)
    place(eve, home, 2, "text", none, [z])
    place(eve, home, 1, "text", none, [z])
    expect showing(eve, home) == [0, z]
    place(eve, home, 2, "text", none, [z])
    expect showing(eve, home) == [0, z]
  })
}

test "it also keeps it when a better one is free, and a pulled one doesn't return" {
  with_server(() => {
    eve = hire("eve", "editor")
    (b, c, d) = (file_story(eve, "B"), file_story(eve, "C"), file_story(eve, "D"))
    home = new_page(eve, "front")
    place(eve, home, 1, "text", b)
    place(eve, home, 2, "text", none, [b, c])
    expect eve.delete("/pages/{home}/slots/1").status() == 204
    place(eve, home, 2, "text", none, [b, c])
    expect showing(eve, home) == [c]

    place(eve, home, 2, "text", none, [b, c, d])
    expect showing(eve, home) == [b]
    expect set_hold(eve, b, "2099-01-01T00:00:00Z").status() == 200
    expect showing(eve, home) == [c]
    place(eve, home, 2, "text", none, [b, c, d])
    expect set_hold(eve, b, none).status() == 200
    expect showing(eve, home) == [c]
  })
}

test "another kind, choice or order of backups fills the slot afresh" {
  (kind, choice, backups): (Str, Int?, [Int; 3]) =
    each(("picture", none, [1, 2, 3]), ("text", 4, [1, 2, 3]), ("text", none, [1, 3, 2]))
  with_server(() => {
    eve = hire("eve", "editor")
    (quay, home) = (file_picture(eve, "quay"), new_page(eve, "front"))
    for name in ["B", "C", "D"] { _ = file_story(eve, name, quay) }
    _ = file_story(eve, "Budget", held_until: "2099-01-01T00:00:00Z")
    place(eve, home, 1, "text", 1)
    place(eve, home, 2, "text", none, [1, 2, 3])
    place(eve, home, 1, "text", none)
    expect showing(eve, home) == [0, 2]
    place(eve, home, 2, kind, choice, backups)
    expect showing(eve, home) == [0, 1]
  })
}
