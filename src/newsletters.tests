import keys
import tasks
import server/scenarios { anonymous }
import ./newsroom {
  changes, file_picture, file_story, hire, is_refused, new_page, pending_newsletter, place,
  put_slot, send_newsletter, sent_newsletters, story_ids, test_keys, with_server,
  with_upgraded_server, withdraw,
}

with scenarios
with Keys, keys.KeyChecks = test_keys()

test "a pending newsletter is repaired, and goes out without what's withdrawn or held" {
  with_server(() => {
    eve = hire("eve", "editor")
    (libel, vote) = (file_story(eve, "Libel"), file_story(eve, "Vote"))
    budget = file_story(eve, "Budget", held_until: "2027-03-02T06:00:00Z")
    morning = new_page(eve, "newsletter", "Morning")
    place(eve, morning, 1, "text", libel, [vote])
    place(eve, morning, 2, "text", budget)

    expect changes(withdraw(eve, "/stories/{libel}")) == ["Morning 1: Libel > Vote"]
    expect eve.get("/newsletters/{morning}/sent").status() == 404
    expect story_ids(send_newsletter(eve, morning), "cards") == [vote]
    expect anonymous().get("/public/pages/{morning}").status() == 404
    expect send_newsletter(eve, new_page(eve, "front")).status() == 404
  })
}

test "a story that's only in a newsletter can be read once it has gone out, and not before" {
  with_server(() => {
    eve = hire("eve", "editor")
    (scoop, spare) = (file_story(eve, "Scoop"), file_story(eve, "Spare"))
    morning = new_page(eve, "newsletter")
    place(eve, morning, 1, "text", scoop, [spare])
    expect anonymous().get("/public/stories/{scoop}").status() == 404

    _ = send_newsletter(eve, morning)
    expect anonymous().get("/public/stories/{scoop}").text_at("story.headline") == "Scoop"
    expect anonymous().get("/public/stories/{spare}").status() == 404
  })
}

test "the record of what went out doesn't change" {
  with_server(() => {
    eve = hire("eve", "editor")
    flood = file_story(eve, "Flood", file_picture(eve, "quay"))
    morning = pending_newsletter(eve, flood, "picture")
    edition = send_newsletter(eve, morning)
    empty = new_page(eve, "newsletter")  // No item's foreign key keeps this one.
    expect send_newsletter(eve, empty).status() == 200

    expect send_newsletter(eve, morning).text_at("code") == "already_sent"
    expect put_slot(eve, morning, 1, "text", none).text_at("code") == "already_sent"
    expect eve.delete("/pages/{morning}/slots/1").text_at("code") == "already_sent"
    expect eve.delete("/pages/{morning}").text_at("code") == "already_sent"
    expect eve.patch("/stories/{flood}", `{"headline":"Tide","picture_id":null}`).status() == 200
    expect changes(withdraw(eve, "/stories/{flood}")) == []

    // The database refuses these, whoever sends them.
    expect is_refused("update sent_item set headline = 'Tide'")
    expect is_refused("delete from sent_item")
    expect is_refused("update page set sent_at = null")
    expect is_refused("delete from page where id = {empty}")
    expect is_refused("update sent_item set caption = 'The weir'")
    expect is_refused("update picture set url = 'https://a.example'")

    // It allows this, which doesn't reach the record.
    expect not is_refused("update picture set caption = 'The weir', credit = 'Wire'")
    expect eve.get("/pictures/1").text_at("caption") == "The weir"
    expect eve.get("/newsletters/{morning}/sent").body == edition.body
  })
}

const rows_before_sent_captions: Sql = """
  insert into picture (url, caption, credit, filed_by) values
    ('https://img.example/a.jpg', 'The quay', 'Staff', 1), ('https://img.example/b.jpg', '', 'Wire', 1);
  insert into story (headline, body, picture_id, filed_by) values
    ('Flood', '', 2, 1), ('Vote', '', 1, 1), ('Tide', '', null, 1);
  insert into page (kind, title, sent_at) values ('newsletter', 'Morning', now());
  insert into sent_item (page_id, position, story_id, headline, picture_id) values
    (1, 1, 1, 'Flood', 1), (1, 2, 2, 'Vote', null), (1, 3, 3, 'Tide', 2)
  """

test "what an earlier version sent keeps the captions and credits that it went out with" {
  with_upgraded_server(:before_sent_captions, rows_before_sent_captions, () => {
    eve = hire("eve", "editor")
    expect not is_refused("update picture set caption = 'The weir', credit = 'R. Ito'")

    sent = eve.get("/newsletters/1/sent")
    expect sent.json_at("cards.0.picture")
      == `{"id":1,"url":"https://img.example/a.jpg","caption":"The quay","credit":"Staff"}`
    expect sent.json_at("cards.1") == `{"position":2,"story_id":2,"headline":"Vote"}`
    expect sent.json_at("cards.2.picture")
      == `{"id":2,"url":"https://img.example/b.jpg","caption":"","credit":"Wire"}`

    // A copy of that version that's still running can't record a picture without its words.
    expect is_refused("""
      insert into sent_item (page_id, position, story_id, headline, picture_id)
      values ({new_page(eve, "newsletter")}, 1, 1, 'Flood', 1)
      """)
  })
}

test "a withdrawal lists just the newsletters that carried the story or the picture" {
  with_server(() => {
    eve = hire("eve", "editor")
    quay = file_picture(eve, "quay")
    (flood, vote) = (file_story(eve, "Flood", quay), file_story(eve, "Vote"))
    letters = List.filled_by(4, _ => new_page(eve, "newsletter"))
    place(eve, letters[0], 1, "picture", flood)
    place(eve, letters[1], 1, "text", none, [flood])  // It goes out as a backup, with no picture.
    place(eve, letters[2], 1, "text", vote, [flood])  // It isn't needed.
    place(eve, letters[3], 1, "picture", flood)       // This one isn't sent.
    for letter in letters[..3] { expect send_newsletter(eve, letter).status() == 200 }

    expect sent_newsletters(withdraw(eve, "/stories/{flood}")) == [letters[0], letters[1]]

    // An editor who missed the reply gets the list by asking again.
    expect sent_newsletters(withdraw(eve, "/stories/{flood}")) == [letters[0], letters[1]]
    expect eve.patch("/stories/{flood}", `{"picture_id":null}`).status() == 200
    expect sent_newsletters(withdraw(eve, "/pictures/{quay}")) == [letters[0]]
  })
}

test "a newsletter that's sent during a withdrawal either leaves the story out or is listed" {
  with_server(() => {
    (eve, ned) = (hire("eve", "editor"), hire("ned", "editor"))
    libel = file_story(eve, "Libel")
    morning = pending_newsletter(eve, libel)

    replies = simulate(only: [], () => tasks.map_index(2, i => {
      if i == 0 { send_newsletter(eve, morning) } else { withdraw(ned, "/stories/{libel}") }
    }))

    expect story_ids(replies[0], "cards").has(libel) == sent_newsletters(replies[1]).has(morning)
  })
}

test "a mailer that lost its reply isn't handed a story that has been withdrawn since" {
  with_server(() => {
    eve = hire("eve", "editor")
    libel = file_story(eve, "Libel")
    morning = pending_newsletter(eve, libel)
    mailer = eve.with_header("idempotency-key", "k")
    lost = send_newsletter(mailer, morning)
    expect send_newsletter(mailer, morning).body == lost.body

    expect sent_newsletters(withdraw(eve, "/stories/{libel}")) == [morning]
    retry = send_newsletter(mailer, morning)
    expect retry.status() == 409 and not retry.contains("Libel")
    expect retry.text_at("code") == "already_done"
  })
}

test "of two mailers that send at once, one gets the cards, and so does its own retry" {
  with_server(() => {
    (eve, ned) = (hire("eve", "editor"), hire("ned", "editor"))
    vote = file_story(eve, "Vote")
    morning = pending_newsletter(eve, vote)
    mailers = [eve, eve, ned].map(editor => editor.with_header("idempotency-key", "k"))

    replies =
      simulate(only: [], () => tasks.map_index(3, i => send_newsletter(mailers[i], morning)))
    statuses = replies.map(reply => reply.status())
    expect statuses == [200, 200, 409] or statuses == [409, 409, 200]
    expect replies[0].body == replies[1].body
  })
}
