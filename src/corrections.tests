import keys
import tasks
import server/scenarios { move_clock }
import ./newsroom {
  file_story, hire, is_refused, new_page, record_correction, refusal, reinstate, send_story,
  sent_newsletters, test_keys, with_server, withdraw,
}

with scenarios
with Keys, keys.KeyChecks = test_keys()

test "a correction is recorded once, in one pull, even after that has ended" {
  with_server(() => {
    (eve, ned) = (hire("eve", "editor"), hire("ned", "editor"))
    a = file_story(eve, "A")
    letters = List.filled_by(2, _ => send_story(eve, a))
    listed = withdraw(eve, "/stories/{a}").json_at("sent_newsletters.0")
    _ = reinstate(eve, "/stories/{a}")
    _ = withdraw(eve, "/stories/{a}")

    move_clock(1h)
    pull = record_correction(ned, 1, letters[1], "Apology sent")
    expect pull.status() == 200 and sent_newsletters(pull) == letters
    expect pull.json_at("sent_newsletters.0") == listed.trim_suffix("}") + `,"correction":null}`
    expect pull.text_at("sent_newsletters.1.correction.note") == "Apology sent"
    expect pull.int_at("sent_newsletters.1.correction.by") == 3
    expect pull.text_at("sent_newsletters.1.correction.at").starts_with("2027-03-01T10:00")

    expect refusal(record_correction(eve, 1, letters[1])) == "409 already_corrected"
    expect eve.get("/pulls/1").body == pull.body
    expect eve.get("/pulls/2").json_at("sent_newsletters.1.correction") == "null"
  })
}

test "a correction needs a note, and a newsletter that the pull lists" {
  with_server(() => {
    eve = hire("eve", "editor")
    (a, b) = (file_story(eve, "A"), file_story(eve, "B"))
    (with_a, without_a) = (send_story(eve, a), send_story(eve, b))
    _ = withdraw(eve, "/stories/{a}")

    for page in [without_a, new_page(eve, "newsletter"), 99] {
      expect refusal(record_correction(eve, 1, page)) == "409 not_listed"
    }

    expect record_correction(eve, 2, with_a).status() == 404
    expect record_correction(eve, 1, with_a, " \n").status() == 400
    expect record_correction(eve, 1, with_a, "é".repeat(2001)).status() == 400
    expect record_correction(eve, 1, with_a, "é".repeat(2000)).status() == 200
  })
}

test "of two corrections at once, the one that's accepted is kept for good" {
  with_server(() => {
    editors = [hire("eve", "editor"), hire("ned", "editor")]
    letter = send_story(editors[0], file_story(editors[0], "A"))
    _ = withdraw(editors[0], "/stories/1")
    statuses = simulate(only: [], () => tasks.map_index(2, i => {
      record_correction(editors[i], 1, letter, "Note {i}").status()
    }))

    expect statuses.sorted() == [200, 409]
    accepted = if statuses[0] == 200 { "Note 0" } else { "Note 1" }
    expect editors[0].get("/pulls/1").text_at("sent_newsletters.0.correction.note") == accepted
    expect is_refused("update pull_newsletter set note = 'Other'")
    expect is_refused("delete from pull_newsletter")
  })
}
