import json
import keys
import server/scenarios
import ./newsroom {
  changes, file_picture, file_story, hire, new_front, new_page, place, published, reinstate,
  set_hold, test_keys, with_server, withdraw,
}

with scenarios
with Keys, keys.KeyChecks = test_keys()

test "a reporter files a story with its picture, and the newsroom reads it" {
  with_server(() => {
    (rae, eve) = (hire("rae", "reporter"), hire("eve", "editor"))
    picture = file_picture(rae, "quay")
    flood = file_story(rae, "Flood", picture)
    _ = file_story(rae, "Budget", held_until: "2027-03-02T06:00:00Z")

    story = eve.get("/stories/{flood}")
    expect story.text_at("body") == "All about Flood." and story.int_at("picture_id") == picture
    listed = eve.get("/stories")
    expect listed.int_at("items.size") == 2 and listed.text_at("items.0.headline") == "Budget"
    expect listed.text_at("items.0.held_until") == "2027-03-02T06:00:00.000Z"
    expect eve.get("/stories/99").status() == 404
  })
}

test "a story needs a headline, a picture that exists and a hold that's a time" {
  with_server(() => {
    rae = hire("rae", "reporter")
    for body in [
      `{"headline":" ","body":""}`,
      `{"headline":"A","body":"","picture_id":7}`,
      `{"headline":"A","body":"","held_until":"at dawn"}`,
      `{"headline":"A","body":"","hold_until":"2027-03-02T06:00:00Z"}`,
    ] {
      expect rae.post("/stories", body).status() == 400
    }

    expect rae.get("/stories").int_at("items.size") == 0
  })
}

test "a retry doesn't file a story twice, even if a reply is lost" {
  with_server(() => {
    rae = hire("rae", "reporter").with_header("idempotency-key", "k")
    body = json.object().text("headline", "Flood").text("body", "").finish()
    _ = simulate(only: [:lost_reply], () => rae.post("/stories", body))
    expect rae.post("/stories", body).status() == 201
    expect rae.get("/stories").int_at("items.size") == 1
  })
}

test "an editor holds a story that's out, and releases it early" {
  with_server(() => {
    (rae, eve) = (hire("rae", "reporter"), hire("eve", "editor"))
    (budget, vote) = (file_story(rae, "Budget"), file_story(rae, "Vote"))
    home = new_front(eve, budget, [vote])
    (path, far_off) = ("/stories/{budget}", "9999-12-31T23:59:59Z")
    expect set_hold(rae, budget, far_off).status() == 403
    expect changes(set_hold(eve, budget, far_off)) == ["Today 1: Budget > Vote"]

    // Neither a correction nor a reinstatement ends the hold.
    expect changes(eve.patch(path, `{"headline":"Tax"}`)) == []
    _ = withdraw(eve, path)
    expect changes(reinstate(eve, path)) == [] and published(home) == [vote]
    expect changes(set_hold(eve, budget, none)) == ["Today 1: Vote > Tax"]

    // Nor does a release end a withdrawal.
    _ = withdraw(eve, path)
    expect changes(set_hold(eve, budget, "2020-01-01T00:00:00Z")) == []
    expect published(home) == [vote]
  })
}

test "a new picture puts a story back in the slot that it lost with the old one" {
  with_server(() => {
    eve = hire("eve", "editor")
    (quay, weir) = (file_picture(eve, "quay"), file_picture(eve, "weir"))
    (flood, home) = (file_story(eve, "Flood", quay), new_page(eve, "front"))
    place(eve, home, 1, "picture", flood)
    _ = withdraw(eve, "/pictures/{quay}")

    path = "/stories/{flood}"
    expect eve.patch(path, `{"picture_id":99}`).status() == 400
    expect changes(eve.patch(path, json.object().int("picture_id", weir).finish()))
      == ["Today 1: empty > Flood"]
    expect changes(eve.patch(path, `{"picture_id":null}`)) == ["Today 1: Flood > empty"]
  })
}
