import json
import keys
import server/scenarios
import ./newsroom { file_picture, file_story, hire, test_keys, with_server }

with scenarios
with Keys, keys.KeyChecks = test_keys()

test "a reporter files a story with its picture, and the newsroom reads it" {
  with_server(() => {
    (rae, eve) = (hire("rae", "reporter"), hire("eve", "editor"))
    picture = file_picture(rae, "quay")
    flood = file_story(rae, "Flood", picture)
    _ = file_story(rae, "Budget", held_until: "2027-03-02T06:00:00Z")

    story = eve.get("/stories/{flood}")
    expect story.text_at("body") == "All about Flood." and story.int_at("picture_id") == picture
    listed = eve.get("/stories")
    expect listed.int_at("items.size") == 2 and listed.text_at("items.0.headline") == "Budget"
    expect listed.text_at("items.0.held_until") == "2027-03-02T06:00:00.000Z"
    expect eve.get("/stories/99").status() == 404
  })
}

test "a story needs a headline, a picture that exists and a hold that's a time" {
  with_server(() => {
    rae = hire("rae", "reporter")
    for body in [
      `{"headline":" ","body":""}`,
      `{"headline":"A","body":"","picture_id":7}`,
      `{"headline":"A","body":"","held_until":"at dawn"}`,
      `{"headline":"A","body":"","hold_until":"2027-03-02T06:00:00Z"}`,
    ] {
      expect rae.post("/stories", body).status() == 400
    }

    expect rae.get("/stories").int_at("items.size") == 0
  })
}

test "a retry doesn't file a story twice, even if a reply is lost" {
  with_server(() => {
    rae = hire("rae", "reporter").with_header("idempotency-key", "k")
    body = json.object().text("headline", "Flood").text("body", "").finish()
    _ = simulate(only: [:lost_reply], () => rae.post("/stories", body))
    expect rae.post("/stories", body).status() == 201
    expect rae.get("/stories").int_at("items.size") == 1
  })
}
