import keys
import server/scenarios { anonymous, wait }
import ./newsroom {
  file_picture, file_story, hire, new_page, place, published, test_keys, with_server, withdraw,
}

with scenarios
with Keys, keys.KeyChecks = test_keys()

test "a reader sees a page's stories, and pictures only in picture slots" {
  with_server(() => {
    eve = hire("eve", "editor")
    flood = file_story(eve, "Flood", file_picture(eve, "quay"))
    vote = file_story(eve, "Vote", file_picture(eve, "ballot"))
    home = new_page(eve, "front")
    place(eve, home, 1, "picture", flood)
    place(eve, home, 2, "text", none)
    place(eve, home, 3, "text", vote)

    page = anonymous().get("/public/pages/{home}")
    expect published(home) == [flood, vote] and page.int_at("cards.1.position") == 3
    expect page.text_at("cards.0.picture.url") == "https://img.example/quay.jpg"
    expect not page.contains("ballot")
    expect anonymous().get("/public/pages").text_at("items.0.title") == "Today"

    // A cached copy would outlast a withdrawal.
    expect page.header("cache-control") == "no-store"
    expect anonymous().get("/public/stories/{flood}").header("cache-control") == "no-store"
  })
}

test "a story can be read once an editor has placed it, and until it's withdrawn" {
  with_server(() => {
    eve = hire("eve", "editor")
    (quay, home) = (file_picture(eve, "quay"), new_page(eve, "front"))
    flood = file_story(eve, "Flood", quay)
    missing = anonymous().get("/public/stories/99").body
    expect anonymous().get("/public/stories/{flood}").body == missing

    place(eve, home, 1, "text", flood)
    story = anonymous().get("/public/stories/{flood}")
    expect story.text_at("story.body") == "All about Flood." and story.contains("quay.jpg")
    _ = withdraw(eve, "/pictures/{quay}")
    story_now = anonymous().get("/public/stories/{flood}")
    expect story_now.status() == 200 and not story_now.contains("quay")

    _ = withdraw(eve, "/stories/{flood}")
    expect anonymous().get("/public/stories/{flood}").body == missing
    expect published(home) == []
  })
}

test "a held story takes its slot at its release, and can't be read before" {
  with_server(() => {
    eve = hire("eve", "editor")
    budget = file_story(eve, "Budget", held_until: "2027-03-01T10:10:00+01:00")
    (vote, home) = (file_story(eve, "Vote"), new_page(eve, "front"))
    place(eve, home, 1, "text", budget, [vote])

    wait(9m)
    expect published(home) == [vote] and anonymous().get("/public/stories/{budget}").status() == 404
    wait(1m)
    expect published(home) == [budget]
      and anonymous().get("/public/stories/{budget}").status() == 200
  })
}
