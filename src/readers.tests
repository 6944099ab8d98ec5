import keys
import server/scenarios { anonymous, wait }
import ./newsroom {
  changes, post_box, put_slot, reinstate, story_ids, file_picture, file_story, hire, new_page,
  place, published, test_keys, with_server, withdraw,
}

with scenarios
with Keys, keys.KeyChecks = test_keys()

test "a reader sees a page's stories, and pictures only in picture slots" {
  with_server(() => {
    eve = hire("eve", "editor")
    flood = file_story(eve, "Flood", file_picture(eve, "quay"))
    vote = file_story(eve, "Vote", file_picture(eve, "ballot"))
    home = new_page(eve, "front")
    place(eve, home, 1, "picture", flood)
    place(eve, home, 2, "text", none)
    place(eve, home, 3, "text", vote)

    page = anonymous().get("/public/pages/{home}")
    expect published(home) == [flood, vote] and page.int_at("cards.1.position") == 3
    expect page.text_at("cards.0.picture.url") == "https://img.example/quay.jpg"
    expect not page.contains("ballot")
    expect anonymous().get("/public/pages").text_at("items.0.title") == "Today"

    // A cached copy would outlast a withdrawal.
    expect page.header("cache-control") == "no-store"
    expect anonymous().get("/public/stories/{flood}").header("cache-control") == "no-store"
  })
}

test "a story can be read once an editor has placed it, and until it's withdrawn" {
  with_server(() => {
    eve = hire("eve", "editor")
    (quay, home) = (file_picture(eve, "quay"), new_page(eve, "front"))
    flood = file_story(eve, "Flood", quay)
    missing = anonymous().get("/public/stories/99").body
    expect anonymous().get("/public/stories/{flood}").body == missing

    place(eve, home, 1, "text", flood)
    story = anonymous().get("/public/stories/{flood}")
    expect story.text_at("story.body") == "All about Flood." and story.contains("quay.jpg")
    _ = withdraw(eve, "/pictures/{quay}")
    story_now = anonymous().get("/public/stories/{flood}")
    expect story_now.status() == 200 and not story_now.contains("quay")

    _ = withdraw(eve, "/stories/{flood}")
    expect anonymous().get("/public/stories/{flood}").body == missing
    expect published(home) == []
  })
}

test "a held story takes its slot at its release, and can't be read before" {
  with_server(() => {
    eve = hire("eve", "editor")
    budget = file_story(eve, "Budget", held_until: "2027-03-01T10:10:00+01:00")
    (vote, home) = (file_story(eve, "Vote"), new_page(eve, "front"))
    place(eve, home, 1, "text", budget, [vote])

    wait(9m)
    expect published(home) == [vote] and anonymous().get("/public/stories/{budget}").status() == 404
    wait(1m)
    expect published(home) == [budget]
      and anonymous().get("/public/stories/{budget}").status() == 200
  })
}

fn related_to(story: Int) -> List<Int> {
  story_ids(anonymous().get("/public/stories/{story}"), "related.cards")
}

test "a story's box is repaired from its backups, and closes up when they run out" {
  with_server(() => {
    eve = hire("eve", "editor")
    [flood, libel, tide, rain] =
      ["Flood", "Libel", "Tide", "Rain"].map(name => file_story(eve, name)) else panic("four")
    place(eve, new_page(eve, "front"), 1, "text", flood)
    box = post_box(eve, flood).int_at("id")
    place(eve, box, 1, "text", libel, [tide, rain])
    place(eve, box, 2, "text", tide)

    expect changes(withdraw(eve, "/stories/{libel}")) == ["See also 1: Libel > Rain"]
    expect related_to(flood) == [rain, tide]
    _ = withdraw(eve, "/stories/{rain}")
    expect related_to(flood) == [tide]
    _ = reinstate(eve, "/stories/{libel}")
    expect related_to(flood) == [libel, tide]

    // It's only public with its story.
    expect anonymous().get("/public/pages/{box}").status() == 404
    expect anonymous().get("/public/pages").int_at("items.size") == 1
  })
}

test "a story has one box, and isn't in it" {
  with_server(() => {
    eve = hire("eve", "editor")
    flood = file_story(eve, "Flood")
    box = post_box(eve, flood).int_at("id")
    expect post_box(eve, flood).text_at("code") == "has_box"
    expect post_box(eve, 99).text_at("code") == "no_such_story"
    expect eve.post("/pages", `{"kind":"related","title":"More"}`).status() == 400
    expect eve.post("/pages", `{"kind":"front","title":"More","story_id":1}`).status() == 400
    expect put_slot(eve, box, 1, "text", flood).text_at("code") == "already_on_page"
    expect put_slot(eve, box, 1, "text", none, [flood]).text_at("code") == "already_on_page"
  })
}
