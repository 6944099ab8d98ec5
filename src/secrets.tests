// Each of these runs the server in two worlds that differ in one secret, and fails if a reader can
// tell them apart by any reply, count or refusal.
import json
import keys
import server/scenarios { Reply, TestClient, anonymous }
import server/two_worlds
import ./newsroom {
  correct_picture_field, file_picture, file_story, give_box, hire, new_front, new_page, place,
  post_box, put_slot, set_hold, test_keys, with_server, withdraw,
}

with scenarios
with Keys, keys.KeyChecks = test_keys()

// Puts the story on a front and in a box, as a choice and as a backup, and gives it a box too.
fn place_everywhere(eve: TestClient, story: Int) {
  (lead, spare) = (file_story(eve, "Lead"), file_story(eve, "Spare", file_picture(eve, "weir")))
  for page in [new_page(eve, "front"), post_box(eve, lead).int_at("id")] {
    place(eve, page, 1, "picture", story, [spare])
    place(eve, page, 2, "text", none, [story])
  }

  give_box(eve, story, lead)
}

fn rewrite_story(eve: TestClient, story: Int, words: Str, picture: Int) -> Reply {
  body = json.object().text("headline", words).text("body", words).int("picture_id", picture)
  eve.patch("/stories/{story}", body.finish())
}

test "readers can't tell what a held or a withdrawn story says, or which picture it has" {
  set_time_limit(5m)
  is_held = each(true, false)
  two_worlds.run(with_server, worlds => {
    eve = hire("eve", "editor")
    (court, bank) = (file_picture(eve, "court"), file_picture(eve, "bank"))
    story = file_story(eve, "Draft", court, if is_held { "2030-01-01T00:00:00Z" } else { none })
    place_everywhere(eve, story)
    if not is_held { _ = withdraw(eve, "/stories/{story}") }

    _ = worlds.secretly_either(
      owner: eve,
      outsiders: [anonymous()],
      () => rewrite_story(eve, story, "Mayor charged", court),
      () => rewrite_story(eve, story, "Bank to raise its rate", bank),
    )
  })
}

test "readers can't tell whether a story was held or withdrawn, or why" {
  set_time_limit(5m)
  two_worlds.run(with_server, worlds => {
    eve = hire("eve", "editor")
    story = file_story(eve, "Libel", file_picture(eve, "court"))
    place_everywhere(eve, story)
    _ = worlds.secretly_either(
      owner: eve,
      outsiders: [anonymous()],
      () => withdraw(eve, "/stories/{story}", "Wrong person named"),
      () => set_hold(eve, story, "2030-01-01T00:00:00Z"),
    )
  })
}

test "readers can't tell that a picture was corrected, while it or its only story is withdrawn" {
  set_time_limit(5m)
  is_picture = each(true, false)
  two_worlds.run(with_server, worlds => {
    eve = hire("eve", "editor")
    court = file_picture(eve, "court")
    story = file_story(eve, "Trial", court)
    place(eve, new_page(eve, "front"), 1, "picture", story)
    _ = withdraw(eve, if is_picture { "/pictures/{court}" } else { "/stories/{story}" })
    _ = worlds.secretly(owner: eve, outsiders: [anonymous()], () => {
      correct_picture_field(eve, court, "caption", "The mayor leaves court")
    })
  })
}

test "readers can't tell that a held story exists" {
  set_time_limit(5m)
  two_worlds.run(with_server, worlds => {
    eve = hire("eve", "editor")
    (home, vote) = (new_page(eve, "front"), file_story(eve, "Vote"))
    place(eve, home, 1, "text", none, [vote])
    _ = worlds.secretly(owner: eve, outsiders: [anonymous()], () => {
      budget = file_story(eve, "Budget", held_until: "2030-01-01T00:00:00Z")
      put_slot(eve, home, 1, "text", budget, [vote])
    })

    worlds.also_get(["/public/stories/{vote + 1}"])
  })
}

test "readers can't tell that a held story has a sidebar, or that a slot has a spare backup" {
  set_time_limit(5m)
  two_worlds.run(with_server, worlds => {
    eve = hire("eve", "editor")
    vote = file_story(eve, "Vote")
    budget = file_story(eve, "Budget", held_until: "2030-01-01T00:00:00Z")
    (sidebar, spare) = (file_story(eve, "Sidebar"), file_story(eve, "Spare"))
    home = new_front(eve, budget, [vote])
    _ = worlds.secretly(owner: eve, outsiders: [anonymous()], () => {
      place(eve, home, 1, "text", budget, [vote, spare])
      put_slot(eve, post_box(eve, budget).int_at("id"), 1, "text", sidebar)
    })

    worlds.also_get(["/public/stories/{sidebar}", "/public/stories/{spare}"])
  })
}

test "readers can't tell that a newsletter is pending, or what's in it" {
  set_time_limit(5m)
  two_worlds.run(with_server, worlds => {
    eve = hire("eve", "editor")
    (vote, scoop, spare) =
      (file_story(eve, "Vote"), file_story(eve, "Scoop"), file_story(eve, "Spare"))
    for kind in ["front", "package"] { place(eve, new_page(eve, kind), 1, "text", vote) }
    _ = worlds.secretly(owner: eve, outsiders: [anonymous()], () => {
      morning = new_page(eve, "newsletter", "Morning")
      place(eve, morning, 1, "text", vote)
      put_slot(eve, morning, 2, "text", scoop, [spare])
    })

    worlds.also_get(["/public/pages?limit=1", "/public/pages?limit=2"])
  })
}
