import keys
import tasks
import server/scenarios { anonymous }
import ./newsroom {
  changes, file_story, handover, hire, new_page, place, published, refusal, reinstate, retitle,
  send_newsletter, states, test_keys, with_server, withdraw,
}

with scenarios
with Keys, keys.KeyChecks = test_keys()

test "a package is retitled while its story is pulled, and the story still returns" {
  with_server(() => {
    eve = hire("eve", "editor")
    (a, package) = (file_story(eve, "A"), new_page(eve, "package", "Mayor charged"))
    place(eve, package, 1, "text", a)
    _ = withdraw(eve, "/stories/{a}")

    reply = retitle(eve, package, "City hall")
    expect reply.status() == 200 and reply.body == `{"id":1,"kind":"package","title":"City hall"}`
    for path in ["/public/pages/{package}", "/public/pages"] {
      public = anonymous().get(path)
      expect public.contains("City hall") and not public.contains("Mayor charged")
    }

    pull = eve.get("/pulls/1")
    expect changes(pull) == ["Mayor charged 1: A > empty"] and states(pull) == ["empty null"]
    expect handover(eve) == [(1, 1, 0)]

    expect changes(reinstate(eve, "/stories/{a}")) == ["City hall 1: empty > A"]
    expect published(package) == [a]
  })
}

test "only an editor retitles, with just a title that a new page could have" {
  with_server(() => {
    (rae, eve) = (hire("rae", "reporter"), hire("eve", "editor"))
    home = new_page(eve, "front", "Home")
    for body in [
      `{}`,
      `{"title":null}`,
      `{"title":"City","kind":"front"}`,
      `{"title":"City","story_id":null}`,
    ] {
      expect eve.patch("/pages/{home}", body).status() == 400
    }

    expect retitle(eve, home, " ").status() == 400
    expect retitle(eve, home, "a".repeat(201)).status() == 400
    expect retitle(rae, home, "City").status() == 403
    expect retitle(anonymous(), home, "City").status() == 401
    expect retitle(eve, home + 1, "City").status() == 404
    expect rae.get("/pages/{home}").text_at("page.title") == "Home"

    expect retitle(eve, home, "é".repeat(200)).text_at("title") == "é".repeat(200)
  })
}

test "a newsletter goes out with its latest title, and then keeps it" {
  with_server(() => {
    eve = hire("eve", "editor")
    letter = new_page(eve, "newsletter", "Morning")
    place(eve, letter, 1, "text", file_story(eve, "A"))
    expect retitle(eve, letter, "Late edition").status() == 200
    expect send_newsletter(eve, letter).text_at("page.title") == "Late edition"
    expect refusal(retitle(eve, letter, "Evening")) == "409 already_sent"
    expect eve.get("/newsletters/{letter}/sent").text_at("page.title") == "Late edition"
  })
}

test "a title that's changed as its newsletter is sent either goes out or is refused" {
  with_server(() => {
    (eve, ned) = (hire("eve", "editor"), hire("ned", "editor"))
    letter = new_page(eve, "newsletter", "Morning")
    replies = simulate(only: [], () => tasks.map_index(2, i => {
      if i == 0 { retitle(eve, letter, "Late") } else { send_newsletter(ned, letter) }
    }))

    (status, title) = (replies[0].status(), replies[1].text_at("page.title"))
    expect (status == 200 and title == "Late") or (status == 409 and title == "Morning")
    expect eve.get("/newsletters/{letter}/sent").body == replies[1].body
  })
}
