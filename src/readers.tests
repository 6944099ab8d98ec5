import keys
import tasks
import server/scenarios { TestClient, anonymous, move_clock, set_peer, wait }
import ./newsroom {
  changes, file_held, file_picture, file_story, give_box, hire, new_front, new_page, place,
  post_box, published, put_slot, reads, reinstate, send_newsletter, set_hold, story_ids, test_keys,
  with_server, with_upgraded_server, withdraw,
}

with scenarios
with Keys, keys.KeyChecks = test_keys()

test "a reader sees a page's stories, and pictures only in picture slots" {
  with_server(() => {
    eve = hire("eve", "editor")
    flood = file_story(eve, "Flood", file_picture(eve, "quay"))
    vote = file_story(eve, "Vote", file_picture(eve, "ballot"))
    home = new_page(eve, "front")
    place(eve, home, 1, "picture", flood)
    place(eve, home, 2, "text", none)
    place(eve, home, 3, "text", vote)

    page = anonymous().get("/public/pages/{home}")
    expect published(home) == [flood, vote] and page.int_at("cards.1.position") == 3
    expect page.text_at("cards.0.picture.url") == "https://img.example/quay.jpg"
    expect not page.contains("ballot")
    expect anonymous().get("/public/pages").text_at("items.0.title") == "Today"

    // A cached copy would outlast a withdrawal.
    expect page.header("cache-control") == "no-store"
    expect anonymous().get("/public/stories/{flood}").header("cache-control") == "no-store"
  })
}

test "a refusal or a health check can't be cached either" {
  with_server(() => {
    eve = hire("eve", "editor")
    libel = file_story(eve, "Libel")
    _ = new_front(eve, libel)
    _ = withdraw(eve, "/stories/{libel}")
    cases: List<(Text, Int)> = [
      ("/healthz", 200),
      ("/public/stories/{libel}", 404),
      ("/handover", 401),
    ]
    for (path, status) in cases {
      reply = anonymous().get(path)
      expect reply.status() == status and reply.header("cache-control") == "no-store"
    }
  })
}

test "a story can be read once an editor has placed it, and until it's withdrawn" {
  with_server(() => {
    eve = hire("eve", "editor")
    (quay, home) = (file_picture(eve, "quay"), new_page(eve, "front"))
    flood = file_story(eve, "Flood", quay)
    missing = anonymous().get("/public/stories/99").body
    expect anonymous().get("/public/stories/{flood}").body == missing

    place(eve, home, 1, "text", flood)
    story = anonymous().get("/public/stories/{flood}")
    expect story.text_at("story.body") == "All about Flood." and story.contains("quay.jpg")
    _ = withdraw(eve, "/pictures/{quay}")
    story_now = anonymous().get("/public/stories/{flood}")
    expect story_now.status() == 200 and not story_now.contains("quay")

    _ = withdraw(eve, "/stories/{flood}")
    expect anonymous().get("/public/stories/{flood}").body == missing
    expect published(home) == []
  })
}

test "a held story takes its slot at its release, and can't be read before" {
  with_server(() => {
    eve = hire("eve", "editor")
    budget = file_story(eve, "Budget", held_until: "2027-03-01T10:10:00+01:00")
    vote = file_story(eve, "Vote")
    home = new_front(eve, budget, [vote])

    wait(9m)
    expect published(home) == [vote] and anonymous().get("/public/stories/{budget}").status() == 404
    wait(1m)
    expect published(home) == [budget]
      and anonymous().get("/public/stories/{budget}").status() == 200
  })
}

fn related_to(story: Int) -> List<Int> {
  story_ids(anonymous().get("/public/stories/{story}"), "related.cards")
}

test "a story's box is repaired from its backups, and closes up when they run out" {
  with_server(() => {
    eve = hire("eve", "editor")
    [flood, libel, tide, rain] =
      ["Flood", "Libel", "Tide", "Rain"].map(name => file_story(eve, name)) else panic("four")
    _ = new_front(eve, flood)
    box = post_box(eve, flood).int_at("id")
    place(eve, box, 1, "text", libel, [tide, rain])
    place(eve, box, 2, "text", tide)

    expect changes(withdraw(eve, "/stories/{libel}")) == ["See also 1: Libel > Rain"]
    expect related_to(flood) == [rain, tide]
    _ = withdraw(eve, "/stories/{rain}")
    expect related_to(flood) == [tide]
    _ = reinstate(eve, "/stories/{libel}")
    expect related_to(flood) == [libel, tide]

    // It's only public with its story.
    expect anonymous().get("/public/pages/{box}").status() == 404
    expect anonymous().get("/public/pages").int_at("items.size") == 1
  })
}

test "a story has one box, and isn't in it" {
  with_server(() => {
    eve = hire("eve", "editor")
    flood = file_story(eve, "Flood")
    box = post_box(eve, flood).int_at("id")
    expect post_box(eve, flood).text_at("code") == "has_box"
    expect post_box(eve, 99).text_at("code") == "no_such_story"
    expect eve.post("/pages", `{"kind":"related","title":"More"}`).status() == 400
    expect eve.post("/pages", `{"kind":"front","title":"More","story_id":1}`).status() == 400
    expect put_slot(eve, box, 1, "text", flood).text_at("code") == "already_on_page"
    expect put_slot(eve, box, 1, "text", none, [flood]).text_at("code") == "already_on_page"
  })
}

// ## When a story opens

test "a held story's sidebar opens with it, and then stays open" {
  with_server(() => {
    eve = hire("eve", "editor")
    (held, sidebar) = (file_held(eve, "H", 20h), file_story(eve, "S"))
    _ = new_front(eve, held)
    give_box(eve, held, sidebar)
    expect reads([held, sidebar]) == [404, 404]

    _ = set_hold(eve, held, none)
    expect reads([held, sidebar]) == [200, 200]
    _ = withdraw(eve, "/stories/{held}")
    expect reads([held, sidebar]) == [404, 200]
  })
}

test "a backup opens once it's needed, even if nobody looks" {
  with_server(() => {
    eve = hire("eve", "editor")
    (a, b, c) = (file_story(eve, "A"), file_story(eve, "B"), file_story(eve, "C"))
    _ = new_front(eve, a, [b, c])
    expect reads([a, b, c]) == [200, 404, 404]

    _ = withdraw(eve, "/stories/{a}")
    _ = reinstate(eve, "/stories/{a}")
    expect reads([a, b, c]) == [200, 200, 404]
  })
}

test "a held story that's taken off its page doesn't open at its release" {
  with_server(() => {
    eve = hire("eve", "editor")
    held = file_held(eve, "H", 2s)
    front = new_front(eve, held)
    expect eve.delete(each("/pages/{front}/slots/1", "/pages/{front}")).status() == 204
    wait(3s)
    expect reads([held]) == [404]
  })
}

test "a hold that ends by the clock opens a chain of boxes, whatever request comes first" {
  is_front_deleted = each(false, true)
  with_server(() => {
    eve = hire("eve", "editor")
    (h, s, t) = (file_held(eve, "H", 2s), file_story(eve, "S"), file_story(eve, "T"))
    front = new_front(eve, h)
    give_box(eve, h, s)
    give_box(eve, s, t)
    expect reads([t, s, h]) == [404, 404, 404]

    wait(3s)
    if is_front_deleted { expect eve.delete("/pages/{front}").status() == 204 }
    expect reads([t, s, h]) == [200, 200, 200]
  })
}

test "two stories in each other's boxes don't open until a newsletter carries one" {
  with_server(() => {
    eve = hire("eve", "editor")
    (a, b, morning) = (file_story(eve, "A"), file_story(eve, "B"), new_page(eve, "newsletter"))
    give_box(eve, a, b)
    give_box(eve, b, a)
    place(eve, morning, 1, "text", a)
    expect reads([a, b]) == [404, 404]

    _ = send_newsletter(eve, morning)
    expect reads([a, b]) == [200, 200]
  })
}

test "a backup that came and went by the clock opens only if readers could get to its box" {
  (lead_hold, status) = each((90m, 200), (2h, 404))
  with_server(() => {
    (eve, start) = (hire("eve", "editor"), Clock.now())
    [lead, backup, choice] = [lead_hold, 1h, 2h].map(
      hold => file_story(eve, "Held", held_until: "{start + hold}")
    ) else panic("three")
    _ = new_front(eve, lead)
    give_box(eve, lead, choice, [backup])

    move_clock(3h)
    expect reads([backup, choice]) == [status, 200]
  })
}

test "two stories in each other's boxes don't open once their way in has gone" {
  with_server(() => {
    eve = hire("eve", "editor")
    (held, sidebar) = (file_held(eve, "H", 1h), file_story(eve, "S"))
    front = new_front(eve, held)
    give_box(eve, held, sidebar)
    give_box(eve, sidebar, held)
    expect eve.delete("/pages/{front}").status() == 204

    move_clock(2h)
    expect reads([held, sidebar]) == [404, 404]
  })
}

test "a story that has just been placed is open on a server whose clock is behind" {
  with_server(() => {
    eve = hire("eve", "editor")
    flood = file_story(eve, "Flood")
    front = new_front(eve, flood)
    move_clock(-1m)
    expect published(front) == [flood] and reads([flood]) == [200]
  })
}

test "a story that opens during a slow withdrawal counts as having opened" {
  with_server(() => {
    eve = hire("eve", "editor")
    held = file_held(eve, "H", 1s)
    fronts = List.filled_by(10, _ => new_front(eve, held))

    set_peer("sql", :slow(50ms))
    statuses = tasks.map_index(2, i => {
      if i == 0 { return withdraw(eve, "/stories/{held}").status() }
      wait(1s)
      reads([held])[0]
    })

    expect statuses == [200, 200]
    set_peer("sql", :ok)
    for front in fronts { expect eve.delete("/pages/{front}").status() == 204 }
    expect reads([held]) == [404]
    _ = reinstate(eve, "/stories/{held}")
    expect reads([held]) == [200]
  })
}

test "editors who each add a link of a chain at once open all of it" {
  with_server(() => {
    editors = ["eve", "ned", "ida"].map(name => hire(name, "editor"))
    chain = ["A", "B", "C"].map(name => file_story(editors[0], name))
    var places = chain[..2].map(owner => post_box(editors[0], owner).int_at("id"))
    places.insert(0, new_page(editors[0], "front"))

    _ = simulate(
      only: [],
      () => tasks.map_index(3, i => place(editors[i], places[i], 1, "text", chain[i])),
    )
    expect reads(chain) == [200, 200, 200]
  })
}

// Story 1 is held, and is a front's choice. 2 stands in for it, 3 isn't needed, and 4 is on no
// page.
const rows_before_openings: Sql = """
  insert into story (headline, body, held_until, filed_by, is_approved) values
    ('Held', '', '2027-03-01T10:00:00Z', 1, true), ('Stand-in', '', null, 1, true),
    ('Spare', '', null, 1, true), ('Draft', '', null, 1, false);
  insert into page (kind, title) values ('front', 'Home');
  insert into slot (page_id, position, kind, choice_id, stand_ins) values (1, 1, 'text', 1, array[2]);
  insert into backup (page_id, position, rank, story_id) values (1, 1, 1, 2), (1, 1, 2, 3)
  """

test "stories that an earlier version opened stay open, and their boxes open others" {
  with_upgraded_server(:before_openings, rows_before_openings, () => {
    give_box(hire("eve", "editor"), 1, 4)
    expect reads([1, 2, 3, 4]) == [404, 200, 200, 404]
    move_clock(1h)
    expect reads([1, 2, 3, 4]) == [200, 200, 200, 200]
  })
}
