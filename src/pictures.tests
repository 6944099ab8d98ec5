import keys
import random
import tasks
import server/scenarios { Reply, TestClient, anonymous }
import ./newsroom {
  admin, correct_picture_field, file_picture, file_story, handover, hire, item_ids, new_page,
  pending_newsletter, place, post_box, post_picture, published, reinstate, send_newsletter, states,
  test_keys, with_server, with_upgraded_server, withdraw,
}

with scenarios
with Keys, keys.KeyChecks = test_keys()

test "a reporter files a picture once" {
  with_server(() => {
    rae = hire("rae", "reporter")
    filed = post_picture(rae, "https://img.example/quay.jpg")
    expect filed.status() == 201 and filed.int_at("filed_by") == 2
    expect post_picture(rae, "https://img.example/quay.jpg").status() == 409
    expect post_picture(rae, "javascript:alert(1)").status() == 400
    expect rae.get("/pictures").int_at("items.size") == 1
    expect rae.get("/pictures/{filed.int_at("id")}").text_at("credit") == "R. Ito"
  })
}

test "another spelling of an address is refused, even once the picture is withdrawn" {
  with_server(() => {
    eve = hire("eve", "editor")
    id = post_picture(eve, "https://img.example/a.jpg").int_at("id")
    for _ in 0..2 {
      for url in ["img.example/a.jpg#", "img.example/a.jpg#2", "IMG.example/a.jpg"] {
        again = post_picture(eve, "https://{url}")
        expect again.status() == 409 and again.text_at("code") == "already_filed"
      }

      expect withdraw(eve, "/pictures/{id}").status() == 200
    }

    for url in ["img.example/A.jpg", "img.example/a.jpg?w=800", "IMG.example/b.jpg#x"] {
      other = post_picture(eve, "https://{url}")
      expect other.status() == 201 and other.text_at("url") == "https://{url}"
    }

    expect post_picture(eve, "https://img.example/b.jpg").status() == 409
  })
}

expect not is_web_address(each("", "https://", "http://a.example/b", "https://a.example/b c"))

// ## Every spelling

// Addresses are built from these, so the test knows their parts without reading one.
const users: List<Text> = ["", "ann@", "Ann@", "ann:Pw@x@", "ann:Pw@X@"]
const hosts: List<Text> = ["img.example", "cdn.example", "img.example.", "[2001:db8::a]"]
const ports: List<Text> = ["", ":443"]

const paths: List<Text> = [
  "",
  "/",
  "/a.jpg",
  "/A.jpg",
  "/a@2x.jpg",
  "/a@2X.jpg",
  "/a%23b",
  "/a%23c",
  "?by=a@b",
  "?by=a@B",
  `\a.jpg`,
  `\A.jpg`,
  "/https://a.example",
  "/https://A.example",
]

const fragments: List<Text> = ["", "#", "#2", "#a#B", "#@X/y?z"]

test "a picture is refused just if its address has been filed, in any spelling" (seed: u64) {
  var rng = random.new(seed)
  with_server(() => {
    rae = hire("rae", "reporter")
    choices = [users, hosts, ports, paths, fragments]
    var picks = [0; 5], filed = Set<Text>()
    for _ in 0..40 {
      // One part changes at a time, so that most addresses are close to an earlier one.
      changed = rng.below(5)
      picks[changed] = rng.below(choices[changed].size)
      (user, host, rest) = (users[picks[0]], hosts[picks[1]], ports[picks[2]] + paths[picks[3]])
      spelled_host = if rng.chance(0.5) { host.upper_ascii() } else { host }
      url = "https://{user}{spelled_host}{rest}{fragments[picks[4]]}"

      (reply, image) = (post_picture(rae, url), "{user}{host}{rest}")
      if filed.has(image) {
        expect reply.status() == 409 and reply.text_at("code") == "already_filed"
      } else {
        expect reply.status() == 201 and reply.text_at("url") == url
      }

      filed.add(image)
    }
  })
}

test "of reporters who file one image at once, one gets the record" {
  with_server(() => {
    reporters = ["rae", "sam", "tom"].map(name => hire(name, "reporter"))
    statuses = simulate(only: [], () => tasks.map_index(3, i => {
      post_picture(reporters[i], "https://img.example/a.jpg#{i}").status()
    }))

    expect statuses.sorted() == [201, 409, 409]
  })
}

// The second spelling of a.jpg has gone out in a newsletter, so the database guards that record.
const rows_with_two_spellings: Sql = """
  insert into picture (url, caption, credit, filed_by) values
    ('https://img.example/a.jpg#1', '', '', 1), ('https://IMG.example/a.jpg#2', '', '', 1),
    ('https://IMG.example/b.jpg#x', '', '', 1);
  insert into story (headline, body, picture_id, filed_by) values ('Flood', '', 2, 1);
  insert into page (kind, title, sent_at) values ('newsletter', 'Morning', now());
  insert into sent_item (page_id, position, story_id, headline, picture_id) values (1, 1, 1, 'Flood', 2)
  """

test "an earlier version's records are all kept as they were, and none can be filed again" {
  with_upgraded_server(:before_openings, rows_with_two_spellings, () => {
    eve = hire("eve", "editor")
    expect eve.get("/pictures").int_at("items.size") == 3
    expect eve.get("/pictures/2").text_at("url") == "https://IMG.example/a.jpg#2"
    expect withdraw(eve, "/pictures/1").status() == 200
    expect not eve.get("/pictures/2").contains("withdrawn")
    expect withdraw(eve, "/pictures/2").int_at("sent_newsletters.size") == 1

    for url in ["img.example/a.jpg", "IMG.example/a.jpg#2", "img.example/b.jpg"] {
      expect post_picture(eve, "https://{url}").text_at("code") == "already_filed"
    }
  })
}

// ## Correcting a caption or a credit

fn file_flood(reporter: TestClient) -> Int {
  body = `{"url":"https://img.example/p.jpg","caption":"Flooding in Ashby","credit":"Staff"}`
  reporter.post("/pictures", body).int_at("id")
}

// As in "The quay (R. Ito)".
fn words(reply: Reply, prefix: Str = "") -> Text {
  "{reply.text_at("{prefix}caption")} ({reply.text_at("{prefix}credit")})"
}

fn words_on(page: Int) -> Text {
  words(anonymous().get("/public/pages/{page}"), "cards.0.picture.")
}

test "a new caption is on every page, box and story that shows the picture, and on no other picture" {
  with_server(() => {
    (rae, eve) = (hire("rae", "reporter"), hire("eve", "editor"))
    p = file_flood(rae)
    twin = `{"url":"https://img.example/q.jpg","caption":"Flooding in Ashby","credit":"Staff"}`
    other = rae.post("/pictures", twin)
    (a, b) = (file_story(rae, "A", p), file_story(rae, "B", p))
    pages = ["front", "package"].map(kind => new_page(eve, kind))
    for page in pages { place(eve, page, 1, "picture", a) }
    place(eve, post_box(eve, a).int_at("id"), 1, "picture", b)
    before = rae.get("/pictures/{p}")

    (reply, corrected) = (
      correct_picture_field(eve, p, "caption", "Flooding in Ashford"),
      "Flooding in Ashford (Staff)",
    )
    expect reply.status() == 200 and reply.body == before.body.replace("Ashby", "Ashford")
    expect pages.all(page => words_on(page) == corrected)
    stories = [a, b].map(story => anonymous().get("/public/stories/{story}"))
    expect stories.all(story => words(story, "story.picture.") == corrected)
    expect words(stories[0], "related.cards.0.picture.") == corrected
    expect rae.get("/pictures/{p}").body == reply.body
    expect rae.get("/pictures").json_at("items") == "[{other.body},{reply.body}]"
  })
}

test "a field that's left out stays as it was, and either may be empty or at its limit" {
  with_server(() => {
    (path, eve) = ("/pictures/{file_flood(hire("rae", "reporter"))}", hire("eve", "editor"))
    (caption, credit) = ("é".repeat(2000), "é".repeat(200))
    cases: List<(Text, Text)> = [
      (`{"credit":"Wire"}`, "Flooding in Ashby (Wire)"),
      (`{}`, "Flooding in Ashby (Wire)"),
      ("\{\"caption\":\"{caption}\",\"credit\":\"\"}", "{caption} ()"),
      ("\{\"caption\":\"\",\"credit\":\"{credit}\"}", " ({credit})"),
    ]

    for (body, saved) in cases {
      reply = eve.patch(path, body)
      expect reply.status() == 200 and words(reply) == saved and eve.get(path).body == reply.body
    }
  })
}

test "a bad correction changes nothing, and nor does one from a reporter or a stranger" {
  with_server(() => {
    (rae, eve) = (hire("rae", "reporter"), hire("eve", "editor"))
    p = file_flood(rae)
    before = rae.get("/pictures/{p}")
    bad_bodies: List<Text> = [
      "\{\"caption\":\"{"a".repeat(2001)}\"}",
      "\{\"caption\":\"Good\",\"credit\":\"{"a".repeat(201)}\"}",
      `{"credit":null}`,
      `{"caption":null}`,
      `{"caption":"Good","url":"https://img.example/p.jpg"}`,
      `{"caption":"Good","url":null}`,
      `{"caption":"Good","id":1}`,
      `{"caption":"Good","filed_by":3}`,
      `{"caption":"Good","withdrawn_at":null}`,
      `{"caption":"Good","credit":"\u0000"}`,
      `{"caption":7}`,
      `{"caption":{}}`,
      `null`,
      `[]`,
    ]

    for body in bad_bodies { expect eve.patch("/pictures/{p}", body).status() == 400 }
    expect correct_picture_field(rae, p, "caption", "Good").status() == 403
    expect correct_picture_field(anonymous(), p, "caption", "Good").status() == 401
    expect correct_picture_field(eve, p + 1, "caption", "Good").status() == 404
    expect eve.patch("/pictures/{p + 1}", `{}`).status() == 404
    expect rae.get("/pictures/{p}").body == before.body
    expect words(correct_picture_field(admin(), p, "caption", "Good")) == "Good (Staff)"
  })
}

test "a pending newsletter goes out with the new words, and one that has gone out keeps its own" {
  with_server(() => {
    (p, eve) = (file_flood(hire("rae", "reporter")), hire("eve", "editor"))
    a = file_story(eve, "A", p)
    (early, late) = (pending_newsletter(eve, a, "picture"), pending_newsletter(eve, a, "picture"))
    mailer = eve.with_header("idempotency-key", "k")
    first = send_newsletter(mailer, early)
    expect correct_picture_field(eve, p, "credit", "Wire").status() == 200
    second = send_newsletter(eve, late)
    expect correct_picture_field(eve, p, "caption", "Flooding in Ashford").status() == 200

    expect words(first, "cards.0.picture.") == "Flooding in Ashby (Staff)"
    expect words(second, "cards.0.picture.") == "Flooding in Ashby (Wire)"
    expect eve.get("/newsletters/{early}/sent").body == first.body
    expect eve.get("/newsletters/{late}/sent").body == second.body
    expect send_newsletter(mailer, early).body == first.body
    expect handover(eve) == []
  })
}

test "a withdrawn picture can be corrected, and stays withdrawn until it's reinstated" {
  with_server(() => {
    (p, eve) = (file_flood(hire("rae", "reporter")), hire("eve", "editor"))
    (a, b) = (file_story(eve, "A", p), file_story(eve, "B", file_picture(eve, "quay")))
    home = new_page(eve, "front")
    place(eve, home, 1, "picture", a, [b])
    pull = withdraw(eve, "/pictures/{p}").int_at("pull_id")
    (withdrawn, recorded) = (eve.get("/pictures/{p}"), eve.get("/pulls/{pull}"))

    expect correct_picture_field(eve, p, "credit", "Wire").body
      == withdrawn.body.replace("Staff", "Wire")
    expect correct_picture_field(eve, p, "caption", "Flooding in Ashford").status() == 200
    expect published(home) == [b]
    expect not anonymous().get("/public/stories/{a}").json_at("story").contains("picture")
    expect eve.get("/pulls/{pull}").body == recorded.body
    expect recorded.json_at("reinstated_at") == "null"
      and recorded.text_at("label") == "Flooding in Ashby"

    expect reinstate(eve, "/pictures/{p}").json_at("not_restored") == "[]"
    expect published(home) == [a] and words_on(home) == "Flooding in Ashford (Wire)"
  })
}

test "correcting a backup's picture isn't an edit of its slot, so the pulled story returns" {
  with_server(() => {
    (p, eve) = (file_flood(hire("rae", "reporter")), hire("eve", "editor"))
    (a, b) = (file_story(eve, "A", file_picture(eve, "quay")), file_story(eve, "B", p))
    home = new_page(eve, "front")
    place(eve, home, 1, "picture", a, [b])
    pull = withdraw(eve, "/stories/{a}").int_at("pull_id")

    expect correct_picture_field(eve, p, "caption", "Flooding in Ashford").status() == 200
    expect published(home) == [b] and words_on(home) == "Flooding in Ashford (Staff)"
    expect states(eve.get("/pulls/{pull}")) == ["filled {b}"]
    expect item_ids(eve.get("/pulls")) == [pull]

    expect reinstate(eve, "/stories/{a}").status() == 200 and published(home) == [a]
  })
}

test "two corrections at once are both kept, and a send among them is recorded as it went out" {
  with_server(() => {
    editors = ["eve", "ned", "ida"].map(name => hire(name, "editor"))
    p = file_flood(editors[0])
    letter = pending_newsletter(editors[0], file_story(editors[0], "A", p), "picture")
    replies = simulate(only: [], () => tasks.map_index(3, i => match i {
      0 => correct_picture_field(editors[i], p, "caption", "Flooding in Ashford")
      1 => correct_picture_field(editors[i], p, "credit", "Wire")
      else => send_newsletter(editors[i], letter)
    }))

    expect replies.all(reply => reply.status() == 200)
    expect words(editors[0].get("/pictures/{p}")) == "Flooding in Ashford (Wire)"
    expect editors[0].get("/newsletters/{letter}/sent").body == replies[2].body
  })
}
