import keys
import random
import tasks
import server/db { Schema }
import server/scenarios
import server/test_db
import ./database
import ./main
import ./newsroom { hire, post_picture, test_keys, with_server, withdraw }

with scenarios
with Keys, keys.KeyChecks = test_keys()

test "a reporter files a picture once" {
  with_server(() => {
    rae = hire("rae", "reporter")
    filed = post_picture(rae, "https://img.example/quay.jpg")
    expect filed.status() == 201 and filed.int_at("filed_by") == 2
    expect post_picture(rae, "https://img.example/quay.jpg").status() == 409
    expect post_picture(rae, "javascript:alert(1)").status() == 400
    expect rae.get("/pictures").int_at("items.size") == 1
    expect rae.get("/pictures/{filed.int_at("id")}").text_at("credit") == "R. Ito"
  })
}

test "another spelling of an address is refused, even once the picture is withdrawn" {
  with_server(() => {
    eve = hire("eve", "editor")
    id = post_picture(eve, "https://img.example/a.jpg").int_at("id")
    for _ in 0..2 {
      for url in ["img.example/a.jpg#", "img.example/a.jpg#2", "IMG.example/a.jpg"] {
        again = post_picture(eve, "https://{url}")
        expect again.status() == 409 and again.text_at("code") == "already_filed"
      }

      expect withdraw(eve, "/pictures/{id}").status() == 200
    }

    for url in ["img.example/A.jpg", "img.example/a.jpg?w=800", "IMG.example/b.jpg#x"] {
      other = post_picture(eve, "https://{url}")
      expect other.status() == 201 and other.text_at("url") == "https://{url}"
    }

    expect post_picture(eve, "https://img.example/b.jpg").status() == 409
  })
}

expect not is_web_address(each("", "https://", "http://a.example/b", "https://a.example/b c"))

// ## Every spelling

// Addresses are built from these, so the test knows their parts without reading one.
const users: List<Text> = ["", "ann@", "Ann@", "ann:Pw@x@", "ann:Pw@X@"]
const hosts: List<Text> = ["img.example", "cdn.example", "img.example.", "[2001:db8::a]"]
const ports: List<Text> = ["", ":443"]

const paths: List<Text> = [
  "",
  "/",
  "/a.jpg",
  "/A.jpg",
  "/a@2x.jpg",
  "/a@2X.jpg",
  "/a%23b",
  "/a%23c",
  "?by=a@b",
  "?by=a@B",
  `\a.jpg`,
  `\A.jpg`,
  "/https://a.example",
  "/https://A.example",
]

const fragments: List<Text> = ["", "#", "#2", "#a#B", "#@X/y?z"]

test "a picture is refused just if its address has been filed, in any spelling" (seed: u64) {
  var rng = random.new(seed)
  with_server(() => {
    rae = hire("rae", "reporter")
    choices = [users, hosts, ports, paths, fragments]
    var picks = [0; 5], filed = Set<Text>()
    for _ in 0..40 {
      // One part changes at a time, so that most addresses are close to an earlier one.
      changed = rng.below(5)
      picks[changed] = rng.below(choices[changed].size)
      (user, host, rest) = (users[picks[0]], hosts[picks[1]], ports[picks[2]] + paths[picks[3]])
      spelled_host = if rng.chance(0.5) { host.upper_ascii() } else { host }
      url = "https://{user}{spelled_host}{rest}{fragments[picks[4]]}"

      (reply, image) = (post_picture(rae, url), "{user}{host}{rest}")
      if filed.has(image) {
        expect reply.status() == 409 and reply.text_at("code") == "already_filed"
      } else {
        expect reply.status() == 201 and reply.text_at("url") == url
      }

      filed.add(image)
    }
  })
}

test "of reporters who file one image at once, one gets the record" {
  with_server(() => {
    reporters = ["rae", "sam", "tom"].map(name => hire(name, "reporter"))
    statuses = simulate(only: [], () => tasks.map_index(3, i => {
      post_picture(reporters[i], "https://img.example/a.jpg#{i}").status()
    }))

    expect statuses.sorted() == [201, 409, 409]
  })
}

// The second spelling of a.jpg has gone out in a newsletter, so the database guards that record.
const rows_with_two_spellings: Sql = """
  insert into picture (url, caption, credit, filed_by) values
    ('https://img.example/a.jpg#1', '', '', 1), ('https://IMG.example/a.jpg#2', '', '', 1),
    ('https://IMG.example/b.jpg#x', '', '', 1);
  insert into story (headline, body, picture_id, filed_by) values ('Flood', '', 2, 1);
  insert into page (kind, title, sent_at) values ('newsletter', 'Morning', now());
  insert into sent_item (page_id, position, story_id, headline, picture_id) values (1, 1, 1, 'Flood', 2)
  """

test "an earlier version's records are all kept as they were, and none can be filed again" {
  steps = database.Migrations.steps[..18]
  test_db.run(main.main, steps, inserts: [rows_with_two_spellings], () => {
    eve = hire("eve", "editor")
    expect eve.get("/pictures").int_at("items.size") == 3
    expect eve.get("/pictures/2").text_at("url") == "https://IMG.example/a.jpg#2"
    expect withdraw(eve, "/pictures/1").status() == 200
    expect not eve.get("/pictures/2").contains("withdrawn")
    expect withdraw(eve, "/pictures/2").int_at("sent_newsletters.size") == 1

    for url in ["img.example/a.jpg", "IMG.example/a.jpg#2", "img.example/b.jpg"] {
      expect post_picture(eve, "https://{url}").text_at("code") == "already_filed"
    }
  })
}
