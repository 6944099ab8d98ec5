// Helpers for the scenes, which run the real server beside an empty database, on a simulated
// network and clock.
import error
import json
import keys { FakeKeys }
import sql
import server/db { Schema }
import server/scenarios { Reply, TestClient, anonymous, as_user }
import server/test_db
import ./database
import ./main

// This is 09:00 UTC on 2027-03-01. A scene's clock starts just after it.
pub const scene_start = Moment.from_seconds(1_803_891_600)

const admin_token: Str = "the admin's token for tests"

// The test database accepts any client, so its password is empty.
pub fn test_keys() -> FakeKeys {
  FakeKeys.with_keys([("DATABASE_URL", "".bytes), ("ADMIN_TOKEN", admin_token.bytes)])
}

pub fn with_server(scene: fn()) { test_db.run(main.main, database.Migrations.steps, scene) }

// Earlier versions of the server, and how many of the migrations each had. Steps are only added at
// the end, so these numbers never change.
pub table OldVersion   | migrations: Int {
  before_openings      | 18  // It also took two spellings of a picture's address.
  before_pulls         | 20
  before_sent_captions | 31
}

// Starts the server on a database that an earlier version left with these rows.
pub fn with_upgraded_server(version: OldVersion, rows: Sql, scene: fn()) {
  test_db.run(main.main, database.Migrations.steps[..version.migrations], inserts: [rows], scene)
}

pub fn with_token(name: Str, token: Str) -> TestClient {
  as_user(name).with_header("authorization", "Bearer {token}")
}

pub fn admin() -> TestClient { with_token("admin", admin_token) }

pub fn hire(name: Str, role: Str) -> TestClient {
  body = json.object().text("name", name).text("role", role).finish()
  id = admin().post("/accounts", body).int_at("id")
  with_token(name, admin().post("/accounts/{id}/token", "").text_at("token"))
}

pub fn post_picture(client: TestClient, url: Str) -> Reply {
  body = json.object().text("url", url).text("caption", "The quay").text("credit", "R. Ito")
  client.post("/pictures", body.finish())
}

pub fn file_picture(client: TestClient, name: Str) -> Int {
  post_picture(client, "https://img.example/{name}.jpg").int_at("id")
}

pub fn correct_picture_field(client: TestClient, picture: Int, field: Str, words: Str) -> Reply {
  client.patch("/pictures/{picture}", json.object().text(field, words).finish())
}

pub fn file_story(
  client: TestClient,
  headline: Str,
  picture: Int? = none,
  held_until: Str? = none,
) -> Int {
  var body = json.object().text("headline", headline).text("body", "All about {headline}.")
  if picture is some(id) { body = body.int("picture_id", id) }
  if held_until is some(time) { body = body.text("held_until", time) }
  client.post("/stories", body.finish()).int_at("id")
}

pub fn file_held(editor: TestClient, headline: Str, hold: Duration) -> Int {
  file_story(editor, headline, held_until: "{Clock.now() + hold}")
}

// The body of a patch that holds a story until this time, or ends its hold.
pub fn hold_patch(until: Str?) -> json.Writer { json.object().put("held_until", until) }

pub fn set_hold(client: TestClient, story: Int, until: Str?) -> Reply {
  client.patch("/stories/{story}", hold_patch(until).finish())
}

pub fn withdraw(client: TestClient, path: Str, reason: Str? = none) -> Reply {
  var body = json.object()
  if reason is some(words) { body = body.text("reason", words) }
  client.post("{path}/withdraw", body.finish())
}

pub fn new_page(editor: TestClient, kind: Str, title: Str = "Today") -> Int {
  editor.post("/pages", json.object().text("kind", kind).text("title", title).finish()).int_at("id")
}

pub fn retitle(client: TestClient, page: Int, title: Str) -> Reply {
  client.patch("/pages/{page}", json.object().text("title", title).finish())
}

pub fn put_slot(
  client: TestClient,
  page: Int,
  position: Int,
  kind: Str,
  choice: Int?,
  backups: [Int] = [],
) -> Reply {
  var body = json.object().text("kind", kind).put("backups", backups)
  if choice is some(id) { body = body.int("choice", id) }
  client.put("/pages/{page}/slots/{position}", body.finish())
}

pub fn place(
  editor: TestClient,
  page: Int,
  position: Int,
  kind: Str,
  choice: Int?,
  backups: [Int] = [],
) {
  expect put_slot(editor, page, position, kind, choice, backups).status() == 200
}

// A front with one text slot.
pub fn new_front(editor: TestClient, choice: Int, backups: [Int] = []) -> Int {
  front = new_page(editor, "front")
  place(editor, front, 1, "text", choice, backups)
  front
}

// The story in each of the page's slots, or 0 if it's empty.
pub fn showing(client: TestClient, page: Int) -> List<Int> {
  reply = client.get("/pages/{page}")
  List.filled_by(reply.int_at("slots.size"), at => {
    if reply.json_at("slots.{at}.showing") == "null" {
      0
    } else {
      reply.int_at("slots.{at}.showing")
    }
  })
}

pub fn story_ids(reply: Reply, list: Str) -> List<Int> {
  List.filled_by(reply.int_at("{list}.size"), at => reply.int_at("{list}.{at}.story_id"))
}

// The stories that a reader sees on the page.
pub fn published(page: Int) -> List<Int> {
  story_ids(anonymous().get("/public/pages/{page}"), "cards")
}

// The status that a reader gets for each story, in turn.
pub fn reads(stories: [Int]) -> List<Int> {
  stories.map(story => anonymous().get("/public/stories/{story}").status())
}

pub fn reinstate(editor: TestClient, path: Str) -> Reply { editor.post("{path}/reinstate", "") }

// Each change in a report, as in "Today 1: Flood > Vote".
pub fn changes(report: Reply) -> List<Text> {
  List.filled_by(report.int_at("changes.size"), at => {
    slot = "{report.text_at("changes.{at}.page.title")} {report.int_at("changes.{at}.position")}"
    "{slot}: {headline_at(report, "changes.{at}.before")} > {headline_at(report, "changes.{at}.after")}"
  })
}

fn headline_at(report: Reply, path: Str) -> Text {
  if report.json_at(path) == "null" { "empty" } else { report.text_at("{path}.headline") }
}

pub fn post_box(editor: TestClient, story: Int) -> Reply {
  editor.post(
    "/pages",
    json.object().text("kind", "related").text("title", "See also").int("story_id", story).finish(),
  )
}

// Gives the owner a box with one text slot.
pub fn give_box(editor: TestClient, owner: Int, choice: Int, backups: [Int] = []) {
  place(editor, post_box(editor, owner).int_at("id"), 1, "text", choice, backups)
}

pub fn send_newsletter(editor: TestClient, page: Int) -> Reply {
  editor.post("/newsletters/{page}/send", "")
}

pub fn sent_newsletters(report: Reply) -> List<Int> {
  List.filled_by(
    report.int_at("sent_newsletters.size"),
    at => report.int_at("sent_newsletters.{at}.id"),
  )
}

// The ids in one page of a list.
pub fn item_ids(list: Reply) -> List<Int> {
  List.filled_by(list.int_at("items.size"), at => list.int_at("items.{at}.id"))
}

// The state of each of a pull's changes and what its slot is showing, as in "filled 2".
pub fn states(reply: Reply, list: Str = "changes") -> List<Text> {
  List.filled_by(reply.int_at("{list}.size"), at => {
    "{reply.text_at("{list}.{at}.state")} {reply.json_at("{list}.{at}.showing")}"
  })
}

// Sends a write straight to the scene's database.
pub fn is_refused(statement: sql.Statement) -> Bool {
  with db.Pool = db.new_pool(), db.Db = test_db.of_scene() {
    _ = db.execute(statement) catch error.Error(_) { return true }
  }

  false
}

// Makes a newsletter that has just this story, and returns its id.
pub fn pending_newsletter(editor: TestClient, story: Int, kind: Str = "text") -> Int {
  letter = new_page(editor, "newsletter")
  place(editor, letter, 1, kind, story)
  letter
}

// Makes such a newsletter and sends it.
pub fn send_story(editor: TestClient, story: Int) -> Int {
  letter = pending_newsletter(editor, story)
  expect send_newsletter(editor, letter).status() == 200
  letter
}

pub fn record_correction(
  client: TestClient,
  pull: Int,
  newsletter: Int,
  note: Str = "Dealt with",
) -> Reply {
  body = json.object().int("newsletter_id", newsletter).text("note", note).finish()
  client.post("/pulls/{pull}/corrections", body)
}

// The status and the code, as in "409 withdrawn".
pub fn refusal(reply: Reply) -> Text { "{reply.status()} {reply.text_at("code")}" }

// Each pull in the handover, as its id, its `empty_slots` and its `uncorrected`.
pub fn handover(client: TestClient) -> List<(Int, Int, Int)> {
  listed_counts(client.get("/handover"))
}

pub fn listed_counts(list: Reply) -> List<(Int, Int, Int)> {
  List.filled_by(list.int_at("items.size"), at => counts_of(list, "items.{at}."))
}

pub fn counts_of(pull: Reply, prefix: Str = "") -> (Int, Int, Int) {
  (
    pull.int_at("{prefix}id"),
    pull.int_at("{prefix}empty_slots"),
    pull.int_at("{prefix}uncorrected"),
  )
}

pub fn stopgap(client: TestClient, page: Int, position: Int, story: Int) -> Reply {
  body = json.object().int("story_id", story).finish()
  client.post("/pages/{page}/slots/{position}/stopgap", body)
}
