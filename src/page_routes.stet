// The routes for whole pages. The newsroom reads them, and editors make, retitle and delete them.
import error
import json { Json }
import server/db { Tx }
import server/http { Created, SignedIn }
import server/owned
import server/verbs { Verbs }
import ./access { Editor, PageId, StoryId }
import ./page_views { PageView }
import ./pages { Page, PageKind }
import ./pull_changes
import ./repairs

pub fn add_routes(edit router: http.Router<Text>) {
  router.read("GET /pages", list_pages)
  router.query("GET /pages/:id", show_page)
  router.change("POST /pages", add_page)
  router.change("PATCH /pages/:id", retitle_page)
  router.change("DELETE /pages/:id", delete_page)
}

type Title = Text where not it.is_blank() and it.char_count() <= 200
data NewPage is Json { kind: PageKind, title: Title, story_id: StoryId? = none }

fn list_pages(_: SignedIn<Text>, paging: owned.Wanted<100>) -> db.Page<Page> {
  db.page<Page>(access.pages(), "id desc", paging.page())
}

fn show_page(_: SignedIn<Text>, edit tx: Tx, id: PageId) -> PageView {
  page = pages.find(edit tx, id)
  page_views.load(edit tx, page, Clock.now())
}

fn add_page(editor: Editor, edit tx: Tx, new: NewPage) -> Created<Page> {
  if (new.kind == :related) != (new.story_id is not none) {
    fail error.bad_request("a related box needs a story_id, and no other page has one")
  }

  if new.story_id is some(id)
      and tx.one<Int>("select id from {access.stories()} where id = {id}") is none {
    fail pages.no_such_story(id)
  }

  Created(
    tx.execute_one<Page>("""
      insert into {access.pages_for_editor(editor)} (kind, title, story_id)
      values ({new.kind}, {new.title}, {new.story_id})
      on conflict (story_id) do nothing returning *
      """)
      else fail error.conflict("that story has a box already", code: "has_box")
  )
}

data NewTitle is Json { title: Title }

// No lineup depends on a title, so there's nothing to settle.
fn retitle_page(editor: Editor, edit tx: Tx, id: PageId, new: NewTitle) -> Page {
  page = pages.find_unsent(edit tx, id)
  tx.must_change("update {access.pages_for_editor(editor)} set title = {new.title} where id = {id}")
  Page { ..page, title: new.title }
}

fn delete_page(editor: Editor, edit tx: Tx, id: PageId) {
  page = pages.find_unsent(edit tx, id)
  repairs.clear_page(editor, edit tx, page, Clock.now())
  pull_changes.mark_page_gone(editor, edit tx, id)
  tx.must_change("delete from {access.pages_for_editor(editor)} where id = {id}")
}
