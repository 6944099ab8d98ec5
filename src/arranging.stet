// Editors make pages, and arrange stories in their slots.
import error
import json { Json }
import server/db { Tx }
import server/http { Created, SignedIn }
import server/owned
import server/verbs { Verbs }
import ./access { Editor, PageId, PageToChange, StoryId }
import ./layout { Facts, Slot, SlotKind }
import ./pages { Page, PageKind }
import ./pull_changes
import ./repairs

pub fn add_routes(edit router: http.Router<Text>) {
  router.read("GET /pages", list_pages)
  router.query("GET /pages/:id", show_page)
  router.change("POST /pages", add_page)
  router.change("PATCH /pages/:id", retitle_page)
  router.change("DELETE /pages/:id", delete_page)
  router.change("PUT /pages/:id/slots/:position", set_slot)
  router.change("DELETE /pages/:id/slots/:position", delete_slot)
  router.change("POST /pages/:id/slots/:position/stopgap", add_stopgap)
}

// ## Pages

type Title = Text where not it.is_blank() and it.char_count() <= 200
data NewPage is Json { kind: PageKind, title: Title, story_id: StoryId? = none }

data SlotView {
  position: Int,
  kind: SlotKind,
  choice: StoryId?,
  backups: List<StoryId>,
  showing: StoryId?,
}

data PageView { page: Page, slots: List<SlotView> }
SlotView is Json { writes_null = true }
PageView is Json

fn view(edit tx: Tx, page: Page, now: Moment) -> PageView {
  PageView { page, slots: view_slots(pages.contents(edit tx, page.id, now)) }
}

fn view_slots(contents: pages.Contents) -> List<SlotView> {
  pages.Contents { slots, facts } = contents
  lineup = layout.line_up(slots, facts)
  var views = List<SlotView>()
  for at, slot in slots {
    Slot { position, kind, choice, backups, .. } = slot
    views.push(SlotView { position, kind, choice, backups, showing: lineup[at] })
  }

  views
}

fn list_pages(_: SignedIn<Text>, paging: owned.Wanted<100>) -> db.Page<Page> {
  db.page<Page>(access.pages(), "id desc", paging.page())
}

fn show_page(_: SignedIn<Text>, edit tx: Tx, id: PageId) -> PageView {
  page = pages.find(edit tx, id)
  view(edit tx, page, Clock.now())
}

fn add_page(editor: Editor, edit tx: Tx, new: NewPage) -> Created<Page> {
  if (new.kind == :related) != (new.story_id is not none) {
    fail error.bad_request("a related box needs a story_id, and no other page has one")
  }

  if new.story_id is some(id)
      and tx.one<Int>("select id from {access.stories()} where id = {id}") is none {
    fail no_such_story(id)
  }

  Created(
    tx.execute_one<Page>("""
      insert into {access.pages_for_editor(editor)} (kind, title, story_id)
      values ({new.kind}, {new.title}, {new.story_id})
      on conflict (story_id) do nothing returning *
      """)
      else fail error.conflict("that story has a box already", code: "has_box")
  )
}

fn no_such_story(id: StoryId) -> error.Error {
  error.bad_request("there's no story {id.value}", code: "no_such_story")
}

data NewTitle is Json { title: Title }

// No lineup depends on a title, so there's nothing to settle.
fn retitle_page(editor: Editor, edit tx: Tx, id: PageId, new: NewTitle) -> Page {
  page = pages.find_unsent(edit tx, id)
  tx.must_change("update {access.pages_for_editor(editor)} set title = {new.title} where id = {id}")
  Page { ..page, title: new.title }
}

fn delete_page(editor: Editor, edit tx: Tx, id: PageId) {
  page = pages.find_unsent(edit tx, id)
  repairs.clear_page(editor, edit tx, page, Clock.now())
  pull_changes.mark_page_gone(editor, edit tx, id)
  tx.must_change("delete from {access.pages_for_editor(editor)} where id = {id}")
}

// ## Slots

const max_backups = 20

type Position = Int where 1 <= it <= 100
type Backups = List<StoryId> where it.size <= max_backups
data SlotEdit is Json { kind: SlotKind, choice: StoryId? = none, backups: Backups = [] }

// Adds the slot, or replaces all that it had. If it's unchanged, it keeps the story that it's
// showing.
fn set_slot(
  editor: Editor,
  edit tx: Tx,
  id: PageId,
  position: Position,
  wanted: SlotEdit,
) -> PageView {
  // What's saved is the editor's own choice and backups, once they've been checked.
  claim before replace_slot(_, _, page_id, slot) {
    page_id == id
      and slot.position == position
      and slot.kind == wanted.kind
      and slot.choice == wanted.choice
      and slot.backups == wanted.backups
      and check_stories(slot: slot) returned _
  }

  claim if succeeds { replace_slot returned _ }

  (page, now) = (pages.find_unsent(edit tx, id), Clock.now())
  current = pages.contents(edit tx, id, now)
  slot = layout.as_saved(
    Slot { position, kind: wanted.kind, choice: wanted.choice, backups: wanted.backups },
    current.slots,
    current.facts,
  )
  check_stories(page, slot, pages.facts_for(edit tx, [slot], now))
  repairs.change_page(editor, edit tx, page, now, (same, rows) => {
    if slot.choice is some(choice) {
      free_for_choosing(edit same, rows, view_slots(current), position, choice)
    }

    replace_slot(edit same, rows, id, slot)
  })

  pull_changes.mark_slot_edited(editor, edit tx, id, position)
  view(edit tx, page, now)
}

fn replace_slot(edit tx: Tx, rows: PageToChange, page_id: PageId, slot: Slot) {
  tx.execute("delete from {rows.slots} where position = {slot.position}")
  tx.execute("""
    insert into {rows.slots} (page_id, position, kind, choice_id, stand_ins)
    values ({page_id}, {slot.position}, {slot.kind}, {slot.choice}, {slot.stand_ins}::bigint[])
    """)
  tx.execute("""
    insert into {rows.backups} (page_id, position, rank, story_id)
    select {page_id}, {slot.position}, rank, story_id
    from unnest({slot.backups}::bigint[]) with ordinality as listed (story_id, rank)
    """)
}

// A slot may only name stories that fit it now, or will once their holds end. So a slot that's
// edited after a withdrawal has no trace of that story, and reinstating can't bring it back there.
fn check_stories(page: Page, slot: Slot, facts: Facts) {
  claim succeeds == every at, id in slot.stories() {
    facts.stories.get(id) is some(story)
      and not story.is_withdrawn
      and (slot.kind == :text or (story.picture is some(picture) and not picture.is_withdrawn))
      and page.story_id != id
      and not slot.stories()[..at].has(id)
  }

  var seen = Set<StoryId>()
  for at, id in slot.stories() {
    invariant every other: StoryId { seen.has(other) == slot.stories()[..at].has(other) }

    story = facts.stories.get(id) else fail no_such_story(id)
    if seen.has(id) {
      fail error.bad_request("story {id.value} is named twice", code: "named_twice")
    }

    seen.add(id)

    if page.story_id == id {
      fail error.conflict("story {id.value} can't be in its own box", code: "already_on_page")
    }

    match story.obstacle(slot.kind, facts.now) {
      some(:withdrawn) => fail error.conflict("story {id.value} is withdrawn", code: "withdrawn")
      some(:no_usable_picture) =>
        fail error.conflict("story {id.value} has no usable picture", code: "no_usable_picture")
      some(:held) | none => {}
    }
  }
}

// A story is the choice of at most one slot on a page. If another slot has chosen it but can't show
// it now, the later choice wins, and that slot is left with its backups.
fn free_for_choosing(
  edit tx: Tx,
  rows: PageToChange,
  slots: [SlotView],
  position: Int,
  choice: StoryId,
) {
  other = slots.first_where(slot => slot.choice == choice and slot.position != position) else return
  if other.showing == choice { fail already_on_page(choice, other) }

  tx.execute("update {rows.slots} set choice_id = null where position = {other.position}")
}

fn already_on_page(id: StoryId, slot: SlotView) -> error.Error {
  error.conflict("story {id.value} is in slot {slot.position} already", code: "already_on_page")
}

fn delete_slot(editor: Editor, edit tx: Tx, id: PageId, position: Position) {
  page = pages.find_unsent(edit tx, id)
  repairs.change_page(editor, edit tx, page, Clock.now(), (same, rows) => {
    same.must_change("delete from {rows.slots} where position = {position}")
  })

  pull_changes.mark_slot_gone(editor, edit tx, id, position)
}

// ## Stopgaps

data Stopgap is Json { story_id: StoryId }

// Fills an empty slot by giving it one more backup. Unlike an edit, that keeps its choice and its
// stand-ins, so what was pulled from it still returns.
fn add_stopgap(
  editor: Editor,
  edit tx: Tx,
  id: PageId,
  position: Position,
  stopgap: Stopgap,
) -> PageView {
  (page, now) = (pages.find_unsent(edit tx, id), Clock.now())
  slots = view(edit tx, page, now).slots
  slot = slots.first_where(each => each.position == position) else fail error.not_found()

  as_edit = Slot { position, kind: slot.kind, choice: none, backups: [stopgap.story_id] }
  facts = pages.facts_for(edit tx, [as_edit], now)
  check_stories(page, as_edit, facts)
  check_stopgap(slots, slot, stopgap.story_id, facts)

  repairs.change_page(editor, edit tx, page, now, (same, rows) => same.execute("""
    insert into {rows.backups} (page_id, position, rank, story_id)
    values ({id}, {position}, {slot.backups.size + 1}, {stopgap.story_id})
    """))
  view(edit tx, page, now)
}

// A stopgap has to show at once, and without being taken from another slot.
fn check_stopgap(slots: [SlotView], slot: SlotView, id: StoryId, facts: Facts) {
  claim if facts.stories.get(id) is some(story)
      and not story.is_withdrawn
      and (slot.kind == :text or (story.picture is some(picture) and not picture.is_withdrawn)) {
    succeeds
      == (slot.showing is none
        and layout.is_eligible(facts, slot.kind, id)
        and every other in slots { other.showing != id }
        and slot.backups.size < 20)
  }

  if slot.showing is not none {
    fail error.conflict("that slot isn't empty", code: "not_empty")
  }

  if facts.story(id).obstacle(slot.kind, facts.now) == :held {
    fail error.conflict("story {id.value} is held", code: "held")
  }

  if slots.first_where(each => each.showing == id) is some(other) {
    fail already_on_page(id, other)
  }

  if slot.backups.size >= max_backups {
    fail error.conflict("that slot has {max_backups} backups already", code: "too_many_backups")
  }
}
