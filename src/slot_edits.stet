// Editors arrange stories on a page, by saving and deleting its slots.
import error
import json { Json }
import server/db { Tx }
import server/http
import server/verbs { Verbs }
import ./access { Editor, PageId, PageToChange, StoryId }
import ./layout { Facts, Lineup, Slot, SlotKind }
import ./page_views { PageView }
import ./pages { Page }
import ./pull_changes
import ./repairs

pub fn add_routes(edit router: http.Router<Text>) {
  router.change("PUT /pages/:id/slots/:position", set_slot)
  router.change("DELETE /pages/:id/slots/:position", delete_slot)
}

pub const max_backups = 20

pub type Position = Int where 1 <= it <= 100
type Backups = List<StoryId> where it.size <= max_backups
data SlotEdit is Json { kind: SlotKind, choice: StoryId? = none, backups: Backups = [] }

// Adds the slot, or replaces all that it had. If it's unchanged, it keeps the story that it's
// showing.
fn set_slot(
  editor: Editor,
  edit tx: Tx,
  id: PageId,
  position: Position,
  wanted: SlotEdit,
) -> PageView {
  // What's saved is the editor's own choice and backups, once they've been checked.
  claim before replace_slot(_, _, page_id, slot) {
    page_id == id
      and slot.position == position
      and slot.kind == wanted.kind
      and slot.choice == wanted.choice
      and slot.backups == wanted.backups
      and check_stories(slot: slot) returned _
  }

  claim if succeeds { replace_slot returned _ }

  (page, now) = (pages.find_unsent(edit tx, id), Clock.now())
  current = pages.contents(edit tx, id, now)
  slot = layout.as_saved(
    Slot { position, kind: wanted.kind, choice: wanted.choice, backups: wanted.backups },
    current.slots,
    current.facts,
  )
  check_stories(page, slot, pages.facts_for(edit tx, [slot], now))
  repairs.change_page(editor, edit tx, page, now, (same, rows) => {
    if slot.choice is some(choice) {
      free_for_choosing(edit same, rows, current.slots, current.lineup(), position, choice)
    }

    replace_slot(edit same, rows, id, slot)
  })

  pull_changes.mark_slot_edited(editor, edit tx, id, position)
  page_views.load(edit tx, page, now)
}

fn replace_slot(edit tx: Tx, rows: PageToChange, page_id: PageId, slot: Slot) {
  tx.execute("delete from {rows.slots} where position = {slot.position}")
  tx.execute("""
    insert into {rows.slots} (page_id, position, kind, choice_id, stand_ins)
    values ({page_id}, {slot.position}, {slot.kind}, {slot.choice}, {slot.stand_ins}::bigint[])
    """)
  tx.execute("""
    insert into {rows.backups} (page_id, position, rank, story_id)
    select {page_id}, {slot.position}, rank, story_id
    from unnest({slot.backups}::bigint[]) with ordinality as listed (story_id, rank)
    """)
}

// A slot may only name stories that fit it now, or will once their holds end. So a slot that's
// edited after a withdrawal has no trace of that story, and reinstating can't bring it back there.
pub fn check_stories(page: Page, slot: Slot, facts: Facts) {
  claim succeeds == every at, id in slot.stories() {
    facts.stories.get(id) is some(story)
      and not story.is_withdrawn
      and (slot.kind == :text or (story.picture is some(picture) and not picture.is_withdrawn))
      and page.story_id != id
      and not slot.stories()[..at].has(id)
  }

  var seen = Set<StoryId>()
  for at, id in slot.stories() {
    invariant every other: StoryId { seen.has(other) == slot.stories()[..at].has(other) }

    story = facts.stories.get(id) else fail pages.no_such_story(id)
    if seen.has(id) {
      fail error.bad_request("story {id.value} is named twice", code: "named_twice")
    }

    seen.add(id)

    if page.story_id == id {
      fail error.conflict("story {id.value} can't be in its own box", code: "already_on_page")
    }

    match story.obstacle(slot.kind, facts.now) {
      some(:withdrawn) => fail error.conflict("story {id.value} is withdrawn", code: "withdrawn")
      some(:no_usable_picture) =>
        fail error.conflict("story {id.value} has no usable picture", code: "no_usable_picture")
      some(:held) | none => {}
    }
  }
}

// A story is the choice of at most one slot on a page. If another slot has chosen it but can't show
// it now, the later choice wins, and that slot is left with its backups.
fn free_for_choosing(
  edit tx: Tx,
  rows: PageToChange,
  slots: [Slot],
  lineup: Lineup,
  position: Int,
  choice: StoryId,
) {
  other = slots.find_where(slot => slot.choice == choice and slot.position != position) else return
  if lineup[other] == choice { fail already_on_page(choice, slots[other]) }

  tx.execute("update {rows.slots} set choice_id = null where position = {slots[other].position}")
}

pub fn already_on_page(id: StoryId, slot: Slot) -> error.Error {
  error.conflict("story {id.value} is in slot {slot.position} already", code: "already_on_page")
}

fn delete_slot(editor: Editor, edit tx: Tx, id: PageId, position: Position) {
  page = pages.find_unsent(edit tx, id)
  repairs.change_page(editor, edit tx, page, Clock.now(), (same, rows) => {
    same.must_change("delete from {rows.slots} where position = {position}")
  })

  pull_changes.mark_slot_gone(editor, edit tx, id, position)
}
