// A stopgap fills an empty slot by giving it one more backup. Unlike an edit, that keeps the slot's
// choice and its stand-ins, so what was pulled from it still returns.
import error
import json { Json }
import server/db { Tx }
import server/http
import server/verbs { Verbs }
import ./access { Editor, PageId, StoryId }
import ./layout { Facts, Lineup, Slot }
import ./page_views { PageView }
import ./pages
import ./repairs
import ./slot_edits { Position, max_backups }

pub fn add_routes(edit router: http.Router<Text>) {
  router.change("POST /pages/:id/slots/:position/stopgap", add_stopgap)
}

data Stopgap is Json { story_id: StoryId }

fn add_stopgap(
  editor: Editor,
  edit tx: Tx,
  id: PageId,
  position: Position,
  new: Stopgap,
) -> PageView {
  (page, now) = (pages.find_unsent(edit tx, id), Clock.now())
  current = pages.contents(edit tx, id, now)
  at = error.found(current.slots.find_where(each => each.position == position))
  slot = current.slots[at]

  as_edit = Slot { position, kind: slot.kind, choice: none, backups: [new.story_id] }
  facts = pages.facts_for(edit tx, [as_edit], now)
  slot_edits.check_stories(page, as_edit, facts)
  check_stopgap(current.slots, current.lineup(), at, new.story_id, facts)

  repairs.change_page(editor, edit tx, page, now, (same, rows) => same.execute("""
    insert into {rows.backups} (page_id, position, rank, story_id)
    values ({id}, {position}, {slot.backups.size + 1}, {new.story_id})
    """))
  page_views.load(edit tx, page, now)
}

// A stopgap has to show at once in the slot at `at`, and without being taken from another.
fn check_stopgap(slots: [Slot], lineup: Lineup, at: Int, id: StoryId, facts: Facts) {
  require lineup.size == slots.size, 0 <= at < slots.size
  claim if facts.stories.get(id) is some(story)
      and not story.is_withdrawn
      and (slots[at].kind == :text
        or (story.picture is some(picture) and not picture.is_withdrawn)) {
    succeeds
      == (lineup[at] is none
        and layout.is_eligible(facts, slots[at].kind, id)
        and not lineup.has(id)
        and slots[at].backups.size < 20)
  }

  if lineup[at] is not none {
    fail error.conflict("that slot isn't empty", code: "not_empty")
  }

  if facts.story(id).obstacle(slots[at].kind, facts.now) == :held {
    fail error.conflict("story {id.value} is held", code: "held")
  }

  if lineup.find(id) is some(other) { fail slot_edits.already_on_page(id, slots[other]) }

  if slots[at].backups.size >= max_backups {
    fail error.conflict("that slot has {max_backups} backups already", code: "too_many_backups")
  }
}
