// Follows a change through the pages that it affects: records which backups now stand in, and says
// which slots have changed and which newsletters have gone out.
//
// Other modules can only write to a slot, a story or a picture inside one of the three `change_`
// functions, so they can't forget to settle a page.
import error
import json { Json }
import server/db { Tx }
import ./access { Editor, PageId, PageToChange, PictureId, PictureToChange, StoryId, StoryToChange }
import ./layout
import ./pages { Page }

pub data Headline is Json { id: StoryId, headline: Text }

// A slot that's empty has none.
pub data SlotChange { page: Page, position: Int, before: Headline?, after: Headline? }
pub SlotChange is Json { writes_null = true }

// `sent_newsletters` are those that went out with the subject in them, which nothing can repair.
pub data Report is Json { changes: List<SlotChange>, sent_newsletters: List<Page> }

pub fn change_page<E>(
  editor: Editor,
  edit tx: Tx,
  id: PageId,
  now: Moment,
  change: fn(edit Tx, PageToChange) fails E,
) {
  _ = settle(editor, edit tx, id, now)
  change(edit tx, access.page_to_change(editor, id))
  _ = settle(editor, edit tx, id, now)
}

pub fn change_story<E>(
  editor: Editor,
  edit tx: Tx,
  id: StoryId,
  change: fn(edit Tx, StoryToChange) fails E,
) -> Report {
  follow(editor, edit tx, :story(id), same => change(edit same, access.story_to_change(editor, id)))
}

pub fn change_picture<E>(
  editor: Editor,
  edit tx: Tx,
  id: PictureId,
  change: fn(edit Tx, PictureToChange) fails E,
) -> Report {
  follow(
    editor,
    edit tx,
    :picture(id),
    same => change(edit same, access.picture_to_change(editor, id)),
  )
}

type Subject = story(StoryId) | picture(PictureId)

// Makes a change to a story or a picture, which mustn't add or remove a slot. Fails with 404 if
// there's no such subject.
fn follow<E>(editor: Editor, edit tx: Tx, subject: Subject, change: fn(edit Tx) fails E) -> Report {
  stories = stories_of(edit tx, subject)
  (affected, now) = (pages.naming(edit tx, stories), Clock.now())

  // A hold may have ended since a page was last settled, so that's recorded first.
  lineups = affected.map(page => settle(editor, edit tx, page.id, now))
  change(edit tx)

  var changes = List<SlotChange>()
  for index, page in affected {
    for position, after in settle(editor, edit tx, page.id, now) {
      before = lineups[index].get(position) else panic("the change added a slot")
      if before?.id != after?.id { changes.push(SlotChange { page, position, before, after }) }
    }
  }

  Report { changes, sent_newsletters: newsletters_sent_with(edit tx, subject) }
}

fn stories_of(edit tx: Tx, subject: Subject) -> List<StoryId> {
  match subject {
    :story(id) => [
      error.found(tx.one<StoryId>("select id from {access.stories()} where id = {id}")),
    ]
    :picture(id) => {
      _ = error.found(tx.one<Int>("select id from {access.pictures()} where id = {id}"))
      tx.all<StoryId>("select id from {access.stories()} where picture_id = {id}")
    }
  }
}

// A picture counts where it was shown, whichever picture that story has now.
fn newsletters_sent_with(edit tx: Tx, subject: Subject) -> List<Page> {
  items = access.sent_items().where(match subject {
    :story(id) => "story_id = {id}"
    :picture(id) => "picture_id = {id}"
  })

  tx.all<Page>(
    "select * from {access.pages()} where id in (select page_id from {items}) order by sent_at, id"
  )
}

// Saves the page's stand-ins, and returns what it shows at each position.
fn settle(editor: Editor, edit tx: Tx, page_id: PageId, now: Moment) -> Map<Int, Headline?> {
  slots = pages.slots_of(edit tx, page_id)
  facts = pages.facts_for(edit tx, slots, now)
  lineup = layout.line_up(slots, facts)

  var shown = Map<Int, Headline?>()
  for at, slot in slots {
    shown[slot.position] = lineup[at].map(id => Headline { id, headline: facts.story(id).headline })
    stand_ins = slot.stand_ins_after(lineup[at], facts)
    if stand_ins != slot.stand_ins {
      tx.execute("""
        update {access.page_to_change(editor, page_id).slots} set stand_ins = {stand_ins}::bigint[]
        where position = {slot.position}
        """)
    }
  }

  shown
}
