// Follows a change through the pages that it affects: records which backups now stand in and which
// stories open, and says which slots have changed and which newsletters have gone out.
//
// Other modules can only write what a lineup depends on inside one of the three `change_`
// functions, so they can't forget to settle a page.
import error
import json { Json }
import server/db { Tx }
import ./access { Editor, PageId, PageToChange, PictureId, PictureToChange, StoryId, StoryToChange }
import ./layout
import ./openings { Forecast }
import ./pages { Contents, Page }

pub data Headline is Json { id: StoryId, headline: Text }

// A slot that's empty has none.
pub data SlotChange { page: Page, position: Int, before: Headline?, after: Headline? }
pub SlotChange is Json { writes_null = true }

// `sent_newsletters` are those that went out with the subject in them, which nothing can repair.
pub data Report is Json { changes: List<SlotChange>, sent_newsletters: List<Page> }

pub fn change_page<E>(
  editor: Editor,
  edit tx: Tx,
  page: Page,
  now: Moment,
  change: fn(edit Tx, PageToChange) fails E,
) {
  _ = settle(editor, edit tx, page.id, now, :before_change)
  change(edit tx, access.page_to_change(editor, page.id))
  settled = settle(editor, edit tx, page.id, now, :after_change)
  openings.after_change(editor, edit tx, [forecast(page, settled)], [])
}

pub fn clear_page(editor: Editor, edit tx: Tx, page: Page, now: Moment) {
  change_page(editor, edit tx, page, now, (same, rows) => {
    same.execute("delete from {rows.slots} where page_id = {page.id}")
  })
}

pub fn change_story<E>(
  editor: Editor,
  edit tx: Tx,
  id: StoryId,
  change: fn(edit Tx, StoryToChange) fails E,
) -> Report {
  follow(editor, edit tx, :story(id), same => change(edit same, access.story_to_change(editor, id)))
}

pub fn change_picture<E>(
  editor: Editor,
  edit tx: Tx,
  id: PictureId,
  change: fn(edit Tx, PictureToChange) fails E,
) -> Report {
  follow(
    editor,
    edit tx,
    :picture(id),
    same => change(edit same, access.picture_to_change(editor, id)),
  )
}

pub type Subject = story(StoryId) | picture(PictureId)

// Makes a change to a story or a picture, which mustn't add or remove a slot. Fails with 404 if
// there's no such subject.
fn follow<E>(editor: Editor, edit tx: Tx, subject: Subject, change: fn(edit Tx) fails E) -> Report {
  stories = stories_of(edit tx, subject)
  (affected, now) = (pages.naming(edit tx, stories), Clock.now())
  lineups = affected.map(page => headlines(settle(editor, edit tx, page.id, now, :before_change)))
  change(edit tx)

  var changes = List<SlotChange>(), forecasts = List<Forecast>()
  for index, page in affected {
    settled = settle(editor, edit tx, page.id, now, :after_change)
    forecasts.push(forecast(page, settled))
    for position, after in headlines(settled) {
      before = lineups[index].get(position) else panic("the change added a slot")
      if before?.id != after?.id { changes.push(SlotChange { page, position, before, after }) }
    }
  }

  openings.after_change(editor, edit tx, forecasts, stories)
  Report { changes, sent_newsletters: newsletters_sent_with(edit tx, subject) }
}

fn stories_of(edit tx: Tx, subject: Subject) -> List<StoryId> {
  match subject {
    :story(id) => [
      error.found(tx.one<StoryId>("select id from {access.stories()} where id = {id}")),
    ]
    :picture(id) => {
      _ = error.found(tx.one<Int>("select id from {access.pictures()} where id = {id}"))
      tx.all<StoryId>("select id from {access.stories()} where picture_id = {id}")
    }
  }
}

// A picture counts where it was shown, whichever picture that story has now.
fn newsletters_sent_with(edit tx: Tx, subject: Subject) -> List<Page> {
  items = access.sent_items().where(match subject {
    :story(id) => "story_id = {id}"
    :picture(id) => "picture_id = {id}"
  })

  tx.all<Page>(
    "select * from {access.pages()} where id in (select page_id from {items}) order by sent_at, id"
  )
}

// Before a change, there may be holds that have ended since the page was last settled. After it, a
// new gap gets the best backup that's free now, however long the others have been.
type Stage = before_change | after_change

// Saves the page's stand-ins, and returns it as it's now stored.
fn settle(editor: Editor, edit tx: Tx, page_id: PageId, now: Moment, stage: Stage) -> Contents {
  stored = pages.stored_slots(edit tx, page_id)
  facts = pages.facts_for(edit tx, stored, now)
  slots = match stage {
    :before_change => layout.settle(layout.catch_up(stored, facts), facts)
    :after_change => layout.settle(stored, facts)
  }

  for at, slot in slots {
    if slot.stand_ins != stored[at].stand_ins {
      tx.execute("""
        update {access.page_to_change(editor, page_id).slots}
        set stand_ins = {slot.stand_ins}::bigint[] where position = {slot.position}
        """)
    }
  }

  Contents { slots, facts }
}

// What the page shows at each position.
fn headlines(contents: Contents) -> Map<Int, Headline?> {
  Contents { slots, facts } = contents
  lineup = layout.line_up(slots, facts)
  var shown = Map<Int, Headline?>()
  for at, slot in slots {
    shown[slot.position] = lineup[at].map(id => Headline { id, headline: facts.story(id).headline })
  }

  shown
}

fn forecast(page: Page, settled: Contents) -> Forecast {
  Forecast { page, runs: layout.forecast(settled.slots, settled.facts) }
}
